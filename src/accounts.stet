// Signing up, logging in and leaving.
import server/account
import server/http { Anyone, NoLimit, Request, Response, SignedIn }
import server/members
import server/rules
import server/verbs { Verbs }
import ./state { database, State }

pub fn add_routes(edit router: http.Router<Text>) {
  router.write("POST /logout", log_out)

  // These hash a password, so they get a longer time limit.
  router.with(members.slow, group => {
    group.write("POST /join", join)
    group.write("POST /login", log_in)
    group.write("DELETE /me", leave)
  })

  database.background(
    edit router,
    operator => members.clean_up_removed(operator, database, State.remove_member),
  )
}

// server/members limits these two itself.
fn join(_: Anyone<NoLimit>, request: Request) -> Response {
  members.sign_up_by_name(request, database)
}

fn log_in(_: Anyone<NoLimit>, request: Request) -> Response {
  members.log_in_by_name(request, database)
}

// `members.log_out` ignores an Idempotency-Key, so a repeat would end a later login.
fn log_out(caller: SignedIn<Text>, request: Request) -> Response {
  logins = database.members().list_sessions(rules.caller(caller))
  database.write(request, caller, (_, tx) => {
    tx.allow_when_full()
    if logins.first_where(login => login.is_current) is some(login) {
      members.end_session(edit tx, caller.id, login.id, database)
    }

    http.empty(204)
  })
}

// Ten minutes after logging in, a member has to send their password to do this.
fn leave(caller: SignedIn<Text>, request: Request) -> Response {
  password = account.password_if_sent(request)
  members.delete_account(request, caller, password, database, password_grace: 600s)
}

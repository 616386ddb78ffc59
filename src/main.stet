// A workout service for offshore crews. NOTES.md lists the rules that must always hold, and
// README.md says what checks each of them.

import cores
import settings
import system
import server/auth
import server/config
import server/http
import server/members
import server/private_rows
import server/saved_state
import ./access
import ./accounts
import ./gym_routes
import ./program_routes
import ./progress_routes
import ./session_routes
import ./state { database }

// A lifter's training can only be read for that lifter, once they've signed in or in a change
// that's made for them. That takes this claim and those on the two functions that it names.
claim never uses private_rows.read_as except [access.viewer_for, access.writer_for]

// A link can be down for a whole hitch, so an Idempotency-Key has to outlast one.
const key_days = 60

const store_options = saved_state.Options {
  idempotency_key_ttl: 24h * key_days,
  max_idempotency_keys_per_caller: 100_000 * key_days,  // The library's default is for one day.
}

fn add_routes(edit router: http.Router<Text>) {
  accounts.add_routes(edit router)
  gym_routes.add_routes(edit router)
  program_routes.add_routes(edit router)
  session_routes.add_routes(edit router)
  progress_routes.add_routes(edit router)
  router.health("/healthz", () => true)
}

fn sign_in(request: http.SignInRequest) -> auth.SignIn<Text> {
  members.identify_caller(request, database.members())
}

// HOSTS lists the names that the server answers to, and DATA is the folder for its data.
fn main() {
  system.private_file_modes()  // so that this machine's other users can't read what it saves
  host = settings.host("HOST") else "127.0.0.1"
  port = settings.port("PORT") else 8080

  // No `:id` is logged, since knowing one is enough to read a gym or a program.
  http_config = http.Config { max_body: 65_536 }

  // Check the settings first, since opening the data may upgrade it, and that can't be undone.
  http_config.validate(host)
  with saved_state.Store = database.open(store_options) {
    // Up to four cores serve requests. They share what's provided above, and each has its own
    // copy of anything that's created inside this call.
    cores.each(config.core_count(port), _ => {
      http.serve(
        host,
        port,
        http_config,
        sign_in,
        http.coded_errors,
        add_routes,
        store: database.upkeep(),
      )
    })
  }
}

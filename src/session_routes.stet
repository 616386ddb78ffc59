// The routes by which a lifter goes through a session, and reports sets.
import error
import format { Flat }
import json { Json }
import server/http { Created, Reply, Request, Response, SignedIn }
import server/private_rows { Private }
import server/saved_state { Tx }
import server/verbs { Verbs }
import ./access
import ./gym { Gym }
import ./lifter { Lifter, Refusal }
import ./program { Effort }
import ./progress { LoggedSet }
import ./progression { RepsDone }
import ./session { Conditions, Session }
import ./session_reply { SessionReply }
import ./state { database, State }
import ./values { Kg, Name, key_of }

// A lifter's row has the last set of each exercise, and every report writes it all.
const max_exercises = 1_000

pub fn add_routes(edit router: http.Router<Text>) {
  router.write("POST /session", start)
  router.read("GET /session", show)
  router.write("PATCH /session", adjust)
  router.write("POST /session/sets", take_report)
  router.write("DELETE /session", end)
  router.write("POST /sets", take_own_set)
}

data Start is Json { program: Text, workout: Name, gym: Text, conditions: Flat<Conditions> }

fn start(caller: SignedIn<Text>, request: Request, wanted: Start) -> Response {
  database.write(request, caller, (state, tx) => {
    program =
      error.check_field("program", state.programs.get(wanted.program), "wasn't found").content
    workout = error.check_field("workout", program.workout(wanted.workout), "isn't in that program")
    gym = error.check_field("gym", state.gyms.get(wanted.gym), "wasn't found").content
    var new = Session(program, workout, wanted.gym, tx.now)
    new.set_conditions(wanted.conditions.value, tx.now)
    var lifter = access.writer_for(tx).lifter(state)
    lifter.start(new, gym, tx.now) catch why { fail refused(why) }

    save(edit state, tx, lifter)
    http.json_of(201, reply(lifter, gym, tx.now))
  })
}

fn show(caller: SignedIn<Text>, request: Request) -> SessionReply {
  now = Clock.now()
  database.read(request, state => {
    lifter = access.viewer_for(caller).lifter(state)
    reply(lifter, gym_of(state, lifter), now)
  })
}

fn adjust(caller: SignedIn<Text>, request: Request, conditions: Conditions) -> Response {
  database.write(request, caller, (state, tx) => {
    var lifter = access.writer_for(tx).lifter(state)
    gym = gym_of(state, lifter)
    lifter.adjust(conditions, gym, tx.now) catch why { fail refused(why) }
    save(edit state, tx, lifter)
    http.json_of(200, reply(lifter, gym, tx.now))
  })
}

data Report is Json { number: Int, reps: RepsDone, effort: Effort }

fn take_report(caller: SignedIn<Text>, request: Request, done: Report) -> Response {
  database.write(request, caller, (state, tx) => {
    var lifter = access.writer_for(tx).lifter(state)
    gym = gym_of(state, lifter)
    gym_id = copy lifter.session?.gym_id else fail refused(:no_session)
    set = lifter.report(done.number, done.reps, done.effort, gym, tx.now) catch why {
      fail refused(why)
    }

    log_set(edit state, edit tx, LoggedSet {
      exercise: set.exercise.name,
      gym: gym_id,
      kg: set.kg(),
      reps: done.reps,
      effort: done.effort,
      failed: progression.outcome_of(set.exercise, done.reps, done.effort) is :failed,
      at: tx.now,
    })

    save(edit state, tx, lifter)
    http.json_of(200, reply(lifter, gym, tx.now))
  })
}

fn end(caller: SignedIn<Text>, request: Request) -> Response {
  database.write(request, caller, (state, tx) => {
    var lifter = access.writer_for(tx).lifter(state)
    lifter.end(tx.now) catch why { fail refused(why) }
    save(edit state, tx, lifter)
    http.empty(204)
  })
}

data OwnSet is Json {
  exercise: Name,
  gym: Text,
  kg: Kg,
  reps: RepsDone,
  effort: Effort,
  failed: Bool,
} where failed or reps > 0, "can't have no reps unless it failed"

fn take_own_set(caller: SignedIn<Text>, request: Request, own: OwnSet) -> Response {
  database.write(request, caller, (state, tx) => {
    OwnSet { exercise, gym, kg, reps, effort, failed } = own
    _ = error.check_field("gym", state.gyms.get(gym), "wasn't found")
    var lifter = access.writer_for(tx).lifter(state)
    lifter.add_own_set(exercise, kg, failed, gym_of(state, lifter), tx.now)
    set = LoggedSet { exercise, gym, kg, reps, effort, failed, at: tx.now }
    log_set(edit state, edit tx, set)
    save(edit state, tx, lifter)
    Created(set).respond()
  })
}

// The session's gym as it is now. If it's been deleted, no equipment is known to be there, but the
// lifter can still report the set that they were doing.
fn gym_of(state: State, lifter: Lifter) -> Gym {
  if lifter.session is some(open) and state.gyms.get(open.gym_id) is some(row) {
    return row.content
  }

  Gym { name: "No gym", bars: [], plates: [] }
}

fn save(edit state: State, tx: Tx, lifter: Lifter) {
  if lifter.last_sets.size > max_exercises {
    fail error.conflict("you have too many exercises", code: "too_many_exercises")
  }

  state.lifters.put(tx.user_id, Private(tx.user_id, lifter))
}

fn log_set(edit state: State, edit tx: Tx, set: LoggedSet) {
  id = tx.new_id()
  state.sets.insert((tx.user_id, key_of(set.exercise), id), Private(tx.user_id, set))
}

fn reply(lifter: Lifter, gym: Gym, now: Moment) -> SessionReply {
  session_reply.of(lifter, gym, now) else fail refused(:no_session)
}

fn refused(why: Refusal) -> error.Error {
  match why {
    :no_session => error.new(404, "you have no session", code: "no_session")
    :already_lifting => error.conflict("finish or end your session first", code: "already_lifting")
    :not_the_next_set =>
      error.conflict("that isn't the number of your next set", code: "not_the_next_set")
  }
}

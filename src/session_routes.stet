// The routes by which a lifter goes through a session, and reports sets.
import error
import format { Flat }
import json { Json }
import server/http { Created, Reply, Request, Response, SignedIn }
import server/private_rows { Private }
import server/saved_state { Tx }
import server/verbs { Verbs }
import ./access
import ./gym { Gym }
import ./lifter { Lifter, Refusal }
import ./program { Effort }
import ./progress { LoggedSet }
import ./progression { RepsDone }
import ./session { Conditions, Session }
import ./session_reply { SessionReply }
import ./state { database, State }
import ./values { Kg, Name, key_of }

// A lifter's row has the history of each exercise, and every report writes it all.
const max_exercises = 1_000

pub fn add_routes(edit router: http.Router<Text>) {
  router.write("POST /session", start)
  router.read("GET /session", show)
  router.write("PATCH /session", adjust)
  router.write("POST /session/sets", take_report)
  router.write("DELETE /session", end)
  router.write("POST /sets", take_own_set)
}

data Start is Json { program: Text, workout: Name, gym: Text, conditions: Flat<Conditions> }

fn start(caller: SignedIn<Text>, request: Request, wanted: Start) -> Response {
  database.write(
    request,
    caller,
    (state, tx) => http.json_of(201, start_in(edit state, tx, wanted)),
  )
}

// A claim can't see through `database.write`, so each change has a function of its own.
fn start_in(edit state: State, tx: Tx, wanted: Start) -> SessionReply {
  claim if succeeds { shows_new_plan(result, state, tx) }
  claim if succeeds {
    lifter_in(state, tx) is some(lifter)
      and lifter.set_number > (lifter_in(old state, tx)?.set_number else 0)
      and lifter.reported.is_empty()
  }

  claim if succeeds {
    session_in(state, tx) is some(open)
      and open.is_new(tx.now)
      and open.gym_id == wanted.gym
      and open.heeds(wanted.conditions.value, :calm, none, tx.now)
      and state.programs.row(wanted.program) is some(program)
      and program.content.workout(wanted.workout) is some(workout)
      and open.follows(program.content, workout)
  }

  program = error.check_field("program", state.programs.get(wanted.program), "wasn't found").content
  workout = error.check_field("workout", program.workout(wanted.workout), "isn't in that program")
  gym = error.check_field("gym", state.gyms.get(wanted.gym), "wasn't found").content
  var new = Session(program, workout, wanted.gym, tx.now)
  new.set_conditions(wanted.conditions.value, tx.now)
  var lifter = access.writer_for(tx).lifter(state)
  lifter.start(new, gym, tx.now) catch why { fail refused(why) }

  save(edit state, tx, lifter)
  reply(lifter, gym, tx.now)
}

fn show(caller: SignedIn<Text>, request: Request) -> SessionReply {
  now = Clock.now()
  database.read(request, state => show_in(state, access.viewer_for(caller), now))
}

fn show_in(state: State, viewer: access.Viewer, now: Moment) -> SessionReply {
  claim succeeds
    == (viewer.stored_lifter(state) is some(lifter) and lifter.current(now) is not none)
  claim if succeeds {
    viewer.stored_lifter(state) is some(lifter)
      and lifter.session is some(open)
      and result.shows(lifter, state.gym_at(open.gym_id))
  }

  lifter = viewer.lifter(state)
  reply(lifter, state.gym_of(lifter), now)
}

fn adjust(caller: SignedIn<Text>, request: Request, conditions: Conditions) -> Response {
  database.write(
    request,
    caller,
    (state, tx) => http.json_of(200, adjust_in(edit state, tx, conditions)),
  )
}

fn adjust_in(edit state: State, tx: Tx, conditions: Conditions) -> SessionReply {
  claim if succeeds { shows_new_plan(result, state, tx) }
  claim if succeeds { numbers_fairly(old state, state, tx) }
  claim if succeeds {
    session_in(old state, tx) is some(was)
      and session_in(state, tx) is some(open)
      and open.continues(was)
      and open.heeds(conditions, was.weather, was.deadline, tx.now)
      and identical(open.lightest_failed, was.lightest_failed)
  }

  var lifter = access.writer_for(tx).lifter(state)
  gym = state.gym_of(lifter)
  lifter.adjust(conditions, gym, tx.now) catch why { fail refused(why) }
  save(edit state, tx, lifter)
  reply(lifter, gym, tx.now)
}

data Report is Json { number: Int, reps: RepsDone, effort: Effort }

fn take_report(caller: SignedIn<Text>, request: Request, done: Report) -> Response {
  database.write(request, caller, (state, tx) => {
    id = tx.new_id()
    http.json_of(200, report_in(edit state, tx, id, done))
  })
}

fn report_in(edit state: State, tx: Tx, id: Str, done: Report) -> SessionReply {
  claim if succeeds { shows_new_plan(result, state, tx) }

  // Rule 6: the set that had this number is logged as it was reported, and the number is used up.
  claim if succeeds {
    lifter_in(old state, tx)?.set_number == done.number
      and lifter_in(state, tx) is some(lifter)
      and lifter.set_number > done.number
      and lifter_in(old state, tx) is some(was)
      and lifter.reported == was.reported + [done.number]
  }

  claim if succeeds {
    session_in(old state, tx) is some(was)
      and was.next is some(set)
      and adds_to_log(old state, state, tx, id, LoggedSet {
        exercise: set.exercise.name,
        gym: was.gym_id,
        kg: set.kg(),
        reps: done.reps,
        effort: done.effort,
        failed: done.reps < set.exercise.reps,
        at: tx.now,
      })
  }

  claim if succeeds {
    session_in(old state, tx) is some(was)
      and was.next is some(set)
      and session_in(state, tx) is some(open)
      and open.continues(was)
      and open.heeds(Conditions {}, was.weather, was.deadline, tx.now)
      and open.remembers(was, set.exercise.name, set.kg(), done.reps < set.exercise.reps)
  }

  claim if succeeds and session_in(old state, tx)?.next is some(set) and set.kg() > 0 {
    lifter_in(state, tx)?.history_of(set.exercise.name).last_effort == done.effort
  }

  var lifter = access.writer_for(tx).lifter(state)
  gym = state.gym_of(lifter)
  gym_id = copy lifter.session?.gym_id else fail refused(:no_session)
  set = lifter.report(done.number, done.reps, done.effort, gym, tx.now) catch why {
    fail refused(why)
  }

  log_set(edit state, tx, id, LoggedSet {
    exercise: set.exercise.name,
    gym: gym_id,
    kg: set.kg(),
    reps: done.reps,
    effort: done.effort,
    failed: set.outcome(done.reps, done.effort) is :failed,
    at: tx.now,
  })

  save(edit state, tx, lifter)
  reply(lifter, gym, tx.now)
}

fn end(caller: SignedIn<Text>, request: Request) -> Response {
  database.write(request, caller, (state, tx) => {
    var lifter = access.writer_for(tx).lifter(state)
    lifter.end(tx.now) catch why { fail refused(why) }
    save(edit state, tx, lifter)
    http.empty(204)
  })
}

data OwnSet is Json {
  exercise: Name,
  gym: Text,
  kg: Kg,
  reps: RepsDone,
  effort: Effort,
  failed: Bool,
  working: Bool = false,  // Whether later loads follow from it. A failed set counts either way.
} where failed or reps > 0, "can't have no reps unless it failed"

fn take_own_set(caller: SignedIn<Text>, request: Request, own: OwnSet) -> Response {
  database.write(request, caller, (state, tx) => {
    id = tx.new_id()
    Created(own_set_in(edit state, tx, id, own)).respond()
  })
}

fn own_set_in(edit state: State, tx: Tx, id: Str, own: OwnSet) -> LoggedSet {
  claim if succeeds {
    adds_to_log(old state, state, tx, id, result)
      and (result.exercise, result.gym, result.kg) == (own.exercise, own.gym, own.kg)
      and (result.reps, result.effort, result.failed) == (own.reps, own.effort, own.failed)
      and result.is_for_record == not (own.failed or own.working)
  }

  // The harm: a set that's only for the record touches nothing that a load follows from, and
  // leaves the set that's waiting as it is.
  claim if not own.failed and not own.working {
    identical(lifter_in(state, tx), lifter_in(old state, tx))
  }

  claim if succeeds and not result.is_for_record and session_in(state, tx) is not none {
    numbers_fairly(old state, state, tx)
  }

  claim if succeeds and session_in(state, tx) is some(open) {
    session_in(old state, tx) is some(was)
      and open.continues(was)
      and open.heeds(Conditions {}, was.weather, was.deadline, tx.now)
      and open.remembers(was, own.exercise, own.kg, own.failed)
  }

  claim if succeeds and not result.is_for_record and own.kg > 0 {
    lifter_in(state, tx)?.history_of(own.exercise).last_effort == own.effort
  }

  OwnSet { exercise, gym, kg, reps, effort, failed, working } = own
  _ = error.check_field("gym", state.gyms.get(gym), "wasn't found")
  is_for_record = not failed and not working
  set = LoggedSet { exercise, gym, kg, reps, effort, failed, at: tx.now, is_for_record }
  log_set(edit state, tx, id, set)

  // Even planning again could change a load, if time has passed or the gym has changed.
  if is_for_record { return set }
  var lifter = access.writer_for(tx).lifter(state)
  lifter.add_own_set(exercise, kg, effort, failed, state.gym_of(lifter), tx.now)
  save(edit state, tx, lifter)
  set
}

spec fn lifter_in(state: State, tx: Tx) -> Lifter? { access.writer_for(tx).stored_lifter(state) }

spec fn session_in(state: State, tx: Tx) -> Session? { lifter_in(state, tx)?.session }

// The reply shows the session that was saved, which was planned for its gym as that is now.
spec fn shows_new_plan(reply: SessionReply, state: State, tx: Tx) -> Bool {
  lifter_in(state, tx) is some(lifter)
    and lifter.session is some(open)
    and lifter.is_planned(state.gym_at(open.gym_id), tx.now)
    and reply.shows(lifter, state.gym_at(open.gym_id))
}

// Planning again left an unchanged set its number, gave any other a new one, and took none.
spec fn numbers_fairly(before: State, after: State, tx: Tx) -> Bool {
  lifter_in(before, tx) is some(was)
    and lifter_in(after, tx) is some(lifter)
    and lifter.reported == was.reported
    and if lifter.has_same_next_set(was) {
      lifter.set_number == was.set_number
    } else {
      lifter.set_number > was.set_number
    }
}

spec fn adds_to_log(before: State, after: State, tx: Tx, id: Str, set: LoggedSet) -> Bool {
  key: (Text, Text, Text) = (tx.user_id, key_of(set.exercise), id)
  before.sets.row(key) is none
    and after.sets.row(key) is some(row)
    and access.writer_for(tx).open(row) == set
}

fn save(edit state: State, tx: Tx, lifter: Lifter) {
  claim identical(lifter_in(state, tx), some(lifter))

  state.lifters.put(tx.user_id, Private(tx.user_id, lifter))
}

fn log_set(edit state: State, tx: Tx, id: Str, set: LoggedSet) {
  key = key_of(set.exercise)
  is_new = state.sets.count_under((tx.user_id, key)) == 0
  if is_new and state.count_exercises(tx.user_id) >= max_exercises {
    fail error.conflict("you have too many exercises", code: "too_many_exercises")
  }

  state.sets.insert((tx.user_id, key, id), Private(tx.user_id, set))
}

fn reply(lifter: Lifter, gym: Gym, now: Moment) -> SessionReply {
  claim succeeds == (lifter.current(now) is not none)
  claim if succeeds { result.shows(lifter, gym) }

  session_reply.of(lifter, gym, now) else fail refused(:no_session)
}

fn refused(why: Refusal) -> error.Error {
  match why {
    :no_session => error.new(404, "you have no session", code: "no_session")
    :already_lifting => error.conflict("finish or end your session first", code: "already_lifting")
    :already_reported => error.conflict("that set is in your log", code: "already_reported")
    :not_the_next_set =>
      error.conflict("that isn't the number of your next set", code: "not_the_next_set")
  }
}

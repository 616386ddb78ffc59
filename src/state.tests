// These tests break each rule in `State.rules` on purpose. The routes never do, so nothing else
// would notice if a rule were weakened or removed.
import server/members
import ./samples

const now = Moment.epoch()

// Returns the rule that stops `user_id` from making this edit to a State that has Ann's rows.
fn broken_by(user_id: Str, make_edit: fn(edit State)) -> Text? {
  var before = State {}
  add_rows(edit before, "ann")
  broken_in(before, saved_state.fake_tx(user_id, now), make_edit)
}

fn broken_in(before: State, take tx: Tx, make_edit: fn(edit State)) -> Text? {
  var after = copy before
  make_edit(edit after)
  saved_state.run_rules(before, after, edit tx)
  tx.broken_rule.map(broken => Text(broken.text()))
}

fn add_rows(edit state: State, member: Str) {
  put_gym(edit state, member, member)
  put_program(edit state, member, member)
  put_lifter(edit state, member, squat())
  put_set(edit state, member, 0, member)
}

fn squat() -> LoggedSet {
  LoggedSet { exercise: "Squat", gym: "rig", kg: 60, reps: 5, effort: 8, failed: false, at: now }
}

fn put_set(edit state: State, member: Str, number: Int, owner: Str, set: LoggedSet = squat()) {
  state.sets.put((member, "squat", "{number}"), Private(owner, set))
}

// Leaves the member with one history, whose only set is `last`.
fn put_lifter(edit state: State, member: Str, last: LoggedSet) {
  var lifter = Lifter()
  lifter.add_own_set(
    last.exercise,
    last.kg,
    last.effort,
    last.failed,
    samples.gym_with([]),
    last.at,
  )
  state.lifters.put(member, Private(member, lifter))
}

fn put_program(edit state: State, id: Str, author: Str) {
  state.programs.put(id, Authored { author, content: samples.program_of([samples.squat()]) })
}

fn put_gym(edit state: State, id: Str, author: Str) {
  state.gyms.put(id, Authored { author, content: Gym { name: "Rig", bars: [], plates: [] } })
}

test "only its keeper can change a gym" {
  rule = "only its keeper can change a gym"
  expect broken_by("ann", state => state.gyms.remove("ann")) is none
  expect broken_by("bo", state => state.gyms.remove("ann")) == rule
  expect broken_by("bo", state => put_gym(edit state, "ann", "bo")) == rule
  expect broken_by("bo", state => put_gym(edit state, "new", "ann")) == rule
}

test "a member keeps at most 100 gyms" {
  expect broken_by("ann", state => for i in 1..100 { put_gym(edit state, "{i}", "ann") }) is none
  expect broken_by("ann", state => for i in 1..101 { put_gym(edit state, "{i}", "ann") })
    == "You have too many gyms."
}

test "only its coach can change a program" {
  rule = "only its coach can change a program"
  expect broken_by("ann", state => state.programs.remove("ann")) is none
  expect broken_by("bo", state => state.programs.remove("ann")) == rule
  expect broken_by("bo", state => put_program(edit state, "ann", "bo")) == rule
  expect broken_by("bo", state => put_program(edit state, "new", "ann")) == rule
}

test "a member has at most 100 programs" {
  expect broken_by("ann", state => for i in 1..100 { put_program(edit state, "{i}", "ann") })
    is none
  expect broken_by("ann", state => for i in 1..101 { put_program(edit state, "{i}", "ann") })
    == "You have too many programs."
}

test "only a lifter can change their training" {
  rule = "only a lifter can change their training"
  expect broken_by("ann", state => state.lifters.remove("ann")) is none
  expect broken_by("bo", state => state.lifters.remove("ann")) == rule
  expect broken_by("bo", state => state.lifters.put("bo", Private("ann", Lifter()))) == rule
}

test "only a lifter can change their log" {
  rule = "only a lifter can change their log"
  expect broken_by("ann", state => put_set(edit state, "ann", 1, "ann")) is none
  expect broken_by("bo", state => put_set(edit state, "ann", 1, "bo")) == rule
  expect broken_by("bo", state => put_set(edit state, "bo", 1, "ann")) == rule
}

test "a lifter logs at most 100,000 sets" {
  set_time_limit(120s)
  var state = State {}
  add_rows(edit state, "ann")
  for i in 1..99_999 { put_set(edit state, "ann", i, "ann") }
  for number in [99_999, 100_000] {
    broken = broken_in(
      state,
      saved_state.fake_tx("ann", now),
      after => put_set(edit after, "ann", number, "ann"),
    )
    expect if number < 100_000 { broken is none } else { broken == "Your log is full." }
    put_set(edit state, "ann", number, "ann")
  }
}

// Returns the rule that stops a member who hasn't left from making this edit to their own rows.
fn broken_by_member(make_edit: fn(edit State, Str)) -> Text? {
  var sign_up = saved_state.fake_tx("", now), before = State {}
  ann = members.add_account(edit sign_up, "ann", members.no_password(), database).id
  var tx = saved_state.fake_tx(ann, now)
  tx.members = sign_up.members
  add_rows(edit before, ann)
  broken_in(before, tx, state => make_edit(edit state, ann))
}

test "a logged set stays until its lifter leaves" {
  rule = "a logged set stays until its lifter leaves"
  more_reps = LoggedSet { ..squat(), reps: 6 }
  expect broken_by_member((state, ann) => put_set(edit state, ann, 1, ann, more_reps)) is none
  expect broken_by_member((state, ann) => put_set(edit state, ann, 0, ann, more_reps)) == rule
  expect broken_by_member((state, ann) => state.sets.remove((ann, "squat", "0"))) == rule

  // This "ann" has no account, like a member who has left.
  expect broken_by("ann", state => state.sets.remove(("ann", "squat", "0"))) is none
  expect broken_by("ann", state => put_set(edit state, "ann", 0, "ann", more_reps)) == rule
}

test "a change logs at most one set" {
  expect broken_by("ann", state => for i in 1..=2 { put_set(edit state, "ann", i, "ann") })
    == "a change logs at most one set"
}

test "a new set becomes its exercise's last" {
  rule = "a new set becomes its exercise's last"
  for set in [
    LoggedSet { ..squat(), kg: 50 },
    LoggedSet { ..squat(), failed: true },
    LoggedSet { ..squat(), exercise: "Press" },
    LoggedSet { ..squat(), at: now + 1s },
  ] {
    expect broken_by("ann", state => put_set(edit state, "ann", 1, "ann", set)) == rule
  }

  // The two may not agree on the wrong time either, or a long break could be missed.
  for at in [now, now + 1s] {
    set = LoggedSet { ..squat(), kg: 50, failed: true, at }
    broken = broken_by("ann", state => {
      put_set(edit state, "ann", 1, "ann", set)
      put_lifter(edit state, "ann", set)
    })

    expect if at == now { broken is none } else { broken == rule }
  }
}

test "only a logged set changes a history" {
  rule = "only a logged set changes a history"
  heavier = LoggedSet { ..squat(), kg: 70 }
  expect broken_by_member((state, ann) => put_lifter(edit state, ann, heavier)) == rule
  expect broken_by_member((state, ann) => state.lifters.put(ann, Private(ann, Lifter()))) == rule
  expect broken_by_member((state, ann) => state.lifters.remove(ann)) == rule
}

test "a set for the record changes no training" {
  warm_up = LoggedSet { ..squat(), kg: 20, is_for_record: true }
  expect broken_by("ann", state => put_set(edit state, "ann", 1, "ann", warm_up)) is none
  broken = broken_by("ann", state => {
    put_set(edit state, "ann", 1, "ann", warm_up)
    put_lifter(edit state, "ann", warm_up)
  })

  expect broken == "a set for the record changes no training"
}

test "a removed member's rows are deleted, and nobody else's are" {
  var state = State {}, tx = saved_state.fake_tx("ann", now)
  for member in ["ann", "bo"] { add_rows(edit state, member) }
  for i in 1..1_500 { put_set(edit state, "ann", i, "ann") }
  expect state.remove_member(edit tx, "ann")
  expect not state.remove_member(edit tx, "ann")
  expect state.sets.size() == 1 and state.sets.count_under("bo") == 1
  expect state.gyms.all().keys() == ["bo"] and state.programs.all().keys() == ["bo"]
  expect state.lifters.all().keys() == ["bo"]
}

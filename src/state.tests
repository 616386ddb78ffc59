// These tests break each rule in `State.rules` on purpose. The routes never do, so nothing else
// would notice if a rule were weakened or removed.
import ./samples

// Returns whether the rules let `user_id` make this edit to a State that has Ann's rows.
fn is_allowed(user_id: Str, make_edit: fn(edit State)) -> Bool {
  var before = State {}
  add_rows(edit before, "ann")
  var after = copy before, tx = saved_state.fake_tx(user_id, Moment.epoch())
  make_edit(edit after)
  saved_state.run_rules(before, after, edit tx)
  tx.broken_rule is none
}

fn add_rows(edit state: State, member: Str) {
  put_gym(edit state, member, member)
  put_program(edit state, member, member)
  state.lifters.put(member, Private(member, Lifter()))
  put_set(edit state, member, 0, member)
}

fn put_set(edit state: State, member: Str, number: Int, owner: Str) {
  set = LoggedSet {
    exercise: "Squat",
    gym: "rig",
    kg: 60,
    reps: 5,
    effort: 8,
    failed: false,
    at: Moment.epoch(),
  }

  state.sets.put((member, "squat", "{number}"), Private(owner, set))
}

fn put_program(edit state: State, id: Str, author: Str) {
  state.programs.put(id, Authored { author, content: samples.program_of([samples.squat()]) })
}

fn put_gym(edit state: State, id: Str, author: Str) {
  state.gyms.put(id, Authored { author, content: Gym { name: "Rig", bars: [], plates: [] } })
}

test "only its keeper can change a gym" {
  expect is_allowed("ann", state => state.gyms.remove("ann"))
  expect not is_allowed("bo", state => state.gyms.remove("ann"))
  expect not is_allowed("bo", state => put_gym(edit state, "ann", "bo"))
  expect not is_allowed("bo", state => put_gym(edit state, "new", "ann"))
}

test "a member keeps at most 100 gyms" {
  expect is_allowed("ann", state => for i in 1..100 { put_gym(edit state, "{i}", "ann") })
  expect not is_allowed("ann", state => for i in 1..101 { put_gym(edit state, "{i}", "ann") })
}

test "only its coach can change a program" {
  expect is_allowed("ann", state => state.programs.remove("ann"))
  expect not is_allowed("bo", state => state.programs.remove("ann"))
  expect not is_allowed("bo", state => put_program(edit state, "ann", "bo"))
  expect not is_allowed("bo", state => put_program(edit state, "new", "ann"))
}

test "a member has at most 100 programs" {
  expect is_allowed("ann", state => for i in 1..100 { put_program(edit state, "{i}", "ann") })
  expect not is_allowed("ann", state => for i in 1..101 { put_program(edit state, "{i}", "ann") })
}

test "only a lifter can change their training" {
  expect is_allowed("ann", state => state.lifters.remove("ann"))
  expect not is_allowed("bo", state => state.lifters.remove("ann"))
  expect not is_allowed("bo", state => state.lifters.put("bo", Private("ann", Lifter())))
}

test "only a lifter can change their log" {
  expect is_allowed("ann", state => put_set(edit state, "ann", 1, "ann"))
  expect not is_allowed("bo", state => put_set(edit state, "ann", 1, "bo"))
  expect not is_allowed("bo", state => put_set(edit state, "bo", 1, "ann"))
}

test "a lifter logs at most 100,000 sets" {
  set_time_limit(120s)
  expect is_allowed("ann", state => for i in 1..100_000 { put_set(edit state, "ann", i, "ann") })
  expect not is_allowed(
    "ann",
    state => for i in 1..100_001 { put_set(edit state, "ann", i, "ann") },
  )
}

test "a removed member's rows are deleted, and nobody else's are" {
  var state = State {}, tx = saved_state.fake_tx("ann", Moment.epoch())
  for member in ["ann", "bo"] { add_rows(edit state, member) }
  for i in 1..1_500 { put_set(edit state, "ann", i, "ann") }
  expect state.remove_member(edit tx, "ann")
  expect not state.remove_member(edit tx, "ann")
  expect state.sets.size() == 1 and state.sets.count_under("bo") == 1
  expect state.gyms.all().keys() == ["bo"] and state.programs.all().keys() == ["bo"]
  expect state.lifters.all().keys() == ["bo"]
}

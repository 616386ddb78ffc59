const monday = Moment.epoch()

// A History's first version was just a LastSet. This is what that had after one set, and then
// these failed sets of the lifter's own.
fn stored(kg: Kg, outcome: Outcome, attempts: [Kg]) -> LastSet {
  var last = LastSet { kg, goal_kg: kg, outcome, at: monday }
  for at, attempt in attempts { last = after_own_set(last, attempt, true, monday + 1h * at) }
  last
}

test "a stored last set is kept, and is the bar's too if every set was loaded" (
  kg: Kg,
  outcome: Outcome,
  attempts: List<Kg>,
) {
  last = stored(kg, outcome, attempts)
  history = History.upgrade(last)
  expect history.last == last
  if kg > 0 and not attempts.has(0) {
    expect history.stored_without_light == last and not history.rules_out_bar
  }
}

test "a stored set at 0 kg only rules out the bar if it failed" {
  completed = History.upgrade(stored(0, :held, []))
  expect completed.stored_without_light is none and not completed.rules_out_bar
  expect History.upgrade(stored(0, :failed, each([], [50]))).rules_out_bar

  attempted = History.upgrade(stored(60, :held, [0]))
  expect attempted.stored_without_light == stored(60, :held, []) and attempted.rules_out_bar
}

fn light_set(day: Int) -> LastSet {
  LastSet { kg: 60, goal_kg: 140, outcome: :held, at: monday + 24h * day }
}

test "stored light sets count their break from the last that was kept, whatever follows it" {
  var history = History()
  for day in [0, 7] { history.put_light(light_set(day), 85.72) }
  expect history.lights_began() == monday

  history.first_light_at = none  // as in a row from before this field was added
  if each(false, true) { history.add_own_set(100, 8, true, monday + 24h * 8) }
  if each(false, true) { history.put_light(light_set(9), 85.72) }
  expect history.lights_began() == monday + 24h * 7
}

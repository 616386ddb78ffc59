import ./samples { squat, two_weeks }

fn after(kg: Kg, goal_kg: Kg, outcome: Outcome, away: Duration = 2m) -> NextLoad {
  last = LastSet { kg, goal_kg, outcome, at: Moment.epoch() }
  load_after(last, squat(), two_weeks, Moment.epoch() + away)
}

test "a set is failed if it's short of its repetitions, whatever the effort" {
  expect outcome_of(squat(), 5, 4, 1) == :failed
  expect outcome_of(squat(), 5, 5, 8) == :held and outcome_of(squat(), 5, 9, 10) == :held
  expect outcome_of(squat(), 5, 5, 7) == :easy
}

test "a set is only easy if it reaches its target, but isn't failed for missing that" {
  expect outcome_of(squat(), 13, 4, 1) == :failed
  expect outcome_of(squat(), 13, each(5, 12), 1) == :held
  expect outcome_of(squat(), 13, each(13, 20), 7) == :easy
}

test "the load starts at the coach's, and then follows the last set" {
  expect load_after(none, squat(), two_weeks, Moment.epoch()).due_kg == 60
  expect after(100, 100, :easy).due_kg == 102.5
  expect after(100, 105, :held).due_kg == 100
  expect after(100, 105, :failed) == NextLoad { goal_kg: 90, due_kg: 90, allowed_kg: 100 }
  expect after(1_000, 1_000, :easy).due_kg == 1_000
}

test "steps that the plates couldn't make add up, as far as one jump" {
  expect after(100, 105, :easy).due_kg == 107.5
  expect after(100, 110, :easy).goal_kg == 110
}

test "a lifter whose other gym is too light climbs back to their goal in jumps" {
  expect after(60, 100, :easy) == NextLoad { goal_kg: 100, due_kg: 70, allowed_kg: 70 }
}

test "a long break starts on the coach's day, and is measured from what was lifted" {
  expect after(100, 110, :easy, 24h * 14 - 1ms).due_kg == 110
  expect after(100, 110, :easy, 24h * each(14, 15, 36_500)) == exactly(80)
  expect after(100, 100, :failed, 24h * 14) == exactly(80)
  expect after(100, 100, :failed, -24h * 30).due_kg == 90  // The clock was set back.
}

test "a load is only rounded up if it's asked for, and not after a failure, a break or a struggle" {
  (start, rounded) = (Moment.epoch(), Exercise { ..squat(), round_to_nearest: true })
  last = LastSet { kg: 100, goal_kg: 100, outcome: each(Outcome.held, Outcome.easy), at: start }
  expect may_round_up(last, 8, rounded, two_weeks, start + 24h * 14 - 1ms)
  expect may_round_up(last, none, rounded, two_weeks, start)
  expect not may_round_up(last, 8, squat(), two_weeks, start)
  expect not may_round_up(LastSet { ..last, outcome: :failed }, 8, rounded, two_weeks, start)
  expect not may_round_up(last, 8, rounded, two_weeks, start + 24h * 14)
  expect not may_round_up(last, 9, rounded, two_weeks, start)
}

test "the reason is which way the load that's due has moved, unless it's the first or follows a break" {
  start = Moment.epoch()
  last = LastSet { kg: 100, goal_kg: 100, outcome: :easy, at: start }
  eve = start + 24h * 14 - 1ms
  expect reason_for(60, none, two_weeks, start) == :first_time
  expect reason_for(110, last, two_weeks, eve) == :step_up
  expect reason_for(100, last, two_weeks, eve) == :same_load
  expect reason_for(90, last, two_weeks, eve) == :back_off
  expect reason_for(80, last, two_weeks, start + 24h * each(14, 15, 36_500)) == :long_break
}

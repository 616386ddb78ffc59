import ./samples { squat, two_weeks }

fn squat_up_to(max_reps: program.Reps) -> Exercise { Exercise { ..squat(), max_reps } }

test "a target with a bar is rounded down, and kept between reps and max_reps" {
  expect choose_with_bar(squat_up_to(20), 100, 80) == 13
  expect choose_with_bar(squat_up_to(20), 72, 70) == 6
  expect choose_with_bar(squat_up_to(20), each(71.99, 70, 18, 0), 70) == 5
  expect choose_with_bar(squat_up_to(20), 140, 60) == 20
  expect choose_with_bar(squat_up_to(1_000), 1_000, 0.01) == 1_000
  expect choose_with_bar(squat(), 140, 60) == 5
}

test "a set's worth is rounded up" {
  expect worth(squat(), 80, 13) == 98.29
  expect worth(squat(), 70, 6) == 72
  expect worth(squat(), 80, 5) == 80
}

fn push_ups_after(done: RepsDone, is_easy: Bool, away: Duration = 2m) -> Int {
  push_up = Exercise { name: "Push-up", reps: 10, max_reps: 1_000 }
  last = BodyWeightSet { done, is_easy, at: Moment.epoch() }
  choose_without_bar(push_up, last, two_weeks, Moment.epoch() + away)
}

test "a target without a bar follows the last set, and a long break lowers it once" {
  expect push_ups_after(19, false) == 19 and push_ups_after(19, true) == 20
  expect push_ups_after(0, false) == 10 and push_ups_after(1_000, true) == 1_000
  expect push_ups_after(19, true, each(24h * 14 - 1ms, -24h * 30)) == 20
  expect push_ups_after(19, each(false, true), 24h * each(14, 36_500)) == 15
}

import ./samples { squat }

fn squat_up_to(max_reps: program.Reps) -> Exercise { Exercise { ..squat(), max_reps } }

test "a target with a bar is rounded down, and kept between reps and max_reps" {
  expect extra_with_bar(squat_up_to(20), 100, 80) == 8
  expect extra_with_bar(squat_up_to(20), 72, 70) == 1
  expect extra_with_bar(squat_up_to(20), each(71.99, 70, 18, 0), 70) == 0
  expect extra_with_bar(squat_up_to(20), 140, 60) == 15
  expect extra_with_bar(squat_up_to(1_000), 1_000, 0.01) == 995
  expect extra_with_bar(squat(), 140, 60) == 0
}

test "a set's worth is rounded up" {
  expect worth(squat(), 80, 13) == 98.29
  expect worth(squat(), 70, 6) == 72
  expect worth(squat(), 80, 5) == 80
}

fn set(kg: Kg, reps: RepsDone, failed: Bool = false) -> LoggedSet {
  LoggedSet { exercise: "Squat", gym: "rig", kg, reps, effort: 8, failed, at: Moment.epoch() }
}

test "the best set is the heaviest that wasn't failed" {
  var totals = Totals {}
  totals.add(set(100, 1, failed: true))
  expect totals.best is none
  for later in [set(80, 5), set(80, 6), LoggedSet { ..set(80, 6), gym: "home" }, set(70, 10)] {
    totals.add(later)
  }

  expect totals == Totals { sets: 5, volume_kg: 2_160, best: set(80, 6), last: set(70, 10) }
}

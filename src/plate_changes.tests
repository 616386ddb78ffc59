import ./gym { Bar }

// The total doesn't matter to these tests.
fn on(bar: Name, per_side: [PositiveKg]) -> Loading {
  Loading { bar: Bar { name: bar, kind: "barbell", kg: 20 }, per_side, kg: 0 }
}

test "inner plates stay, and outer ones come off first" {
  expect between(none, on("A", [20, 5])) == PlateChanges { put_on: [20, 5] }
  expect between(on("A", [20, 5]), on("A", [20, 5])) == PlateChanges {}
  expect between(on("A", [20, 5, 2.5]), on("A", [20, 10, 2.5]))
    == PlateChanges { take_off: [2.5, 5], put_on: [10, 2.5] }
}

test "another bar gets its plates from the previous one" {
  expect between(on("A", [20, 5]), on("B", [20]))
    == PlateChanges { previous_bar: "A", take_off: [5, 20], put_on: [20] }
}

type Plate = PositiveKg where it == 5 or it == 10

test "following the changes gives the new plates" (before: List<Plate>, after: List<Plate>) {
  var side = before.map(kg => PositiveKg(kg))
  wanted = after.map(kg => PositiveKg(kg))
  changes = between(on("A", side), on("A", wanted))
  for kg in changes.take_off { expect side.pop() == kg }
  expect side + changes.put_on == wanted
}

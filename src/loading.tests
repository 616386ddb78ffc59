import ./samples { coarse, gym_with }

fn side_for(plates: [(PositiveKg, gym.PlateCount)], limit: Kg) -> List<PositiveKg>? {
  heaviest(gym_with(plates), "barbell", limit)?.per_side
}

test "a load is rounded down to what the pairs of plates make" {
  expect side_for([(5, 2), (20, 4), (10, 2)], 119) is some([20, 20, 5])
  expect side_for([(20, 3), (2.5, 1)], 200) is some([20])
  expect side_for([(25, 2), (15, 4)], 80) is some([15, 15])
  expect side_for([(10, 4), (20, 2)], 60) is some([20])
  expect side_for([(10, 4)], 20) is some([])
  expect side_for([(10, 4)], 19.99) is none
}

test "the bar is the one of the right kind that gets closest" {
  var home = gym_with([(10, 4)])
  home.bars = home.bars + [Bar { name: "Short", kind: "Barbell", kg: 15 }]
  expect heaviest(home, "barbell", 39)?.kg == 35
  expect heaviest(home, "barbell", 40)?.bar.name == "Olympic"
  expect heaviest(home, "trap bar", 40) is none
}

test "the lightest load is an empty bar of that kind, and the first listed on a tie" {
  var home = gym_with([(10, 4)])
  for (name, kind, kg) in [("Curl", "ez", 7), ("Short", "barbell", 15), ("Spare", "barbell", 15)] {
    home.bars = home.bars + [Bar { name, kind, kg: values.Weight.units(100 * kg) }]
  }

  expect lightest(home, "barbell")?.bar.name == "Short"
  expect lightest(home, "barbell") == heaviest(home, "barbell", 15)
  expect lightest(home, "trap bar") is none
}

type Few = Int where 0 <= it <= 7
type Limit = Kg where it <= 300

// A gym, and every load on its bar, found by trying each number of pairs of each plate.
fn gym_and_loads(counts: [Few; 5]) -> (Gym, List<values.Weight>) {
  weights: [PositiveKg; 5] = [15, 1.13, 25, 2.5, 20.41]
  var plates = List<(PositiveKg, gym.PlateCount)>(), loads: List<values.Weight> = [20]
  for i, kg in weights {
    plates.push((kg, counts[i]))
    for load in copy loads {
      for pairs in 1..=counts[i] / 2 { loads.push(load + kg * 2 * pairs) }
    }
  }

  (gym_with(plates), loads)
}

test "no load that can be built is closer" (counts: [Few; 5], limit: Limit) {
  (rig, loads) = gym_and_loads(counts)
  found = heaviest(rig, "barbell", limit)
  expect found?.kg.units == loads.filter(load => load <= limit).map(load => load.units).max()
}

test "the nearest load is within its limit, and is the lighter on a tie" {
  expect nearest(coarse, "barbell", 90, 1_000)?.kg == 80
  expect nearest(coarse, "barbell", 90.01, 100)?.per_side is some([20, 20])
  expect nearest(coarse, "barbell", 97.5, 99.99)?.kg == 80
  expect nearest(coarse, "barbell", 999, 1_000)?.kg == 160
  expect nearest(coarse, "barbell", 19.99, 100) is none
}

test "the nearest load may be another bar, even an empty one" {
  var home = gym_with([(10, 4)])
  home.bars = [Bar { name: "Short", kind: "barbell", kg: 15 }] + home.bars
  expect nearest(home, "barbell", 18, 100)?.kg == 20
  expect nearest(home, "barbell", 30, 100)?.kg == 35
}

test "no load is nearer, and it has the bar and plates that rounding down to it would" (
  counts: [Few; 5],
  due: Limit,
  room: Limit,
) {
  (rig, on_first) = gym_and_loads(counts)
  two_bars = Gym { ..rig, bars: rig.bars + [Bar { name: "Thick", kind: "barbell", kg: 25 }] }
  loads = (on_first + on_first.map(load => load + 5)).filter(load => load <= due + room)
  found = nearest(two_bars, "barbell", due, due + room) else {
    expect due < 20
    return
  }

  expect loads.min_by(load => ((load - due).units.abs(), load.units))?.units == found.kg.units
  expect heaviest(two_bars, "barbell", found.kg) == found
}

test "a load stops being buildable when one of its plates or its bar goes" {
  load = heaviest(gym_with([(10, 4), (5, 2)]), "barbell", 60) else panic("the bar is there")
  expect load.is_still_in(gym_with([(10, 4)]))
  expect not load.is_still_in(gym_with([(10, 3), (5, 8)]))
  expect not load.is_still_in(Gym { ..gym_with([(10, 4)]), bars: [] })
}

import ./samples { gym_with }

fn side_for(plates: [(PositiveKg, gym.PlateCount)], limit: Kg) -> List<PositiveKg>? {
  heaviest(gym_with(plates), "barbell", limit)?.per_side
}

test "a load is rounded down to what the pairs of plates make" {
  expect side_for([(5, 2), (20, 4), (10, 2)], 119) is some([20, 20, 5])
  expect side_for([(20, 3), (2.5, 1)], 200) is some([20])
  expect side_for([(25, 2), (15, 4)], 80) is some([15, 15])
  expect side_for([(10, 4), (20, 2)], 60) is some([20])
  expect side_for([(10, 4)], 20) is some([])
  expect side_for([(10, 4)], 19.99) is none
}

test "the bar is the one of the right kind that gets closest" {
  var home = gym_with([(10, 4)])
  home.bars = home.bars + [Bar { name: "Short", kind: "Barbell", kg: 15 }]
  expect heaviest(home, "barbell", 39)?.kg == 35
  expect heaviest(home, "barbell", 40)?.bar.name == "Olympic"
  expect heaviest(home, "trap bar", 40) is none
}

type Few = Int where 0 <= it <= 7
type Limit = Kg where it <= 300

// The model lists every load, by trying each number of pairs of each plate.
test "no load that can be built is closer" (counts: [Few; 5], limit: Limit) {
  weights: [PositiveKg; 5] = [15, 1.13, 25, 2.5, 20.41]
  var plates = List<(PositiveKg, gym.PlateCount)>(), loads: List<values.Weight> = [20]
  for i, kg in weights {
    plates.push((kg, counts[i]))
    for load in copy loads {
      for pairs in 1..=counts[i] / 2 { loads.push(load + kg * 2 * pairs) }
    }
  }

  found = heaviest(gym_with(plates), "barbell", limit)
  expect found?.kg.units == loads.filter(load => load <= limit).map(load => load.units).max()
}

test "a load stops being buildable when one of its plates or its bar goes" {
  load = heaviest(gym_with([(10, 4), (5, 2)]), "barbell", 60) else panic("the bar is there")
  expect load.is_still_in(gym_with([(10, 4)]))
  expect not load.is_still_in(gym_with([(10, 3), (5, 8)]))
  expect not load.is_still_in(Gym { ..gym_with([(10, 4)]), bars: [] })
}

// Why the search for a load misses none.
part of loading

// Whether one side can have `weight`, from pairs of the rack's first `kinds` entries.
spec fn can_make(rack: [Plates], kinds: Int, weight: Int) -> Bool {
  decreases (kinds, 0)
  claim if result { weight >= 0 }

  if not (0 < kinds <= rack.size) { return weight == 0 }
  can_make_with(rack, kinds - 1, rack[kinds - 1].count / 2, weight)
}

// The same, with up to `pairs` of the entry after those as well.
spec fn can_make_with(rack: [Plates], kinds: Int, pairs: Int, weight: Int) -> Bool {
  decreases (kinds, max(pairs, 0) + 1)
  claim if result { weight >= 0 }

  if not (0 <= kinds < rack.size) { return false }
  can_make(rack, kinds, weight)
    or (pairs > 0 and can_make_with(rack, kinds, pairs - 1, weight - rack[kinds].kg.units))
}

// The table is right about every weight, as far as the rack's first `done` entries.
spec fn lists_weights(kinds_needed: [Int?], rack: [Plates], done: Int) -> Bool {
  every weight in 0..kinds_needed.size {
    (if kinds_needed[weight] is some(needed) { needed <= done }) and every kinds in 0..=done {
      can_make(rack, kinds, weight) == (kinds_needed[weight] is some(needed) and needed <= kinds)
    }
  }
}

// Nothing that the rack can put on this bar is over `kg` and within `limit`.
spec fn leaves_no_room(kg: Kg, bar: Bar, rack: [Plates], limit: Kg) -> Bool {
  every side in 0..=(limit.units - bar.kg.units) / 2 {
    if can_make(rack, rack.size, side) { bar.kg.units + 2 * side <= kg.units }
  }
}

// If the rack can bring this bar to a load that's over `floor` and within `limit`, there's a `kg`,
// and it's no heavier than that.
spec fn skips_no_load(kg: Kg?, bar: Bar, rack: [Plates], floor: Kg, limit: Kg) -> Bool {
  every side: Int {
    if can_make(rack, rack.size, side) and floor.units < bar.kg.units + 2 * side <= limit.units {
      kg is some(found) and found.units <= bar.kg.units + 2 * side
    }
  }
}

proof fn one_pair_fewer(rack: [Plates], at: Int, pairs: Int, weight: Int) {
  require 0 <= at < rack.size and pairs > 0 and can_make_with(rack, at, pairs, weight)
  claim can_make(rack, at, weight - pairs * rack[at].kg.units)
    or can_make_with(rack, at, pairs - 1, weight)

  if pairs > 1 and not can_make(rack, at, weight) {
    one_pair_fewer(rack, at, pairs - 1, weight - rack[at].kg.units)
  }
}

proof fn only_what_fits(rack: [Plates], at: Int, pairs: Int, fitting: Int, weight: Int) {
  require 0 <= at < rack.size and can_make_with(rack, at, pairs, weight)
  require 0 <= fitting <= pairs and (fitting == pairs or (fitting + 1) * rack[at].kg.units > weight)
  decreases pairs
  claim can_make_with(rack, at, fitting, weight)

  if fitting < pairs {
    one_pair_fewer(rack, at, pairs, weight)
    only_what_fits(rack, at, pairs - 1, fitting, weight)
  }
}

proof fn add_pairs(rack: [Plates], at: Int, pairs: Int, used: Int, weight: Int) {
  require 0 <= at < rack.size and 0 <= used <= pairs and can_make(rack, at, weight)
  claim can_make_with(rack, at, pairs, weight + used * rack[at].kg.units)

  if used > 0 { add_pairs(rack, at, pairs - 1, used - 1, weight) }
}

spec fn lists_each_once(rack: [Plates]) -> Bool {
  every i in 0..rack.size {
    every j in 0..i { rack[i].kg != rack[j].kg }
  }
}

proof fn take_off_all(side: [PositiveKg], kg: PositiveKg) {
  claim side.sum(plate => plate.units)
    == side.filter(plate => plate != kg).sum(plate => plate.units)
      + side.count(plate => plate == kg) * kg.units
  claim every other: PositiveKg {
    other == kg
      or side.filter(plate => plate != kg).count(plate => plate == other)
        == side.count(plate => plate == other)
  }
}

// Any plates that the rack has pairs for, in any order, add up to a weight that `can_make` knows.
proof fn pairs_make(rack: [Plates], kinds: Int, side: [PositiveKg]) {
  require 0 <= kinds <= rack.size and lists_each_once(rack) and has_pairs_for(rack[..kinds], side)
  decreases kinds
  claim can_make(rack, kinds, side.sum(kg => kg.units))

  if kinds == 0 { return }

  last = rack[kinds - 1]
  others = side.filter(plate => plate != last.kg)
  used = side.count(plate => plate == last.kg)
  take_off_all(side, last.kg)

  // No other entry has this weight, so those plates all come from the last.
  prove stock_of(rack[..kinds], last.kg) == last.count
  pairs_make(rack, kinds - 1, others)
  add_pairs(rack, kinds - 1, last.count / 2, used, others.sum(kg => kg.units))
}

proof fn sorted_rack_makes(listed: gym.Rack, rack: [Plates], side: [PositiveKg]) {
  require is_permutation(rack, listed) and has_pairs_for(listed, side)
  claim can_make(rack, rack.size, side.sum(kg => kg.units))

  pairs_make(rack, rack.size, side)
}

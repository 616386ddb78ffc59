// Finds the loads that a gym's bars and plates can make.
part proofs/loading

import ./gym { Bar, Gym, Plates }
import ./values { Kg, PositiveKg, key_of }

// A bar with the same plates on each side, listed from the collar outward.
pub data Loading { bar: Bar, per_side: List<PositiveKg>, kg: Kg }

// The bar is in this gym, the gym has two of each plate for every time that it's on one side, and
// the weights add up.
pub spec fn is_buildable(loading: Loading, gym: Gym) -> Bool {
  gym.bars.has(loading.bar)
    and loading.kg.units == loading.bar.kg.units + 2 * loading.per_side.sum(kg => kg.units)
    and has_pairs_for(gym.plates, loading.per_side)
}

pub spec fn has_pairs_for(rack: [Plates], side: [PositiveKg]) -> Bool {
  every kg in side { 2 * side.count(plate => plate == kg) <= stock_of(rack, kg) }
}

spec fn stock_of(rack: [Plates], kg: PositiveKg) -> Int {
  rack.sum(plates => if plates.kg == kg { plates.count } else { 0 })
}

// No load on that kind of bar can be built that's over `kg` and within `limit`, which is in
// hundredths of a kilogram.
pub spec fn is_closest(kg: Kg, gym: Gym, kind: Str, limit: Int) -> Bool {
  every other: Loading {
    if is_buildable(other, gym) and is_of_kind(other.bar, kind) and other.kg.units <= limit {
      other.kg <= kg
    }
  }
}

// Of the loads on that kind of bar that can be built within `limit`, none is nearer to `due` than
// `kg` is, or as near and lighter. Both are in hundredths of a kilogram.
pub spec fn is_nearest(kg: Kg, gym: Gym, kind: Str, due: Int, limit: Int) -> Bool {
  every other: Loading {
    if is_buildable(other, gym) and is_of_kind(other.bar, kind) and other.kg.units <= limit {
      (kg.units - due).abs() < (other.kg.units - due).abs()
        or ((kg.units - due).abs() == (other.kg.units - due).abs() and kg <= other.kg)
    }
  }
}

// A keeper may have changed the gym since this load was worked out.
pub fn Loading.is_still_in(self, gym: Gym) -> Bool {
  claim result == is_buildable(self, gym)

  gym.bars.has(@bar)
    and @kg.units == @bar.kg.units + 2 * @per_side.sum(kg => kg.units)
    and @per_side.all(kg => {
      stock = gym.plates.sum(plates => if plates.kg == kg { Int(plates.count) } else { 0 })
      2 * @per_side.count(plate => plate == kg) <= stock
    })
}

pub fn is_of_kind(bar: Bar, kind: Str) -> Bool { key_of(bar.kind) == key_of(kind) }

// Returns the lightest bar of that kind, empty. Of two that weigh the same, it takes the one that's
// listed first.
pub fn lightest(gym: Gym, kind: Str) -> Loading? {
  claim if result is some(loading) {
    is_buildable(loading, gym)
      and is_of_kind(loading.bar, kind)
      and loading.kg == loading.bar.kg
      and every bar in gym.bars { not is_of_kind(bar, kind) or bar.kg >= loading.kg }
  }

  claim (result is none) == every bar in gym.bars { not is_of_kind(bar, kind) }

  bar = try gym.bars.filter(each => is_of_kind(each, kind)).min_by(each => each.kg)
  Loading { bar, per_side: [], kg: bar.kg }
}

// Returns the heaviest load that's at most `limit`, or none if every bar of that kind is heavier.
// If two bars make the same load, it takes the one that's listed first.
pub fn heaviest(gym: Gym, kind: Str, limit: Kg) -> Loading? {
  claim if result is some(loading) {
    is_buildable(loading, gym) and is_of_kind(loading.bar, kind) and loading.kg <= limit
  }

  claim if result is some(loading) { is_closest(loading.kg, gym, kind, limit.units) }
  claim (result is none) == every bar in gym.bars { not is_of_kind(bar, kind) or bar.kg > limit }

  rack = gym.plates.sorted_by(plates => plates.kg.units)
  kinds_needed = kinds_needed_for_each_weight(rack, limit.units / 2)
  var best: Loading? = none
  for at, bar in gym.bars {
    invariant every i in 0..at {
      if is_of_kind(gym.bars[i], kind) and gym.bars[i].kg <= limit {
        best is some(found) and leaves_no_room(found.kg, gym.bars[i], rack, limit)
      }
    }

    if not is_of_kind(bar, kind) or bar.kg > limit { continue }
    loading = load_bar(bar, rack, kinds_needed, limit)
    if best is some(earlier) and earlier.kg >= loading.kg { continue }
    best = loading
  }

  prove every other: Loading {
    if is_buildable(other, gym) {
      can_make(rack, rack.size, other.per_side.sum(kg => kg.units))
    }
  } by {
    sorted_rack_makes(gym.plates, rack, other.per_side)
  }

  best
}

// Returns the load that's nearest to `due` and at most `limit`, or the lighter of two that are as
// near. It's none if every bar of that kind is heavier than `due`.
pub fn nearest(gym: Gym, kind: Str, due: Kg, limit: Kg) -> Loading? {
  require due <= limit
  claim if result is some(loading) {
    is_buildable(loading, gym) and is_of_kind(loading.bar, kind) and loading.kg <= limit
  }

  claim if result is some(loading) { is_nearest(loading.kg, gym, kind, due.units, limit.units) }
  claim (result is none) == every bar in gym.bars { not is_of_kind(bar, kind) or bar.kg > due }

  below = try heaviest(gym, kind, due)
  if below.kg == due or limit == due { return below }
  above = lightest_over(gym, kind, due, limit) else return below
  if above.kg - due < due - below.kg { above } else { below }
}

// Returns the lightest load that's over `floor` and at most `limit`, with the bar and plates that
// `heaviest` would choose for it.
fn lightest_over(gym: Gym, kind: Str, floor: Kg, limit: Kg) -> Loading? {
  claim if result is some(loading) {
    is_buildable(loading, gym) and is_of_kind(loading.bar, kind) and floor < loading.kg <= limit
  }

  claim every other: Loading {
    if is_buildable(other, gym) and is_of_kind(other.bar, kind) and floor < other.kg <= limit {
      result is some(loading) and loading.kg <= other.kg
    }
  }

  rack = gym.plates.sorted_by(plates => plates.kg.units)
  kinds_needed = kinds_needed_for_each_weight(rack, limit.units / 2)
  var best: Loading? = none
  for at, bar in gym.bars {
    invariant every i in 0..at {
      if is_of_kind(gym.bars[i], kind) { skips_no_load(best?.kg, gym.bars[i], rack, floor, limit) }
    }

    if not is_of_kind(bar, kind) { continue }
    loading = load_bar_over(bar, rack, kinds_needed, floor, limit) else continue
    if best is some(earlier) and earlier.kg <= loading.kg { continue }
    best = loading
  }

  prove every other: Loading {
    if is_buildable(other, gym) {
      can_make(rack, rack.size, other.per_side.sum(kg => kg.units))
    }
  } by {
    sorted_rack_makes(gym.plates, rack, other.per_side)
  }

  best
}

// The lightest load on this bar that's over `floor` and at most `limit`.
fn load_bar_over(bar: Bar, rack: [Plates], kinds_needed: [Int?], floor: Kg, limit: Kg) -> Loading? {
  proved require lists_weights(kinds_needed, rack, rack.size)
  claim skips_no_load(result?.kg, bar, rack, floor, limit)
  claim if result is some(loading) {
    loading.bar == bar
      and floor < loading.kg <= limit
      and has_pairs_for(rack, loading.per_side)
      and loading.kg.units == bar.kg.units + 2 * loading.per_side.sum(kg => kg.units)
  }

  if bar.kg > limit { return none }
  least = if bar.kg > floor { 0 } else { (floor - bar.kg).units / 2 + 1 }
  for side in least..(limit - bar.kg).units / 2 + 1 {
    if kinds_needed[side] is not none {
      return load_bar(bar, rack, kinds_needed, bar.kg + values.Weight.units(2 * side))
    }
  }

  none
}

// Taking the heaviest plates that fit can miss a load: with 25s and 15s, 30 a side is two 15s. So
// this works out every weight that one side can have, in hundredths of a kilogram. For each, it
// gives how many of the rack's first entries it takes to make it, or none if it can't be made.
fn kinds_needed_for_each_weight(rack: [Plates], most: Size) -> List<Int?> {
  claim result.size == most + 1 and lists_weights(result, rack, rack.size)

  var kinds_needed = List<Int?>.filled(most + 1, none)
  kinds_needed[0] = 0
  for index, plates in rack {
    invariant kinds_needed.size == most + 1 and lists_weights(kinds_needed, rack, index)

    spec earlier = kinds_needed
    var pairs_used = List.filled(most + 1, 0)
    for weight in plates.kg.units..=most {
      invariant every w in 0..=most {
        if w >= weight or earlier[w] is not none {
          kinds_needed[w] == earlier[w] and pairs_used[w] == 0
        } else {
          kinds_needed[w] is none or kinds_needed[w] == index + 1
        }
      }

      // For each weight that's done, `pairs_used` is the fewest pairs of this plate that it takes.
      invariant every w in 0..min(weight, most + 1) {
        every pairs in 0..=plates.count / 2 {
          can_make_with(rack, index, pairs, w)
            == (kinds_needed[w] is not none and pairs_used[w] <= pairs)
        }
      }

      invariant every w in 0..=most { 0 <= pairs_used[w] <= plates.count / 2 }

      rest = weight - plates.kg.units
      if kinds_needed[weight] is none
          and kinds_needed[rest] is not none
          and pairs_used[rest] < plates.count / 2 {
        kinds_needed[weight] = index + 1
        pairs_used[weight] = pairs_used[rest] + 1
      }
    }
  }

  kinds_needed
}

// `rack` goes from light to heavy. This takes as many of each heavy plate as it can, so long as the
// lighter ones can make up the rest.
fn load_bar(bar: Bar, rack: [Plates], kinds_needed: [Int?], limit: Kg) -> Loading {
  require bar.kg <= limit
  proved require lists_weights(kinds_needed, rack, rack.size)
  claim leaves_no_room(result.kg, bar, rack, limit)
  claim result.bar == bar and result.kg <= limit and has_pairs_for(rack, result.per_side)
  claim result.kg.units == bar.kg.units + 2 * result.per_side.sum(kg => kg.units)

  room = (limit - bar.kg).units / 2
  side = kinds_needed[..=room].find_last_where(kinds => kinds is not none)
    else panic("an empty side can be made")
  var per_side = List<PositiveKg>(), left = side
  for index, plates in reverse rack {
    // What's still to go on can be made from the lighter plates, so in the end nothing is left.
    invariant 0 <= left <= side and per_side.sum(kg => kg.units) == side - left
    invariant can_make(rack, index, left)
    invariant every kg: PositiveKg {
      2 * per_side.count(plate => plate == kg) <= stock_of(rack[index..], kg)
    }

    var pairs = min(plates.count / 2, left / plates.kg.units)
    proof only_what_fits(rack, index, plates.count / 2, pairs, left)
    while pairs > 0
        and not (kinds_needed[left - pairs * plates.kg.units] is some(kinds) and kinds <= index) {
      invariant pairs >= 0 and can_make_with(rack, index, pairs, left)

      proof one_pair_fewer(rack, index, pairs, left)
      pairs -= 1
    }

    per_side.grow_by(pairs, plates.kg)
    left -= pairs * plates.kg.units
  }

  Loading { bar, per_side, kg: bar.kg + values.Weight.units(2 * (side - left)) }
}

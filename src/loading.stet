// Finds the loads that a gym's bars and plates can make.
import ./gym { Bar, Gym, Plates }
import ./values { Kg, PositiveKg, key_of }

// A bar with the same plates on each side, listed from the collar outward.
pub data Loading { bar: Bar, per_side: List<PositiveKg>, kg: Kg }

// The bar is in this gym, the gym has two of each plate for every time that it's on one side, and
// the weights add up.
pub spec fn is_buildable(loading: Loading, gym: Gym) -> Bool {
  gym.bars.has(loading.bar)
    and loading.kg.units == loading.bar.kg.units + 2 * loading.per_side.sum(kg => kg.units)
    and has_pairs_for(gym.plates, loading.per_side)
}

spec fn has_pairs_for(rack: [Plates], side: [PositiveKg]) -> Bool {
  every kg in side { 2 * side.count(plate => plate == kg) <= stock_of(rack, kg) }
}

spec fn stock_of(rack: [Plates], kg: PositiveKg) -> Int {
  rack.sum(plates => if plates.kg == kg { plates.count } else { 0 })
}

// A keeper may have changed the gym since this load was worked out.
pub fn Loading.is_still_in(self, gym: Gym) -> Bool {
  claim result == is_buildable(self, gym)

  gym.bars.has(@bar)
    and @kg.units == @bar.kg.units + 2 * @per_side.sum(kg => kg.units)
    and @per_side.all(kg => {
      stock = gym.plates.sum(plates => if plates.kg == kg { Int(plates.count) } else { 0 })
      2 * @per_side.count(plate => plate == kg) <= stock
    })
}

pub fn is_of_kind(bar: Bar, kind: Str) -> Bool { key_of(bar.kind) == key_of(kind) }

// Returns the heaviest load that's at most `limit`, or none if every bar of that kind is heavier.
// If two bars make the same load, it takes the one that's listed first.
pub fn heaviest(gym: Gym, kind: Str, limit: Kg) -> Loading? {
  claim if result is some(loading) {
    is_buildable(loading, gym) and is_of_kind(loading.bar, kind) and loading.kg <= limit
  }

  claim (result is none) == every bar in gym.bars { not is_of_kind(bar, kind) or bar.kg > limit }

  rack = gym.plates.sorted_by(plates => plates.kg.units)
  kinds_needed = kinds_needed_for_each_weight(rack, limit.units / 2)
  var best: Loading? = none
  for bar in gym.bars {
    if not is_of_kind(bar, kind) or bar.kg > limit { continue }
    loading = load_bar(bar, rack, kinds_needed, limit)
    if best is some(earlier) and earlier.kg >= loading.kg { continue }
    best = loading
  }

  best
}

// Taking the heaviest plates that fit can miss a load: with 25s and 15s, 30 a side is two 15s. So
// this works out every weight that one side can have, in hundredths of a kilogram. For each, it
// gives how many of the rack's first entries it takes to make it, or none if it can't be made.
fn kinds_needed_for_each_weight(rack: [Plates], most: Size) -> List<Int?> {
  var kinds_needed = List<Int?>.filled(most + 1, none)
  kinds_needed[0] = 0
  for index, plates in rack {
    var pairs_used = List.filled(most + 1, 0)
    for weight in plates.kg.units..=most {
      rest = weight - plates.kg.units
      if kinds_needed[weight] is none
          and kinds_needed[rest] is not none
          and pairs_used[rest] < plates.count / 2 {
        kinds_needed[weight] = index + 1
        pairs_used[weight] = pairs_used[rest] + 1
      }
    }
  }

  kinds_needed
}

// `rack` goes from light to heavy. This takes as many of each heavy plate as it can, so long as the
// lighter ones can make up the rest.
fn load_bar(bar: Bar, rack: [Plates], kinds_needed: [Int?], limit: Kg) -> Loading {
  require bar.kg <= limit
  claim result.bar == bar and result.kg <= limit and has_pairs_for(rack, result.per_side)
  claim result.kg.units == bar.kg.units + 2 * result.per_side.sum(kg => kg.units)

  room = (limit - bar.kg).units / 2
  side = kinds_needed[..=room].find_last_where(kinds => kinds is not none)
    else panic("an empty side can be made")
  var per_side = List<PositiveKg>(), left = side
  for index, plates in reverse rack {
    invariant 0 <= left <= side and per_side.sum(kg => kg.units) == side - left
    invariant every kg: PositiveKg {
      2 * per_side.count(plate => plate == kg) <= stock_of(rack[index..], kg)
    }

    var pairs = min(plates.count / 2, left / plates.kg.units)
    while pairs > 0
        and not (kinds_needed[left - pairs * plates.kg.units] is some(kinds) and kinds <= index) {
      pairs -= 1
    }

    per_side.grow_by(pairs, plates.kg)
    left -= pairs * plates.kg.units
  }

  Loading { bar, per_side, kg: bar.kg + values.Weight.units(2 * (side - left)) }
}

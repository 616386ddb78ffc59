// Says how to get from one set's plates to the next one's.
import json { Json }
import ./loading { Loading }
import ./values { Name, PositiveKg }

// The plates are for each side, in the order that they're handled. If the bar changes, `take_off`
// strips the previous one, since the new one may need its plates.
pub data PlateChanges is Json {
  previous_bar: Name? = none,
  take_off: List<PositiveKg> = [],
  put_on: List<PositiveKg> = [],
}

// Each plate that comes off is the outermost at the time, and a bar that's given up is left empty.
// Then the plates that go on make `after`.
pub spec fn PlateChanges.lead_to(self, before: Loading?, after: Loading) -> Bool {
  earlier =
    before else return @previous_bar is none and @take_off.size == 0 and @put_on == after.per_side
  kept = earlier.per_side.size - @take_off.size
  kept >= 0
    and @take_off == earlier.per_side[kept..].reversed()
    and earlier.per_side[..kept] + @put_on == after.per_side
    and if earlier.bar == after.bar {
      @previous_bar is none
    } else {
      @previous_bar == earlier.bar.name and kept == 0
    }
}

pub fn between(before: Loading?, after: Loading) -> PlateChanges {
  claim result.lead_to(before, after)

  earlier = before else return PlateChanges { put_on: after.per_side }
  if earlier.bar != after.bar {
    return PlateChanges {
      previous_bar: earlier.bar.name,
      take_off: earlier.per_side.reversed(),
      put_on: after.per_side,
    }
  }

  // A plate can stay only if all the plates inside it do.
  var kept = 0
  while kept < earlier.per_side.size and after.per_side.get(kept) == earlier.per_side[kept] {
    kept += 1
  }

  PlateChanges { take_off: earlier.per_side[kept..].reversed(), put_on: after.per_side[kept..] }
}

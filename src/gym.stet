// The equipment in one gym, as its keeper lists it.
import json { Json }
import ./values { Name, PositiveKg }

// An exercise asks for a `kind` of bar, such as "barbell" or "trap bar".
pub data Bar is Json { name: Name, kind: Name, kg: PositiveKg }

pub type PlateCount = Int where 0 <= it <= 100

// `count` is of single plates, so an odd one has no partner and can't be used.
pub data Plates is Json { kg: PositiveKg, count: PlateCount }

pub type Bars = List<Bar>
  where it.size <= 20 and values.are_distinct(it.map(bar => Text(bar.name))),
    "must be at most 20 bars, each with its own name"

pub type Rack = List<Plates>
  where it.size <= 30 and Set.of(it.map(plates => plates.kg.units)).size == it.size,
    "must be at most 30 weights, each listed once"

pub data Gym is Json { name: Name, bars: Bars, plates: Rack }

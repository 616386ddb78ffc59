// The sets that a lifter has done, and what they add up to.
import json { Json }
import server/store
import ./program { Effort }
import ./progression { RepsDone }
import ./values { Kg, Name, Weight }

pub data LoggedSet {
  exercise: Name,
  gym: Text,
  kg: Kg,
  reps: RepsDone,
  effort: Effort,
  failed: Bool,
  at: Moment,
  is_for_record: Bool = false,  // It's listed and totalled, but no load follows from it.
} where not (failed and is_for_record)

pub LoggedSet is Json { skip is_for_record }
pub LoggedSet is store.Row

// `best` is the heaviest set that wasn't failed. A tie goes to more repetitions, and then to the
// earlier set.
pub data Totals {
  sets: Size = 0,
  volume_kg: Weight = 0,
  best: LoggedSet? = none,
  last: LoggedSet? = none,
}

pub Totals is Json { writes_null = true }

// Sets have to be added in the order that they were done.
pub fn Totals.add(edit self, set: LoggedSet) {
  @sets += 1
  @volume_kg += set.kg * set.reps
  @last = set
  if set.failed { return }
  if @best is some(best) and (best.kg, best.reps) >= (set.kg, set.reps) { return }
  @best = set
}

pub data ExerciseProgress { overall: Totals = Totals {}, by_gym: Map<Text, Totals> = Map() }

pub fn ExerciseProgress.add(edit self, set: LoggedSet) {
  @overall.add(set)
  @by_gym.get_or_insert(set.gym, Totals {}).add(set)
}

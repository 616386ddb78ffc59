// Chooses a set's target, which is how many repetitions to try for.
import ./program { Exercise, LongBreak, Reps }
import ./progression { RepsDone }
import ./values { Kg, PositiveKg, Weight }

// A prescribed set without a bar. `done` leaves out any repetitions beyond its target.
pub data BodyWeightSet { done: RepsDone, is_easy: Bool, at: Moment }

// Two sets are as hard as each other if they have the same load × (30 + repetitions).
const base_reps = 30

// The target for a bar with `kg` on it when `due` is due. Both are in hundredths of a kilogram.
pub spec fn target_with_bar(exercise: Exercise, due: Int, kg: Int) -> Int {
  opaque

  claim if exercise.max_reps is none or 0 <= due <= kg { result == exercise.reps }

  within_range(exercise, if kg > 0 { due * (30 + exercise.reps) / kg - 30 } else { 0 })
}

pub spec fn target_without_bar(
  exercise: Exercise,
  last: BodyWeightSet?,
  rule: LongBreak,
  now: Moment,
) -> Int {
  within_range(exercise, match last {
    none => exercise.reps
    some(set) if now - set.at >= 24h * rule.days => (100 - rule.lower_by_percent) * set.done / 100
    some(set) => set.done + if set.is_easy { 1 } else { 0 }
  })
}

spec fn within_range(exercise: Exercise, target: Int) -> Int {
  most = exercise.max_reps else return exercise.reps
  max(exercise.reps, min(target, most))
}

// `worth` is the least load that's as hard for the coach's `reps` as `done` repetitions of `kg`.
pub spec fn is_worth(worth: Int, exercise: Exercise, kg: Kg, done: Int) -> Bool {
  (worth - 1) * (30 + exercise.reps) < kg.units * (30 + done) <= worth * (30 + exercise.reps)
}

// Makes up for a bar that has `kg` on it when `due_kg` is due.
pub fn choose_with_bar(exercise: Exercise, due_kg: Kg, kg: PositiveKg) -> Reps {
  claim result == target_with_bar(exercise, due_kg.units, kg.units)

  clamped(exercise, due_kg.units * (base_reps + exercise.reps) / kg.units - base_reps)
}

// The load that would be as hard for the coach's `reps` as `done` repetitions of `kg` are.
pub fn worth(exercise: Exercise, kg: Kg, done: RepsDone) -> Kg {
  claim is_worth(result.units, exercise, kg, done)

  Weight.units((kg.units * (base_reps + done)).ceil_div(base_reps + exercise.reps))
}

pub fn choose_without_bar(
  exercise: Exercise,
  last: BodyWeightSet?,
  rule: LongBreak,
  now: Moment,
) -> Reps {
  claim result == target_without_bar(exercise, last, rule, now)

  set = last else return exercise.reps
  if now - set.at >= 24h * rule.days {
    clamped(exercise, set.done * (100 - rule.lower_by_percent) / 100)
  } else {
    clamped(exercise, if set.is_easy { set.done + 1 } else { set.done })
  }
}

fn clamped(exercise: Exercise, target: Int) -> Reps {
  target.clamp(exercise.reps, exercise.max_reps else exercise.reps)
}

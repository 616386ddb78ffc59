// Chooses how many repetitions to try for. A target is given as its extra repetitions, which are
// those above the coach's `reps`.
import ./program { Exercise, LongBreak }
import ./progression { RepsDone }
import ./values { Kg, PositiveKg, Weight }

pub type ExtraReps = Int where 0 <= it <= 999

// Two sets are as hard as each other if they have the same load × (30 + repetitions).
const base_reps = 30

// Makes up for a bar that has `kg` on it when `due_kg` is due.
pub fn extra_with_bar(exercise: Exercise, due_kg: Kg, kg: PositiveKg) -> ExtraReps {
  extra_for(exercise, due_kg.units * (base_reps + exercise.reps) / kg.units - base_reps)
}

// The load that would be as hard for the coach's `reps` as `done` repetitions of `kg` are.
pub fn worth(exercise: Exercise, kg: Kg, done: RepsDone) -> Kg {
  Weight.units((kg.units * (base_reps + done)).ceil_div(base_reps + exercise.reps))
}

// A prescribed set without a bar. `done` leaves out any repetitions beyond its target.
pub data BodyWeightSet { done: RepsDone, is_easy: Bool, at: Moment }

pub fn extra_without_bar(
  exercise: Exercise,
  last: BodyWeightSet?,
  rule: LongBreak,
  now: Moment,
) -> ExtraReps {
  set = last else return 0
  if now - set.at >= 24h * rule.days {
    extra_for(exercise, set.done * (100 - rule.lower_by_percent) / 100)
  } else {
    extra_for(exercise, if set.is_easy { set.done + 1 } else { set.done })
  }
}

fn extra_for(exercise: Exercise, target: Int) -> ExtraReps {
  target.clamp(exercise.reps, exercise.max_reps else exercise.reps) - exercise.reps
}

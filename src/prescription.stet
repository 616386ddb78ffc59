// A set that the lifter has been told to do.
import ./loading { Loading }
import ./program { Effort, Exercise }
import ./progression { Outcome, Reason, RepsDone }
import ./values { Kg }

pub type ExtraReps = Int where 0 <= it <= 999

// A set that uses body weight has no `loading`.
pub data Prescription {
  slot: Size,
  exercise: Exercise,
  loading: Loading?,
  due_kg: Kg = 0,             // The load before it's rounded to the plates.
  extra_reps: ExtraReps = 0,  // This is how its target is stored. Read it by `target_reps`.
  goal_kg: Kg,
  reason: Reason,
}

pub fn Prescription.kg(self) -> Kg { @loading?.kg else 0 }

pub fn Prescription.target_reps(self) -> Int {
  // Other claims rely on this one, since they call this function too.
  claim result == @exercise.reps + @extra_reps

  @exercise.reps + @extra_reps
}

pub fn Prescription.is_light(self) -> Bool { @kg() > 0 and @target_reps() > @exercise.reps }

pub fn Prescription.outcome(self, reps: RepsDone, effort: Effort) -> Outcome {
  progression.outcome_of(@exercise, @target_reps(), reps, effort)
}

// Repetitions beyond the target earn nothing.
pub fn Prescription.reps_that_count(self, reps: RepsDone) -> RepsDone { min(reps, @target_reps()) }

// Whether the lifter would do the same for both. What's due, and why, may differ.
pub fn Prescription.is_same_set(self, other: Prescription) -> Bool {
  @slot == other.slot
    and @exercise == other.exercise
    and @loading == other.loading
    and @target_reps() == other.target_reps()
}

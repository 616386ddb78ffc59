// A training program, as its coach writes it.
import json { Json }
import ./values { Kg, Name, PositiveKg, are_distinct, key_of }

pub type Reps = Int where 1 <= it <= 1_000
pub type Effort = Int where 1 <= it <= 10  // At 10, the lifter had nothing left.
pub type SetCount = Int where 1 <= it <= 20
pub type Seconds = Int where 1 <= it <= 3_600
pub type RestSeconds = Int where 0 <= it <= 3_600
pub type Percent = Int where 1 <= it <= 99
pub type Days = Int where 1 <= it <= 3_650

pub type Substitutes = List<Name> where it.size <= 5

pub data Exercise {
  name: Name,
  bar: Name? = none,  // A kind of bar. Without one, the exercise uses body weight alone.
  start_kg: Kg = 0,
  reps: Reps,
  max_reps: Reps? = none,  // With this, more repetitions may be asked for in place of more weight.
  effort: Effort = 8,      // A set that's easier than this earns a step.
  step_kg: Kg = 2.5,
  max_jump_kg: Kg = 10,
  round_to_nearest: Bool = false,  // With this, a load may be rounded up to the plates.
  back_off_percent: Percent = 10,  // How much comes off after a failed set.
  set_seconds: Seconds = 60,
  rest_seconds: RestSeconds = 120,
  safe_in_rough_weather: Bool = false,
  substitutes: Substitutes = [],  // Other exercises of the program, best first.
}
  where (bar is none) == (start_kg == 0), "must have both a bar and a start_kg, or neither",
    max_reps is none or (max_reps is some(most) and most > reps),
    "must have a max_reps that's above its reps"

pub Exercise is Json

// When time is short, a block isn't started unless `min_sets` of it fit.
pub data Block { exercise: Name, sets: SetCount, min_sets: SetCount = 1 }
  where min_sets <= sets, "can't have more min_sets than sets"

pub type Blocks = List<Block> where 1 <= it.size <= 20

// Its blocks are done in order, and the first matter most.
pub data Workout { name: Name, blocks: Blocks }

pub data LongBreak {
  days: Days,
  lower_by_percent: Percent,
  stop_at_empty_bar: Bool = false,  // If every bar is too heavy for that, the lightest will do.
}

pub type Exercises = List<Exercise>
  where it.size <= 100 and are_distinct(it.map(each => Text(each.name))),
    "must be at most 100 exercises, each with its own name"

pub type Workouts = List<Workout>
  where 1 <= it.size <= 50 and are_distinct(it.map(each => Text(each.name))),
    "must be 1 to 50 workouts, each with its own name"

pub data Program { name: Name, long_break: LongBreak, exercises: Exercises, workouts: Workouts }
  where defines_all(exercises, workouts),
    "has a block or a substitute that isn't one of its exercises"

pub Program is Json

fn defines_all(exercises: [Exercise], workouts: [Workout]) -> Bool {
  defined = Set.of(exercises.map(exercise => key_of(exercise.name)))
  exercises.all(exercise => exercise.substitutes.all(name => defined.has(key_of(name))))
    and workouts.all(workout => workout.blocks.all(block => defined.has(key_of(block.exercise))))
}

// `exercise` is what the coach wrote under this name.
pub spec fn Program.defines(self, name: Str, exercise: Exercise) -> Bool {
  @exercises.has(exercise) and key_of(exercise.name) == key_of(name)
}

// `name` has to come from one of this program's blocks or substitutes.
pub fn Program.exercise(self, name: Str) -> Exercise {
  claim @defines(name, result)

  key = key_of(name)
  @exercises.first_where(exercise => key_of(exercise.name) == key)
    else panic("a program defines each exercise that it names")
}

pub fn Program.workout(self, name: Str) -> Workout? {
  claim match result {
    some(found) => @workouts.has(found) and key_of(found.name) == key_of(name)
    none => every workout in @workouts { key_of(workout.name) != key_of(name) }
  }

  @workouts.first_where(workout => key_of(workout.name) == key_of(name))
}

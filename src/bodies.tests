// Programs as a coach's app sends them. These records have none of the server's defaults or limits,
// so a field that's none is left out of the request, and a test can send one that's refused.
import json { Json }
import ./values { Weight }

pub data Exercise {
  name: Text,
  bar: Text? = none,
  start_kg: Weight? = none,
  reps: Int,
  max_reps: Int? = none,
  effort: Int? = none,
  step_kg: Weight? = none,
  max_jump_kg: Weight? = none,
  round_to_nearest: Bool? = none,
  back_off_percent: Int? = none,
  set_seconds: Int? = none,
  rest_seconds: Int? = none,
  safe_in_rough_weather: Bool? = none,
  substitutes: List<Text>? = none,
}

pub data LongBreak { days: Int, lower_by_percent: Int, stop_at_empty_bar: Bool? = none }
pub data Block { exercise: Text, sets: Int, min_sets: Int? = none }
pub data Workout { name: Text, blocks: List<Block> }

pub data Program is Json {
  name: Text,
  long_break: LongBreak = LongBreak { days: 14, lower_by_percent: 20 },
  exercises: List<Exercise>,
  workouts: List<Workout>,
}

pub fn Program.stopping_at_empty_bar(self, stops: Bool = true) -> Program {
  Program { ..self, long_break: LongBreak { ..@long_break, stop_at_empty_bar: stops } }
}

// A program whose one workout, "A", is a block of this exercise.
pub fn sets_of(exercise: Exercise, sets: Int = 20, substitute: Exercise? = none) -> Program {
  exercises: List<Exercise> = match substitute {
    none => [exercise]
    some(other) => [Exercise { ..exercise, substitutes: [other.name] }, other]
  }

  Program {
    name: "One block",
    exercises,
    workouts: [Workout { name: "A", blocks: [Block { exercise: exercise.name, sets }] }],
  }
}

pub const squat = Exercise { name: "Squat", bar: "barbell", start_kg: 60, reps: 5 }
pub const unloaded_squat = Exercise { name: "Squat", reps: 5 }
pub const split_squat = Exercise { name: "Split squat", reps: 5, safe_in_rough_weather: true }

// Twenty sets of Squat.
pub fn squats_from(
  start_kg: Weight,
  max_reps: Int? = none,
  round_to_nearest: Bool? = none,
) -> Program {
  sets_of(Exercise { ..squat, start_kg, max_reps, round_to_nearest })
}

// Five sets of Squat, which has a substitute without a bar.
pub const squats = sets_of(squat, 5, split_squat)

// Two blocks, the first of which has to be swapped in rough weather.
pub const hitch = Program {
  name: "Hitch",
  exercises: [
    Exercise { ..squat, step_kg: 5, substitutes: ["Wall sit"] },
    Exercise {
      name: "Floor press",
      bar: "barbell",
      start_kg: 40,
      reps: 8,
      safe_in_rough_weather: true,
    },
    Exercise { name: "Wall sit", reps: 1, rest_seconds: 60, safe_in_rough_weather: true },
  ],
  workouts: [
    Workout {
      name: "A",
      blocks: [
        Block { exercise: "Squat", sets: 3, min_sets: 2 },
        Block { exercise: "Floor press", sets: 2 },
      ],
    },
  ],
}

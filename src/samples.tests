// Values that the tests of the training rules have in common.
import ./gym { Bar, Gym, PlateCount, Plates }
import ./program { Block, Exercise, LongBreak, Program, Workout }
import ./values { PositiveKg }

// A gym with one 20 kg barbell.
pub fn gym_with(plates: [(PositiveKg, PlateCount)]) -> Gym {
  Gym {
    name: "Rig",
    bars: [Bar { name: "Olympic", kind: "barbell", kg: 20 }],
    plates: plates.map(((kg, count)) => Plates { kg, count }),
  }
}

pub fn squat() -> Exercise {
  Exercise { name: "Squat", bar: "barbell", start_kg: 60, reps: 5 }
}

pub const two_weeks = LongBreak { days: 14, lower_by_percent: 20 }

// A program whose one workout, "A", is three sets of each exercise.
pub fn program_of(exercises: [Exercise]) -> Program {
  blocks = exercises.map(exercise => Block { exercise: exercise.name, sets: 3, min_sets: 2 })
  Program {
    name: "Hitch",
    long_break: two_weeks,
    exercises,
    workouts: [Workout { name: "A", blocks }],
  }
}

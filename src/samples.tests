// Values that the tests have in common.
import ./gym { Bar, Gym, PlateCount, Plates }
import ./program { Block, Exercise, LongBreak, Program, Workout }
import ./values { PositiveKg }

pub const olympic = Bar { name: "Olympic", kind: "barbell", kg: 20 }

// A gym with just that bar.
pub fn gym_with(plates: [(PositiveKg, PlateCount)]) -> Gym {
  Gym { name: "Gym", bars: [olympic], plates: plates.map(((kg, count)) => Plates { kg, count }) }
}

// Its loads go up by 2.5 kg.
pub const home = Gym { ..gym_with([(20, 8), (10, 2), (5, 2), (2.5, 2), (1.25, 2)]), name: "Home" }

// Its loads go up by 10 kg, since one of its 2.5 kg plates went overboard.
pub const rig = Gym { ..gym_with([(20, 4), (10, 2), (5, 2), (2.5, 1)]), name: "Rig" }

// The rig, once it has only `count` of its 20 kg plates.
pub fn rig_with_twenties(count: PlateCount) -> Gym {
  Gym {
    ..rig,
    plates: rig.plates.map(plates => if plates.kg == 20 {
      Plates { kg: 20, count }
    } else {
      plates
    }),
  }
}

// Its loads go up by 20 kg.
pub const coarse = gym_with([(20, 6), (10, 2)])

// Its loads go up by 40 kg.
pub const only_twenties = gym_with([(20, 6)])

// It stops at 60 kg.
pub const small = gym_with([(10, 2), (5, 4)])

// It stops at 80 kg.
pub const middle = gym_with([(20, 2), (10, 2)])

pub fn squat() -> Exercise {
  Exercise { name: "Squat", bar: "barbell", start_kg: 60, reps: 5 }
}

pub const two_weeks = LongBreak { days: 14, lower_by_percent: 20 }

// A program whose one workout, "A", is three sets of each exercise.
pub fn program_of(exercises: [Exercise]) -> Program {
  blocks = exercises.map(exercise => Block { exercise: exercise.name, sets: 3, min_sets: 2 })
  Program {
    name: "Hitch",
    long_break: two_weeks,
    exercises,
    workouts: [Workout { name: "A", blocks }],
  }
}

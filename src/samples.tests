// Values that the tests of the training rules have in common.
import ./gym { Bar, Gym, PlateCount, Plates }
import ./values { PositiveKg }

// A gym with one 20 kg barbell.
pub fn gym_with(plates: [(PositiveKg, PlateCount)]) -> Gym {
  Gym {
    name: "Rig",
    bars: [Bar { name: "Olympic", kind: "barbell", kg: 20 }],
    plates: plates.map(((kg, count)) => Plates { kg, count }),
  }
}

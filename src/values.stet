// The small types that gyms, programs and sessions have in common.
import unicode

pub type Weight = Decimal(2)

pub const max_kg: Weight = 1_000

pub type Kg = Weight where 0 <= it <= max_kg
pub type PositiveKg = Weight where 0 < it <= max_kg

pub type Name = Text where is_name(it), "must have 1 to 80 characters"

fn is_name(text: Str) -> Bool {
  text.char_count() <= 80 and not unicode.trim(text).is_empty()
}

// Names are compared by this, so one coach's "Squat" is another's "squat".
pub fn key_of(name: Str) -> Text { unicode.name_key(name) }

pub fn are_distinct(names: [Text]) -> Bool {
  Set.of(names.map(name => key_of(name))).size == names.size
}

expect are_distinct(["Squat", "Bench"])
expect not are_distinct(["Knebøy", " KNEBØY "])
expect not is_name(" ") and is_name("ø".repeat(80)) and not is_name("a".repeat(81))

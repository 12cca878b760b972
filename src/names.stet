// The names that a technician gives to models, parts, areas, donors and jobs.
import unicode

// Returns the name in the form that's stored and compared, so that "D1" and "d1" are one donor.
// Returns none unless it's a single printable word that can be typed as an operand.
pub fn parse(typed: Str) -> Text? {
  if typed.is_empty() or typed.starts_with("-") { return none }
  if typed.chars.any(char => char.is_space() or char.is_unsafe_to_print()) { return none }
  unicode.name_key(typed)
}

test "a name is one printable word, in any case" {
  expect parse("Écran-2") == "écran-2"
  expect parse(each("", "two words", "-v", "bell\u{7}")) is none
}

// The names of districts, areas and sample homes.
import unicode

// `key` is the same for names that differ only in case, or in how an accent was typed.
pub type Name { pub readonly text: Text, pub readonly key: Text }

// Returns none for a name that's blank or has a control character.
pub fn Name.read(typed: Str) -> Name? {
  text = unicode.trim(typed)
  if text.is_empty() or text.chars.any(char => char.is_unsafe_to_print()) { return none }
  Name { text, key: unicode.name_key(text) }
}

expect Name.read(" Río Vista ")?.text == "Río Vista"
expect Name.read("RÍO VISTA")?.key == Name.read("río vista")?.key
expect Name.read(each("", "  ", "two\nlines", "\x1b[31mred")) is none

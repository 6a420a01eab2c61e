// The names of districts, areas and sample homes.
import unicode

// `key` is the same for names that differ only in case, or in how an accent was typed.
pub type Name { pub readonly text: Text, pub readonly key: Text }

// Returns none for a name that's blank or has a control character.
pub fn Name.read(typed: Str) -> Name? {
  text = unicode.trim(typed)
  if text.is_empty() or text.chars.any(char => char.is_unsafe_to_print()) { return none }
  Name { text, key: unicode.name_key(text) }
}

// For a name from a form, so that it can't differ from another just by its spaces or by one of
// these invisible characters. A file's names aren't tidied, since two of them could then clash.
pub fn tidy(typed: Str) -> Text {
  var text = ""
  for char in typed.chars {
    match char {
      '\u{200b}' | '\u{2060}' | '\u{feff}' | '\u{ad}' => {}
      ' ' | '\u{a0}' => if not text.ends_with(" ") { text.push(' ') }
      else => text.push_char(char)
    }
  }

  unicode.trim(text)
}

expect tidy("\u{feff} Valley \u{200b}\u{a0}Fi\u{ad}re \u{2060}") == "Valley Fire"
expect tidy("Valley\u{2009}Fire") == "Valley\u{2009}Fire"

expect Name.read(" Río Vista ")?.text == "Río Vista"
expect Name.read("RÍO VISTA")?.key == Name.read("río vista")?.key
expect Name.read(each("", "  ", "two\nlines", "\x1b[31mred")) is none

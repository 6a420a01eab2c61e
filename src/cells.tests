// How names read when they don't fit.
import ./clerks { Clerk, clear, down }
import ./counties { cedar_county, county, named }
import ./rates_csv
import ./worksheet { Home }
import ./worksheet_json

// Renames the Library and Valley Fire.
fn renaming(first: Str, second: Str) -> Text { "e{clear}{first}\r\r{down}e{clear}{second}\r\r" }

test "long names that differ at their ends can be told apart, and are whole where they fit" {
  names = ["Fire Protection District No. 12", "Fire Protection District No. 14"]
  var clerk = Clerk(cedar_county())
  screen = clerk.press(renaming(names[0], names[1]))
  expect screen[3].starts_with("1 Fire Protecti…strict No. 12 610,000.00")
  expect screen[4].starts_with("2 Fire Protecti…strict No. 14 835,000.00")

  bill = clerk.press("3")
  for name in names {
    expect bill.any(line => line.starts_with(name))
    expect worksheet_json.encode(clerk.app.table.sheet).contains(name)
    expect rates_csv.encode(clerk.app.table).contains(name)
  }
}

test "names that are too long for a bill lose their middles" {
  start = "Cedar County Consolidated School District No."
  var clerk = Clerk(cedar_county())
  bill = clerk.press(renaming("{start} 1", "{start} 2") + "3")
  expect bill.has("Cedar County Conso…ol District No. 1 0.652 0.000 0.00 0.00 0.00")
  expect bill.has("Cedar County Conso…ol District No. 2 1.904 1.446 271.05 135.53 135.52")
  expect bill.any(line => line.starts_with("Total $4,217.63"))
}

// What a person would call one character.
table Character | text: Str                | columns: Int {
  letter        | "x"                      | 1
  digit         | "7"                      | 1
  accented      | "e\u{301}"               | 1
  wide          | "消"                     | 2
  flag          | "🇺🇸"                     | 2
  family        | "👨\u{200d}👩\u{200d}👧" | 2
}

fn spelled(name: [Character]) -> Text { name.map(character => character.text).join("") }

fn width_of(name: [Character]) -> Int { name.sum(character => character.columns) }

// Tries every cut that leaves no room for another character, and takes the most even.
fn best_cut(name: [Character], columns: Int) -> Text {
  if width_of(name) <= columns { return spelled(name) }
  var cuts = List<(Int, Int, Text)>()
  for first in 0..name.size {
    for last in first..name.size {
      (start, end) = (name[..first], name[last + 1..])
      spare = columns - 1 - width_of(start) - width_of(end)
      if 0 <= spare < min(name[first].columns, name[last].columns) {
        unevenness = (width_of(start) - width_of(end)).abs()
        cuts.push((unevenness, width_of(end), "{spelled(start)}…{spelled(end)}"))
      }
    }
  }

  (_, _, text) = cuts.min() else return ""
  text
}

test "a name of any characters is cut evenly, to any width" (name: List<Character>) {
  shown = name.first_items(16)
  for columns in -1..=width_of(shown) {
    expect shortened(spelled(shown), columns) == best_cut(shown, columns)
  }
}

expect shortened("abcdef", 4) == "ab…f"
expect shortened("abcdef", 2) == "a…"
expect shortened("abcdef", 1) == "…"
expect shortened("第一消防区", 7) == "第一…区"
expect shortened("a\u{200b}bcdef", 4) == "a\u{200b}b…f"

// Everywhere that a name is listed: the keys to get there, and how many words it comes after a
// mark.
table Spot          | keys: Str | mark: Str | distance: Int {
  district          | "1"       | "Cause"   | 2
  area              | "2"       | "Room"    | 1
  covering_district | "2"       | "by"      | 1
  forcing_area      | "2\x1b[B" | "by"      | 4
  home              | "3"       | "Saves"   | 1
  area_of_home      | "3"       | "Saves"   | 2
  bill_line         | "3"       | "2nd"     | 2
  area_to_check     | "1 "      | "[x]"     | 1
  district_to_check | "2 "      | "[x]"     | 1
  area_to_choose    | "3e"      | "(*)"     | 1
}

// Gives this name to a district, an area and a home, and returns how it reads here.
fn Spot.reading(self, name: Str, screen_width: Int) -> Text {
  var sheet = county(1, [(name, 500), ("Other", 500)], [(name, 2, [0, 1])])
  sheet.put_home(none, Home { name: named(name), value: 1, area: 0 })
  var clerk = Clerk(sheet, (screen_width, 24))
  screen = clerk.press(@keys).join(" ")
  words = screen.words().list()
  mark = words.find(@mark) else panic("the mark is on the screen")
  words[mark + @distance]
}

type Pattern = List<Character> where 1 <= it.size <= 12

test "wherever a name is listed, it's whole or has lost just enough of its middle" (
  pattern: Pattern,
  extra_length: u8,
  extra_width: u8,
) {
  name = List.filled_by(15 + extra_length % 64, at => pattern[at % pattern.size])
  screen_width = 80 + Int(extra_width) % 8
  for spot in Spot.all {
    columns = spot.reading("x".repeat(100), screen_width).char_count()
    expect spot.reading(spelled(name), screen_width) == best_cut(name, columns)
  }
}

test "a title or a number that doesn't fit still loses its end" {
  var clerk = Clerk(county(none, [], [("A{"x".repeat(100)}Z", 123_456_789_012, [])]))
  expect clerk.press("").any(line => line.starts_with("╭ Axx") and not line.contains("Z"))
  clerk.session.resize((40, 24))
  expect clerk.press("")[3] == "1 … 123,456,7… 0.… 0… 123,456,… no …"
}

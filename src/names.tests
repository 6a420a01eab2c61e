// How a name that's typed into a form is tidied.
import ./clerks { Clerk, clear, escape, select, shows }
import ./counties { cedar_json, county, small_county }
import ./selection { Tab }
import ./worksheet { Worksheet }
import ./worksheet_json

type Role = kept | gap | dropped

table Piece        | text: Str  | role: Role {
  letter           | "x"        | :kept
  accented         | "É"        | :kept
  joiner           | "\u{200d}" | :kept
  space            | " "        | :gap
  no_break_space   | "\u{a0}"   | :gap
  zero_width_space | "\u{200b}" | :dropped
  word_joiner      | "\u{2060}" | :dropped
  byte_order_mark  | "\u{feff}" | :dropped
  soft_hyphen      | "\u{ad}"   | :dropped
}

fn words_of(pieces: [Piece]) -> List<Text> {
  var words: List<Text> = [""]
  for piece in pieces {
    match piece.role {
      :kept => words[words.size - 1].add(piece.text)
      :gap => words.push("")
      :dropped => {}
    }
  }

  words.filter(word => not word.is_empty())
}

test "a name that's typed with two spaces is entered with one" {
  var clerk = Clerk(Worksheet.new())
  _ = clerk.press("aPort  of Ashford\r1\r")
  expect clerk.app.table.sheet.districts[0].name.text == "Port of Ashford"
}

test "a name that only looks like one in use, or like a blank, is refused as that one is" {
  (typed, message) = each(
    ("Valley  Fire", "The name Valley Fire is already in use."),
    ("Valley\u{a0}Fire", "The name Valley Fire is already in use."),
    ("Library\u{200b}", "The name Library is already in use."),
    ("\u{200b}", "Enter a name"),
    ("", "Enter a name"),
  )
  var clerk = Clerk(county(none, [], [("Library", 1, []), ("Valley Fire", 1, [])]))
  expect shows(clerk.press("a{typed}\r1\r"), message) and clerk.app.revision == 0
}

test "editing a row tidies the name that it has from the file, unless that one is taken" {
  untidy = worksheet_json.decode(
    cedar_json.replace("Library", "Valley  Fire").replace("County", "Cedar  County")
  )
  var clerk = Clerk(untidy)
  expect shows(clerk.press("e\r\r"), "The name Valley Fire is already in use.")
  _ = clerk.press(escape)
  expect clerk.app.table.sheet == untidy
  _ = clerk.press("{select(:districts, 6)}e\r\r")
  expect clerk.app.table.sheet.districts[6].name.text == "Cedar County"
}

test "any form enters a name as its words with one space between, and refuses one with none" (
  pieces: List<Piece>,
  tab: Tab,
  is_new: Bool,
  is_pasted: Bool,
) {
  name = pieces.map(piece => piece.text).join("")
  keys = if is_pasted { "\x1b[200~{name}\x1b[201~" } else { name }
  var clerk = Clerk(small_county(16))
  _ = clerk.press("{Int(tab) + 1}{if is_new { "a" } else { "e" }}{clear}{keys}\r{clear}1\r")

  words = words_of(pieces)
  if words.is_empty() {
    expect clerk.app.dialog is :form(form) and form.problem.starts_with("Enter a name")
    expect clerk.app.revision == 0
    return
  }

  sheet = clerk.app.table.sheet
  row = clerk.app.selection.row_on(tab)
  entered = match tab {
    :districts => sheet.districts[row].name
    :areas => sheet.areas[row].name
    :homes => sheet.homes[row].name
  }

  expect Name.read(words.join(" ")) == entered
}

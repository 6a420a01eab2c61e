import ./app { Tab }
import ./clerks { Clerk, clear, left }
import ./counties { small_county }

type Role = kept | gap | dropped

table Piece        | text: Str  | role: Role {
  letter           | "x"        | :kept
  accented         | "É"        | :kept
  joiner           | "\u{200d}" | :kept
  space            | " "        | :gap
  no_break_space   | "\u{a0}"   | :gap
  zero_width_space | "\u{200b}" | :dropped
  word_joiner      | "\u{2060}" | :dropped
  byte_order_mark  | "\u{feff}" | :dropped
  soft_hyphen      | "\u{ad}"   | :dropped
}

fn words_of(pieces: [Piece]) -> List<Text> {
  var words: List<Text> = [""]
  for piece in pieces {
    match piece.role {
      :kept => words[words.size - 1].add(piece.text)
      :gap => words.push("")
      :dropped => {}
    }
  }

  words.filter(word => not word.is_empty())
}

test "any form enters a name as its words with one space between, and refuses one with none" (
  pieces: List<Piece>,
  tab: Tab,
  is_new: Bool,
  is_pasted: Bool,
) {
  name = pieces.map(piece => piece.text).join("")
  keys = if is_pasted { "\x1b[200~{name}\x1b[201~" } else { name }
  var clerk = Clerk(small_county(16))
  _ = clerk.press("{Int(tab) + 1}{if is_new { "a" } else { "e" }}{clear}{keys}\r{clear}1\r")

  words = words_of(pieces)
  if words.is_empty() {
    expect clerk.app.dialog is :form(form) and form.problem.starts_with("Enter a name")
    expect clerk.app.revision == 0
    return
  }

  sheet = clerk.app.table.sheet
  entered = match tab {
    :districts => sheet.districts[clerk.app.district].name
    :areas => sheet.areas[clerk.app.area].name
    :homes => sheet.homes[clerk.app.home].name
  }

  expect Name.read(words.join(" ")) == entered
}

fn Clerk.form_after(edit self, keys: Str) -> Form {
  _ = @press(keys)
  :form(form) = @app.dialog else panic("a form is open")
  form
}

test "in any form, Ctrl-U empties just the field that she's in, wherever the cursor is" {
  var clerk = Clerk(small_county(16))
  opened = clerk.form_after(each("a", "e", "2a", "2e", "3a", "3e", "c", "p"))
  field = each(0..opened.fields.size)
  var expected = clerk.form_after("é9\t".repeat(opened.fields.size) + "\t".repeat(field))
  steps = each(0..=expected.fields[field].char_count())
  expected.fields[field] = ""
  expect clerk.form_after(left.repeat(steps) + clear) == expected
  expected.fields[field] = "12"
  expect clerk.form_after("12") == expected
}

test "after Ctrl-U at the end of a field, Ctrl-Y or Ctrl-_ brings its text back" {
  var clerk = Clerk(small_county(16))
  expect clerk.form_after("e{clear}{each("\x19", "\x1f")}").fields[0] == "Fire"
}

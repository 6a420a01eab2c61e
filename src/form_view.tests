// Ctrl-U, and the keys that take it back.
import ./clerks { Clerk, clear, escape, home_key, left }
import ./counties { cedar_county, small_county }

fn Clerk.form_after(edit self, keys: Str) -> Form {
  _ = @press(keys)
  :form(form) = @app.dialog else panic("a form is open")
  form
}

test "Ctrl-U clears a field from its start, or from its middle" {
  var clerk = Clerk(cedar_county())
  expect clerk.press("c{home_key}{clear}1\r\r")[0].ends_with("Cap 1.000, unit 0.001, per $1,000")
  expect clerk.press("e{left}{left}{clear}Parks\r\r")[3].starts_with("1 Parks 610,000.00")
}

test "in any form, Ctrl-U empties just the field that she's in, wherever the cursor is" {
  var clerk = Clerk(small_county(16))
  opened = clerk.form_after(each("a", "e", "2a", "2e", "3a", "3e", "c", "p"))
  position = each(0..opened.fields.size)
  field = opened.fields.keys()[position]
  var expected = clerk.form_after("é9\t".repeat(opened.fields.size) + "\t".repeat(position))
  steps = each(0..=expected.fields[field].char_count())
  expected.fields[field] = ""
  expect clerk.form_after(left.repeat(steps) + clear) == expected
  expected.fields[field] = "12"
  expect clerk.form_after("12") == expected
}

test "after Ctrl-U at the end of a field, Ctrl-Y or Ctrl-_ brings its text back" {
  var clerk = Clerk(small_county(16))
  expect clerk.form_after("e{clear}{each("\x19", "\x1f")}").fields[:name] == "Fire"
}

test "after Ctrl-U anywhere else, Ctrl-Y brings back nothing, but Esc keeps the old value" {
  var clerk = Clerk(cedar_county())
  moves = each("{left}{left}", "{home_key}")
  expect clerk.form_after("e{moves}{clear}\x19").fields.values() == ["", "610,000.00"]
  expect clerk.press(escape)[3].starts_with("1 Library 610,000.00")
  expect clerk.press("u").has("There's nothing to undo.")
}

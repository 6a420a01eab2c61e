// Which row d and Delete remove, and when they refuse.
import ./clerks { Clerk, delete, down, escape, shows }
import ./counties { cedar_county, small_county }

fn click(row: Int) -> Text { "\x1b[<0;5;{row}M\x1b[<0;5;{row}m" }

test "a row can be deleted, but not an area that has a home" {
  var clerk = Clerk(small_county(16))
  expect shows(clerk.press("2d"), "The sample home Cottage is in this area.")
  expect shows(clerk.press("3d"), "Deleted Cottage.")
  expect shows(clerk.press("2d"), "Deleted Village.")
  expect clerk.press("1{down}d").has("1 Fire 8,000.00 2.666 2.666 2.00 rounding")
  expect shows(clerk.press("ddd"), "No districts yet.")
}

test "d deletes nothing from the list below an area, and nor does Delete from a bill" {
  var clerk = Clerk(cedar_county())
  expect clerk.press("2{down}{down}\t{down}d")
    .has("Press Tab first to delete the area. Space changes its districts.")
  expect clerk.app.table.sheet == cedar_county()
  expect clerk.press("u").has("There's nothing to undo.")
  expect shows(clerk.press("\td"), "Deleted Ashford.")
  expect clerk.press("3\t{delete}").has("Press Tab first to delete the home.")
  expect clerk.app.table.sheet.homes.size == 4
}

test "wherever she is, d and Delete remove the row that's highlighted, or else nothing" {
  // The clicks are on the table, on a line of the list below it, and past the end of that list.
  moves: List<Text> = [
    down,
    "\t",
    "\x1b[Z",
    click(5),
    click(16),
    click(20),
    "e{escape}",
    "1",
    "2",
    "3",
  ]
  keys = "{each("2{down}{down}", "3")}{each(moves)}{each(moves)}"

  // One clerk stops to look, and the other types without waiting for the screen.
  var looker = Clerk(small_county(16)), clerk = Clerk(small_county(16))
  _ = looker.press(keys)
  screen = clerk.press(keys + each("d", delete))

  var expected = small_county(16)
  row = looker.highlighted()
  notice = match (looker.app.selection.tab, row.words().first() else "") {
    (:districts, rank) => {
      expected.remove_district((rank.to_int() else panic("a district's row has a rank")) - 1)
      "Deleted"
    }
    (_, "Fire" | "Town" | "School") => "Press Tab first"
    (:areas, "Hills") => {
      expected.remove_area(2)
      "Deleted"
    }
    (:areas, _) => "is in this area"
    (:homes, name) => {
      expected.remove_home(if name == "Cottage" { 0 } else { 1 })
      "Deleted"
    }
  }

  expect clerk.app.table.sheet == expected and shows(screen, notice)
}

import ./clerks { Clerk, clear, delete, down, escape, shows }
import ./counties { cedar_county, county, county_with_park, small_county }

test "the table shows each district's rate, its shortfall and the cause" {
  var clerk = Clerk(small_county(16))
  screen = clerk.press("")
  expect screen[0].ends_with("Cap 16.000, unit 0.001, per $1,000")
  expect screen[2..6] == [
    "# District Request Needed Rate Shortfall Cause",
    "1 Fire 8,000.00 2.000 1.000 4,000.00 CAP",
    "2 Town 5,000.00 5.000 5.000 0.00",
    "3 School 60,000.00 10.000 10.000 0.00",
  ]
  expect screen.has("In all, they raise $69,000.00 and are short $4,000.00.")
}

test "a cut is explained by the area that forced it, and the others that it reaches" {
  var clerk = Clerk(small_county(16))
  screen = clerk.press("")
  expect screen.has("Raises $4,000.00 on $4,000,000.00 of value in 2 areas.")
  expect screen.has("Loses $4,000.00 to the cap, and $0.00 to rounding.")
  expect screen.has("Cut by 1.000 to keep Village within the cap. The cut also reaches Farms.")
  expect clerk.press(down).has("Loses nothing to the cap, and $0.00 to rounding.")
}

test "a cut that's forced by an area with no taxable value says so" {
  var clerk = Clerk(county_with_park(0))
  screen = clerk.press("")
  expect screen[3..5]
    == ["1 Fire 800,000.00 8.000 0.000 800,000.00 CAP", "2 School 1,000,000.00 10.000 10.000 0.00"]
  expect shows(screen, "Cut by 8.000 to keep Park within the cap. That area has no taxable value.")

  clerk = Clerk(county_with_park(1))
  expect clerk.press("").has("Cut by 7.998 to keep Park within the cap. The cut also reaches East.")
}

test "a shortfall that isn't the cap's doing has its own cause" {
  var clerk = Clerk(county(none, [("Town", 3_000_000)], [("Fire", 10_000, [0]), ("Port", 75, [])]))
  screen = clerk.press("")
  expect screen.has("1 Fire 10,000.00 3.333 3.333 1.00 rounding")
  expect screen.has("2 Port 75.00 0.000 0.000 75.00 no value")
}

test "an area shows its combined rate, and the cuts that reach it from elsewhere" {
  var clerk = Clerk(small_county(16))
  screen = clerk.press("2")
  expect screen[3..6] == [
    "Village 1,000,000.00 17.000 16.000 0.000 AT CAP",
    "Farms 3,000,000.00 12.000 11.000 5.000",
    "Hills 2,000,000.00 10.000 10.000 6.000",
  ]
  expect screen.has("Fire 2.000 1.000 this area")
  expect clerk.press(down).has("Fire 2.000 1.000 Village")
}

test "a home shows its bill with and without the cap, and the lines that make it up" {
  var clerk = Clerk(small_county(16))
  screen = clerk.press("3{down}")
  expect screen[3..5] == [
    "Cottage Village 100,000.00 1,700.00 1,600.00 100.00",
    "Farmhouse Farms 250,000.00 3,000.00 2,750.00 250.00",
  ]
  expect screen.has("Fire 2.000 1.000 250.00 125.00 125.00")
  expect screen.has("School 10.000 10.000 2,500.00 1,250.00 1,250.00")
  expect screen.has("Total $2,750.00 1st half $1,375.00 2nd half $1,375.00")
}

test "each tab of an empty worksheet says what to do" {
  var clerk = Clerk(Worksheet.new())
  expect shows(clerk.press(each("1", "2", "3")), "Press a to add")
}

test "moving a district down the order passes its cut to the next" {
  var clerk = Clerk(small_county(16))
  expect clerk.press("[]")[3..5]
    == ["1 Town 5,000.00 5.000 4.000 1,000.00 CAP", "2 Fire 8,000.00 2.000 2.000 0.00"]
  expect clerk.press("]]]").has("3 Fire 8,000.00 2.000 2.000 0.00")
  _ = clerk.press("[[")
  expect clerk.app.table.sheet == small_county(16)
}

test "a row can be deleted, but not an area that has a home" {
  var clerk = Clerk(small_county(16))
  expect shows(clerk.press("2d"), "The sample home Cottage is in this area.")
  expect shows(clerk.press("3d"), "Deleted Cottage.")
  expect shows(clerk.press("2d"), "Deleted Village.")
  expect clerk.press("1{down}d").has("1 Fire 8,000.00 2.666 2.666 2.00 rounding")
  expect shows(clerk.press("ddd"), "No districts yet.")
}

test "d deletes nothing from the list below an area, and nor does Delete from a bill" {
  var clerk = Clerk(cedar_county())
  expect clerk.press("2{down}{down}\t{down}d")
    .has("Press Tab first to delete the area. Space changes its districts.")
  expect clerk.app.table.sheet == cedar_county()
  expect clerk.press("u").has("There's nothing to undo.")
  expect shows(clerk.press("\td"), "Deleted Ashford.")
  expect clerk.press("3\t{delete}").has("Press Tab first to delete the home.")
  expect clerk.app.table.sheet.homes.size == 4
}

fn click(row: Int) -> Text { "\x1b[<0;5;{row}M\x1b[<0;5;{row}m" }

test "wherever she is, d and Delete remove the row that's highlighted, or else nothing" {
  // The clicks are on the table, on a line of the list below it, and past the end of that list.
  moves: List<Text> = [
    down,
    "\t",
    "\x1b[Z",
    click(5),
    click(16),
    click(20),
    "e{escape}",
    "1",
    "2",
    "3",
  ]
  keys = "{each("2{down}{down}", "3")}{each(moves)}{each(moves)}"

  // One clerk stops to look, and the other types without waiting for the screen.
  var looker = Clerk(small_county(16)), clerk = Clerk(small_county(16))
  _ = looker.press(keys)
  screen = clerk.press(keys + each("d", delete))

  var expected = small_county(16)
  row = looker.highlighted()
  notice = match (looker.app.tab, row.words().first() else "") {
    (:districts, rank) => {
      expected.remove_district((rank.to_int() else panic("a district's row has a rank")) - 1)
      "Deleted"
    }
    (_, "Fire" | "Town" | "School") => "Press Tab first"
    (:areas, "Hills") => {
      expected.remove_area(2)
      "Deleted"
    }
    (:areas, _) => "is in this area"
    (:homes, name) => {
      expected.remove_home(if name == "Cottage" { 0 } else { 1 })
      "Deleted"
    }
  }

  expect clerk.app.table.sheet == expected and shows(screen, notice)
}

test "the other keys work from the list below a table as they do from the table" {
  tab = each("2", "3")
  keys = each("aNew\r1\r", "eX\r\r", "\rX\r\r", "c{clear}9\r\r", "eX\r\rur")
  var above = Clerk(small_county(16)), below = Clerk(small_county(16))
  _ = above.press("{tab}{down}{keys}")
  _ = below.press("{tab}{down}\t{keys}")
  expect below.app.revision > 0 and below.app.table.sheet == above.app.table.sheet
}

test "Space works from the list below an area, and once that's empty she's back on the area" {
  var clerk = Clerk(small_county(16))
  expect shows(clerk.press("2{down}{down}\t a\rd"), "Press Tab first")
  expect shows(clerk.press(" a\rd"), "Deleted Hills.")
}

test "a screen of any size can be drawn" (columns: u8, rows: u8, choice: u8) {
  var clerk = Clerk(small_county(16))
  clerk.session.resize((Int(columns), Int(rows) % 60))
  _ = clerk.press(["1", "2", "3", "3e", " ", "p"][choice % 6])
}

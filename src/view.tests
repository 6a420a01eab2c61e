// What holds for the whole screen, whichever tab or list the clerk is in.
import ./clerks { Clerk, clear, down, left, right, shows }
import ./counties { cedar_county, small_county }

test "each tab of an empty worksheet says what to do" {
  var clerk = Clerk(Worksheet.new())
  expect shows(clerk.press(each("1", "2", "3")), "Press a to add")
}

test "Right and Left go through the tabs, and stop at each end" {
  var clerk = Clerk(cedar_county())
  for title in ["Areas", "Sample homes", "Sample homes"] {
    expect clerk.press(right)[1].starts_with("╭ {title}")
  }

  for title in ["Areas", "Districts", "Districts"] {
    expect clerk.press(left)[1].starts_with("╭ {title}")
  }
}

test "each tab keeps its selected row while she's on another" {
  var clerk = Clerk(cedar_county())
  _ = clerk.press("{down.repeat(2)}{right}{down.repeat(3)}{right}{down}")
  for (keys, row) in [
    (left, "North Farms"),
    (left, "Town of Millbrook"),
    (right, "North Farms"),
    (right, "Main Street house"),
  ] {
    _ = clerk.press(keys)
    expect clerk.highlighted().contains(row)
  }
}

test "the key help shows s, p and r" {
  var clerk = Clerk(cedar_county())
  expect clerk.press("")[22..] == [
    "a add e edit d delete space areas [ trim sooner ] trim later s share rank",
    "p protect c cap & unit u undo r redo q quit",
  ]
}

test "the other keys work from the list below a table as they do from the table" {
  tab = each("2", "3")
  keys = each("aNew\r1\r", "eX\r\r", "\rX\r\r", "c{clear}9\r\r", "eX\r\rur")
  var above = Clerk(small_county(16)), below = Clerk(small_county(16))
  _ = above.press("{tab}{down}{keys}")
  _ = below.press("{tab}{down}\t{keys}")
  expect below.app.revision > 0 and below.app.table.sheet == above.app.table.sheet
}

test "Space works from the list below an area, and once that's empty she's back on the area" {
  var clerk = Clerk(small_county(16))
  expect shows(clerk.press("2{down}{down}\t a\rd"), "Press Tab first")
  expect shows(clerk.press(" a\rd"), "Deleted Hills.")
}

test "a screen of any size can be drawn" (columns: u8, rows: u8, choice: u8) {
  var clerk = Clerk(small_county(16))
  clerk.session.resize((Int(columns), Int(rows) % 60))
  _ = clerk.press(["1", "2", "3", "3e", " ", "p"][choice % 6])
}

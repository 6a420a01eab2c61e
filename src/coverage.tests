// The checklists of a district's areas, and of an area's districts.
import ./clerks { Clerk, down, escape, shows }
import ./counties { county, small_county }

test "coverage can be checked off for a district, or for an area" {
  var clerk = Clerk(small_county(16))
  screen = clerk.press("{down} ")
  expect shows(screen, "Areas that Town covers")
    and shows(screen, "[x] Village")
    and shows(screen, "[ ] Farms")
  expect clerk.press("{down} \r").has("2 Town 5,000.00 1.250 1.250 0.00")
  expect shows(clerk.press("2{down} "), "[x] Town")
  _ = clerk.press("{down} \r")
  expect clerk.app.table.sheet == small_county(16)
}

test "one key checks all of the areas, or none, and Esc drops the change" {
  var clerk = Clerk(small_county(16))
  _ = clerk.press(" a{escape}")
  expect clerk.app.table.sheet == small_county(16)
  expect shows(clerk.press(" a\r"), "of value in 3 areas")
  expect shows(clerk.press(" a\r"), "Covers no area")
}

test "coverage needs both a district and an area" {
  var districts_only = Clerk(county(none, [], [("Fire", 1, [])]))
  var areas_only = Clerk(county(none, [("Town", 1)], []))
  expect shows(districts_only.press(" "), "There are no areas yet.")
  expect shows(areas_only.press("2 "), "There are no districts yet.")
}

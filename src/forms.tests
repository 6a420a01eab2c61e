// What a form enters, and what it refuses.
import ./clerks { Clerk, clear, down, escape, shows }
import ./counties { small_county }
import ./selection { Tab }

test "a district, an area and a home can be added, and each is then selected" {
  var clerk = Clerk(small_county(16))
  expect clerk.press("aPort\r$1,500\r").has("4 Port 1,500.00 0.000 0.000 1,500.00 no value")
  expect clerk.press("2aQuay 3\r70000\r").has("Quay 3 70,000.00 0.000 0.000 16.000")
  expect clerk.press("3aLoft\r900\r").has("Loft Quay 3 900.00 0.00 0.00 0.00")
  expect Tab.all.map(tab => clerk.app.selection.row_on(tab)) == [3, 3, 2]
}

test "a change to a request, a value or the limits reaches the rates at once" {
  var clerk = Clerk(small_county(16))
  expect clerk.press("e\r{clear}2000\r").has("1 Fire 2,000.00 0.500 0.500 0.00")
  expect clerk.press("2e\r{clear}2000000\r").has("Village 2,000,000.00 11.471 11.471 4.529")
  expect clerk.press("c{clear}10\r{clear}.5\r").has("Village 2,000,000.00 11.0 10.0 0.0 AT CAP")
  expect clerk.press("c{clear}\r\r")[0].ends_with("No cap, unit 0.5, per $1,000")
}

test "a home can be moved to another area" {
  var clerk = Clerk(small_county(16))
  expect clerk.press("3e{down}\r{down}\r").has("Cottage Hills 100,000.00 1,000.00 1,000.00 0.00")
}

test "a home needs an area" {
  var clerk = Clerk(Worksheet.new())
  expect shows(clerk.press("3a"), "Add an area first") and not shows(clerk.press("2"), "first")
}

test "a form with a mistake stays open at the field to correct" {
  var clerk = Clerk(small_county(16))
  expect shows(clerk.press("afire\r12,50\r"), "Enter dollars from 0")
  expect shows(clerk.press("0\r"), "The name Fire is already in use.")
  expect clerk.app.table.sheet == small_county(16)
  expect shows(clerk.press(" 2\r\r"), "4 fire 2 12,500.00")
}

test "so does the form for the cap and the unit" {
  var clerk = Clerk(small_county(16))
  expect shows(clerk.press("cx\rx\r"), "Enter a cap from 0")
  expect shows(clerk.press("{clear}9\r\r"), "Enter a unit from 0")
  expect clerk.press("{clear}1\r")[0].ends_with("Cap 9, unit 1, per $1,000")
}

test "a form that's canceled, refused or accepted as it is changes nothing" {
  var clerk = Clerk(small_county(16))
  _ = clerk.press(each("1", "2", "3"))
  _ = clerk.press(
    each(
      "e\r\r",
      "c\r\r",
      "eX{escape}",
      "a\r5\r{escape}",
      "cx\r\r{escape}",
      "c\r{clear}0\r{escape}",
    )
  )
  expect clerk.app.dialog is :closed and clerk.app.table.sheet == small_county(16)
}

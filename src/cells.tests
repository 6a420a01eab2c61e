// How names read when they don't fit.
import ./clerks { Clerk, clear, down }
import ./counties { cedar_county }
import ./rates_csv
import ./worksheet_json

// Renames the Library and Valley Fire.
fn renaming(first: Str, second: Str) -> Text { "e{clear}{first}\r\r{down}e{clear}{second}\r\r" }

test "long names that differ at their ends can be told apart, and are whole where they fit" {
  names = ["Fire Protection District No. 12", "Fire Protection District No. 14"]
  var clerk = Clerk(cedar_county())
  screen = clerk.press(renaming(names[0], names[1]))
  expect screen[3].starts_with("1 Fire Protecti…strict No. 12 610,000.00")
  expect screen[4].starts_with("2 Fire Protecti…strict No. 14 835,000.00")

  bill = clerk.press("3")
  for name in names {
    expect bill.any(line => line.starts_with(name))
    expect worksheet_json.encode(clerk.app.table.sheet).contains(name)
    expect rates_csv.encode(clerk.app.table).contains(name)
  }
}

test "names that are too long for a bill lose their middles" {
  start = "Cedar County Consolidated School District No."
  var clerk = Clerk(cedar_county())
  bill = clerk.press(renaming("{start} 1", "{start} 2") + "3")
  expect bill.has("Cedar County Conso…ol District No. 1 0.652 0.000 0.00 0.00 0.00")
  expect bill.has("Cedar County Conso…ol District No. 2 1.904 1.446 271.05 135.53 135.52")
  expect bill.any(line => line.starts_with("Total $4,217.63"))
}

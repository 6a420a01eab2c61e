// Shared ranks and protected rates, as the clerk enters and reads them at 80 by 24.
import csv
import ./clerks { Clerk, down }
import ./counties { county }
import ./rates_csv
import ./worksheet_json

const cedar: [u8] = embed "../examples/cedar-county.json"
const first_row = "\x1b[H"

fn select(row: Int) -> Text { "1{first_row}{down.repeat(row)}" }

// Types the keys, and returns the screen as one line, so that it doesn't matter where a sentence
// wraps.
fn Clerk.read(edit self, keys: Str) -> Text { @press(keys).join(" ") }

fn Clerk.exported(self, title: Str) -> List<Text> {
  rows = csv.rows(rates_csv.encode(@app.table), ',')
  column = rows[0].find_where(cell => cell == title) else panic("the export has that column")
  rows[1..].map(row => row[column])
}

fn Clerk.rates(self) -> Text { @exported("Rate per $1000").join(" ") }

test "s shares the example's cut between the Library and Valley Fire, and then splits them again" {
  var clerk = Clerk(worksheet_json.decode(cedar))
  screen = clerk.press("{down}s")
  expect screen[3..5] == [
    "1 Library 610,000.00 0.652 0.369 264,855.85 CAP",
    "1 Valley Fire 835,000.00 1.904 1.077 362,843.20 CAP",
  ]
  expect screen[3..10].map(line => "{line[..1]}").join(" ") == "1 1 2 3 4 5 6"
  expect clerk.exported("Trim order").join(" ") == "1 1 2 3 4 5 6"
  expect clerk.rates() == "0.369 1.077 4.816 4.104 10.992 12.292 3.946"

  reason = "Millbrook Flats within the cap. Shares its rank there with"
  expect clerk.read(select(0)).contains("{reason} Valley Fire.")
  expect clerk.read(select(1)).contains("{reason} Library.")

  bill = clerk.press("3")
  expect bill.has("Library 0.652 0.369 69.17") and bill.has("Valley Fire 1.904 1.077 201.88")
  expect bill.has("Total $4,217.63")

  _ = clerk.press("{select(1)}s")
  expect clerk.rates() == "0.000 1.446 4.816 4.104 10.992 12.292 3.946"
}

test "s is refused on the first row, and does nothing on another tab" {
  var clerk = Clerk(worksheet_json.decode(cedar))
  expect clerk.press("s").has("The first district has no rank above it to share.")
  _ = clerk.press("{down}2{down}s3{down}s")
  expect clerk.app.revision == 0
}

test "an explanation names just those of the rank that cover the named area" {
  var clerk = Clerk(
    county(
      10,
      [("East", 100_000_000), ("West", 100_000_000)],
      [("Fire", 1_600_000, [0, 1]), ("Park", 800_000, [0]), ("Port", 1_200_000, [1])],
    )
  )
  screen = clerk.read("{down}s{down}s{first_row}")
  expect screen.contains("keep West within the cap. Shares its rank there with Port.")
  expect clerk.read(down).contains("keep East within the cap. Shares its rank there with Fire.")
  expect clerk.read(down).contains("keep West within the cap. Shares its rank there with Fire.")
}

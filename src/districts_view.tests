// The districts tab at 80 by 24: rates and their explanations, shared ranks and protected rates.
import csv
import random
import ./clerks { Clerk, clear, down, escape, home_key, select, shows }
import ./amounts { Mills }
import ./counties { cedar_county, county, county_with_park, small_county }
import ./rates_csv

fn protect(row: Int, rate: Str) -> Text { "{select(:districts, row)}p{clear}{rate}\r" }

// Types the keys, and returns the screen as one line, so that it doesn't matter where a sentence
// wraps.
fn Clerk.read(edit self, keys: Str) -> Text { @press(keys).join(" ") }

fn Clerk.exported(self, title: Str) -> List<Text> {
  rows = csv.rows(rates_csv.encode(@app.table), ',')
  column = rows[0].find_where(cell => cell == title) else panic("the export has that column")
  rows[1..].map(row => row[column])
}

fn Clerk.rates(self) -> Text { @exported("Rate per $1000").join(" ") }

// Returns the rows that are said to be below their protected rates, if the screen and export agree.
fn Clerk.said_to_be_below(edit self) -> List<Int> {
  var rows = List<Int>()
  for row, note in @exported("Note") {
    is_below = note.contains("below its protected rate")
    expect @read(select(:districts, row)).contains("below its protected rate") == is_below
    if is_below { rows.push(row) }
  }

  rows
}

// Returns the words of the selected district's explanation.
fn explanation_on(screen: [Text]) -> Text {
  top = screen.find_last_where(line => line.starts_with("╭")) else panic("there's a panel")
  screen[top + 1..].split_where(line => line.starts_with("╰"))[0].join(" ").trim()
}

test "the table shows each district's rate, its shortfall and the cause" {
  var clerk = Clerk(small_county(16))
  screen = clerk.press("")
  expect screen[0].ends_with("Cap 16.000, unit 0.001, per $1,000")
  expect screen[2..6] == [
    "# District Request Needed Rate Shortfall Cause",
    "1 Fire 8,000.00 2.000 1.000 4,000.00 CAP",
    "2 Town 5,000.00 5.000 5.000 0.00",
    "3 School 60,000.00 10.000 10.000 0.00",
  ]
  expect screen.has("In all, they raise $69,000.00 and are short $4,000.00.")
}

test "a cut is explained by the area that forced it, and the others that it reaches" {
  var clerk = Clerk(small_county(16))
  screen = clerk.press("")
  expect screen.has("Raises $4,000.00 on $4,000,000.00 of value in 2 areas.")
  expect screen.has("Loses $4,000.00 to the cap, and $0.00 to rounding.")
  expect screen.has("Cut by 1.000 to keep Village within the cap. The cut also reaches Farms.")
  expect clerk.press(down).has("Loses nothing to the cap, and $0.00 to rounding.")
}

test "a cut that's forced by an area with no taxable value says so" {
  var clerk = Clerk(county_with_park(0))
  screen = clerk.press("")
  expect screen[3..5]
    == ["1 Fire 800,000.00 8.000 0.000 800,000.00 CAP", "2 School 1,000,000.00 10.000 10.000 0.00"]
  expect shows(screen, "Cut by 8.000 to keep Park within the cap. That area has no taxable value.")

  clerk = Clerk(county_with_park(1))
  expect clerk.press("").has("Cut by 7.998 to keep Park within the cap. The cut also reaches East.")
}

test "a shortfall that isn't the cap's doing has its own cause" {
  var clerk = Clerk(county(none, [("Town", 3_000_000)], [("Fire", 10_000, [0]), ("Port", 75, [])]))
  screen = clerk.press("")
  expect screen.has("1 Fire 10,000.00 3.333 3.333 1.00 rounding")
  expect screen.has("2 Port 75.00 0.000 0.000 75.00 no value")
}

test "a cap of zero cuts every rate to nothing, on each tab" {
  var clerk = Clerk(cedar_county())
  screen = clerk.press("c{clear}0\r\r")
  expect screen[3..10].all(row => row.words().list() is [.., "0.000", _, "CAP"])
  expect screen.has("In all, they raise $0.00 and are short $22,015,000.00.")
  expect shows(screen, "Cut by 0.652 to keep Millbrook within the cap.")
  expect clerk.press("2")[3..8].all(row => row.ends_with("0.000 0.000 AT CAP"))
  expect clerk.press("3").has("Bungalow Millbrook Flats 187,450.00 4,425.69 0.00 4,425.69")
}

test "moving a district down the order passes its cut to the next" {
  var clerk = Clerk(small_county(16))
  expect clerk.press("[]")[3..5]
    == ["1 Town 5,000.00 5.000 4.000 1,000.00 CAP", "2 Fire 8,000.00 2.000 2.000 0.00"]
  expect clerk.press("]]]").has("3 Fire 8,000.00 2.000 2.000 0.00")
  _ = clerk.press("[[")
  expect clerk.app.table.sheet == small_county(16)
}

test "s shares the example's cut between the Library and Valley Fire, and then splits them again" {
  var clerk = Clerk(cedar_county())
  screen = clerk.press("{down}s")
  expect screen[3..5] == [
    "1 Library 610,000.00 0.652 0.369 264,855.85 CAP",
    "1 Valley Fire 835,000.00 1.904 1.077 362,843.20 CAP",
  ]
  expect screen[3..10].map(line => "{line[..1]}").join(" ") == "1 1 2 3 4 5 6"
  expect clerk.exported("Trim order").join(" ") == "1 1 2 3 4 5 6"
  expect clerk.rates() == "0.369 1.077 4.816 4.104 10.992 12.292 3.946"

  reason = "Millbrook Flats within the cap. Shares its rank there with"
  expect clerk.read(select(:districts, 0)).contains("{reason} Valley Fire.")
  expect clerk.read(select(:districts, 1)).contains("{reason} Library.")

  bill = clerk.press("3")
  expect bill.has("Library 0.652 0.369 69.17 34.59 34.58")
  expect bill.has("Valley Fire 1.904 1.077 201.88 100.94 100.94")
  expect bill.has("Total $4,217.63 1st half $2,108.82 2nd half $2,108.81")

  _ = clerk.press("{select(:districts, 1)}s")
  expect clerk.rates() == "0.000 1.446 4.816 4.104 10.992 12.292 3.946"
}

test "s is refused on the first row, and neither s nor p works on another tab" {
  var clerk = Clerk(cedar_county())
  expect clerk.press("s").has("The first district has no rank above it to share.")
  _ = clerk.press("{down}2{down}sp3{down}sp")
  expect clerk.app.revision == 0 and clerk.app.dialog is :closed
}

test "an explanation names just those of the rank that cover the named area" {
  var clerk = Clerk(
    county(
      10,
      [("East", 100_000_000), ("West", 100_000_000)],
      [("Fire", 1_600_000, [0, 1]), ("Park", 800_000, [0]), ("Port", 1_200_000, [1])],
    )
  )
  screen = clerk.read("{down}s{down}s{home_key}")
  expect screen.contains("keep West within the cap. Shares its rank there with Port.")
  expect clerk.read(down).contains("keep East within the cap. Shares its rank there with Fire.")
  expect clerk.read(down).contains("keep West within the cap. Shares its rank there with Fire.")
}

test "a protected rate comes before the rest of the rank's, and survives undo, redo and a new name" {
  var clerk = Clerk(cedar_county())
  for (keys, rates) in [
    ("{down}s{protect(0, "0.5")}", "0.570 0.876"),
    ("u", "0.369 1.077"),
    ("r", "0.570 0.876"),
    ("e{clear}Reading Room\r\r", "0.570 0.876"),
  ] {
    _ = clerk.press(keys)
    expect clerk.rates().starts_with(rates)
  }

  expect clerk.exported("District")[0] == "Reading Room"
}

test "a protected rate passes the cut to later districts, and blank or zero ends that" {
  var clerk = Clerk(cedar_county())
  _ = clerk.press(protect(0, "0.5009"))
  expect clerk.rates().starts_with("0.500 0.946 4.816")
  expect clerk.read(protect(0, "0.9")).contains("Loses nothing to the cap")
  expect clerk.rates().starts_with("0.652 0.794 4.816") and clerk.exported("Note")[0] == ""
  _ = clerk.press(protect(0, "0.5") + protect(1, "1.5"))
  expect clerk.rates().starts_with("0.500 1.500 4.262")

  nothing = each("", " ", "0", "0.000")
  _ = clerk.press(protect(0, nothing) + protect(1, nothing))
  expect clerk.app.table.sheet == cedar_county()
}

test "the form refuses a protected rate that's out of range or has too many places" {
  var clerk = Clerk(cedar_county())
  screen = clerk.read(protect(0, each("-1", "1000.000001", "0.1234567", "0,5", "x")))
  expect screen.contains("Enter a rate from 0 to 1000")
  _ = clerk.press(escape)
  expect clerk.app.dialog is :closed and clerk.app.revision == 0
  _ = clerk.press(protect(0, "1000"))
  expect clerk.app.table.sheet.districts[0].protected_rate == 1000
}

test "a protected rate is marked, explained and exported as it was entered" {
  var clerk = Clerk(cedar_county())
  screen = clerk.press(protect(0, "0.5009"))
  expect screen[3..5] == [
    "1 Library 610,000.00 0.652 0.500 P 142,325.00 CAP",
    "2 Valley Fire 835,000.00 1.904 0.946 420,273.60 CAP",
  ]
  expect screen.has("Protected at 0.5009.") and not clerk.read(down).contains("Protected")
  expect clerk.exported("Protected per $1000") == ["0.5009", "", "", "", "", "", ""]
  expect clerk.exported("Note").all(note => not note.contains("below its protected rate"))
}

test "a district with nothing to tax is still said to be protected" {
  var clerk = Clerk(county(10, [("Marsh", 0)], [("Fire", 1, [0]), ("Port", 1, [])]))
  expect clerk.press(protect(each(0, 1), "2")).has("Protected at 2.000.")
}

test "a rate that's below its protected part is said to be" {
  var clerk =
    Clerk(county(10, [("Town", 100_000_000)], [("Fire", 800_000, [0]), ("School", 900_000, [0])]))
  _ = clerk.press(protect(0, "6") + protect(1, "7"))
  expect clerk.rates() == "3.000 7.000" and clerk.said_to_be_below() == [0]
  _ = clerk.press("{select(:districts, 1)}s")
  expect clerk.rates() == "4.615 5.385" and clerk.said_to_be_below() == [0, 1]
  _ = clerk.press("c{clear}\r\r")
  expect clerk.rates() == "8.000 9.000" and clerk.said_to_be_below() == []
}

test "the example's explanations fit whole, however it's ranked and protected" (seed: u64) {
  var rng = random.new(seed), sheet = cedar_county()
  sheet.unit = 0.000001
  for _ in 0..20 { _ = sheet.move_district(rng.below(7), :later) }
  for at in 0..7 {
    if at > 0 and rng.chance(0.9) { sheet.toggle_sharing(at) }
    if rng.chance(0.9) {
      sheet.protect(at, Mills.units(rng.between(1, 1_000_000_000)))
    }
  }

  var narrow = Clerk(sheet), wide = Clerk(sheet, (300, 24))
  for row in 0..7 {
    // With nothing to undo, u shows a notice, which takes a line too.
    screen = narrow.press("{select(:districts, row)}u")
    expect explanation_on(screen) == explanation_on(wide.press(select(:districts, row)))
    expect screen[10].starts_with("In all")
  }
}

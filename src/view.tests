// A Session runs the view with no terminal.
import ./counties { county, small_county }

const down = "\x1b[B"

// A clerk at a screen of 80 by 24.
type Clerk { app: App, session: ui.Session }

fn Clerk.new(take sheet: Worksheet) -> Clerk {
  Clerk { app: App.new(sheet), session: ui.Session.new((80, 24)) }
}

// Types the keys, and returns the screen's lines without their borders and padding.
fn Clerk.press(edit self, keys: Str) -> List<Text> {
  @session.send_keys(keys, uses_alt: false)
  frame = @session.render((edit provider) => with ui.View = edit provider { show(edit @app) })
  frame.text().lines().map(line => line.replace("│", " ").words().list().join(" "))
}

test "the table shows each district's rate, its shortfall and the cause" {
  var clerk = Clerk(small_county(16))
  screen = clerk.press("")
  expect screen[0].ends_with("Cap 16.000, unit 0.001, per $1,000")
  expect screen[2..6] == [
    "# District Request Needed Rate Shortfall Cause",
    "1 Fire 8,000.00 2.000 1.000 4,000.00 CAP",
    "2 Town 5,000.00 5.000 5.000 0.00",
    "3 School 60,000.00 10.000 10.000 0.00",
  ]
  expect screen.has("In all, they raise $69,000.00 and are short $4,000.00.")
}

test "a cut is explained by the area that forced it, and the others that it reaches" {
  var clerk = Clerk(small_county(16))
  screen = clerk.press("")
  expect screen.has("Raises $4,000.00 on $4,000,000.00 of value in 2 areas.")
  expect screen.has("Loses $4,000.00 to the cap, and $0.00 to rounding.")
  expect screen.has("Cut by 1.000 to keep Village within the cap. The cut also reaches Farms.")
  expect clerk.press(down).has("Loses nothing to the cap, and $0.00 to rounding.")
}

test "a shortfall that isn't the cap's doing has its own cause" {
  var clerk = Clerk(county(none, [("Town", 3_000_000)], [("Fire", 10_000, [0]), ("Port", 75, [])]))
  screen = clerk.press("")
  expect screen.has("1 Fire 10,000.00 3.333 3.333 1.00 rounding")
  expect screen.has("2 Port 75.00 0.000 0.000 75.00 no value")
}

test "an area shows its combined rate, and the cuts that reach it from elsewhere" {
  var clerk = Clerk(small_county(16))
  screen = clerk.press("2")
  expect screen[3..6] == [
    "Village 1,000,000.00 17.000 16.000 0.000 AT CAP",
    "Farms 3,000,000.00 12.000 11.000 5.000",
    "Hills 2,000,000.00 10.000 10.000 6.000",
  ]
  expect screen.has("Fire 2.000 1.000 this area")
  expect clerk.press(down).has("Fire 2.000 1.000 Village")
}

test "a home shows its bill with and without the cap, and the lines that make it up" {
  var clerk = Clerk(small_county(16))
  screen = clerk.press("3{down}")
  expect screen[3..5] == [
    "Cottage Village 100,000.00 1,700.00 1,600.00 100.00",
    "Farmhouse Farms 250,000.00 3,000.00 2,750.00 250.00",
  ]
  expect screen.has("Fire 2.000 1.000 250.00") and screen.has("School 10.000 10.000 2,500.00")
  expect screen.has("Total $2,750.00")
}

test "each tab of an empty worksheet says what to do" {
  var clerk = Clerk(Worksheet.new())
  expect clerk.press(each("1", "2", "3")).any(line => line.contains("Press a to add"))
}

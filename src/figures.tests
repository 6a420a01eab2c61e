// Checks each figure that the clerk reads, on the screen or in the export, for generated counties.
//
// The rates and the areas that force cuts come from the LevyTable, whose claims leave them no
// choice. All the rest is worked out and formatted again here, so don't call the program's helpers
// for it.
import csv
import ./clerks { Clerk, down }
import ./counties { Sketch }
import ./levy_table { LevyTable }
import ./rates_csv
import ./worksheet { Home }

const billion = 1_000_000_000

// Wide and tall enough that nothing is cut short.
const large_screen = (200, 34)

fn plain_money(cents: i128) -> Text { "{cents / 100}.{Int(cents % 100).zero_pad(2)}" }

fn money(cents: i128) -> Text {
  var text = plain_money(cents), comma = text.size - 6
  while comma > 0 {
    text.insert(comma, ",")
    comma -= 3
  }

  text
}

fn LevyTable.shown(self, rate: i128) -> Text {
  var places = 0
  while rate % 10.pow(6 - places) != 0 or @sheet.unit.units % 10.pow(6 - places) != 0 {
    places += 1
  }

  fraction = Int(rate % 1_000_000).zero_pad(6)
  if places == 0 { "{rate / 1_000_000}" } else { "{rate / 1_000_000}.{fraction[..places]}" }
}

fn LevyTable.covering(self, area: Size) -> List<Int> {
  List.filled_by(@rates.size, at => at).filter(at => @sheet.districts[at].areas.has(area))
}

fn LevyTable.rank(self, at: Size) -> Int {
  @sheet.districts[..at + 1].count(district => not district.joins_above)
}

// Returns the protected rate that was entered, or nothing.
fn LevyTable.protection(self, at: Size) -> Text {
  entered = @sheet.districts[at].protected_rate.units
  if entered == 0 { "" } else { @shown(entered) }
}

// It was cut, and one more unit would still be within its protected rate.
fn LevyTable.falls_below(self, at: Size) -> Bool {
  @rates[at] < @needed_rates[at]
    and @rates[at] + @sheet.unit.units <= @sheet.districts[at].protected_rate.units
}

fn LevyTable.name_and_rates(self, district: Size) -> Text {
  "{@sheet.districts[district].name.text} {@shown(@needed_rates[district])} {@shown(@rates[district])}"
}

data Budget { base: i128, request: i128, raised: i128, to_cap: i128, to_rounding: i128 }

fn LevyTable.budget(self, at: Size) -> Budget {
  var base: i128 = 0
  for position, area in @sheet.areas {
    if @sheet.districts[at].areas.has(position) { base += area.value.units }
  }

  request: i128 = @sheet.districts[at].request.units
  raised = base * @rates[at] / billion
  to_cap = base * @needed_rates[at] / billion - raised
  Budget {
    base,
    request,
    raised,
    to_cap,
    to_rounding: if base == 0 { 0 } else { request - raised - to_cap },
  }
}

// Returns the lines inside each panel, without the blank ones.
fn panels(screen: [Text]) -> List<List<Text>> {
  var found = List<List<Text>>(), lines = List<Text>()
  for line in screen {
    if line.starts_with("┌") or line.starts_with("╭") {
      lines.clear()
    } else if line.starts_with("└") or line.starts_with("╰") {
      found.push(lines)
    } else if not line.is_empty() {
      lines.push(line)
    }
  }

  found
}

test "the Districts tab has every rate and shortfall, and their totals" (
  sketch: Sketch,
  choice: u8,
) {
  table = LevyTable.of(sketch.worksheet())
  if table.rates.is_empty() { return }

  var rows: List<Text> = ["# District Request Needed Rate Shortfall Cause"]
  var raised: i128 = 0, requested: i128 = 0
  for at, district in table.sheet.districts {
    budget = table.budget(at)
    cause = if table.rates[at] < table.needed_rates[at] {
      " CAP"
    } else if budget.raised == budget.request {
      ""
    } else if budget.base == 0 {
      " no value"
    } else {
      " rounding"
    }

    mark = if table.protection(at).is_empty() { "" } else { " P" }
    rates = "{table.shown(table.needed_rates[at])} {table.shown(table.rates[at])}{mark}"
    shortfall = money(budget.request - budget.raised)
    rows.push(
      "{table.rank(at)} {district.name.text} {money(budget.request)} {rates} {shortfall}{cause}"
    )
    raised += budget.raised
    requested += budget.request
  }

  rows.push("In all, they raise ${money(raised)} and are short ${money(requested - raised)}.")
  selected = Int(choice) % table.rates.size
  var sentences = table.explanation(selected)
  if not table.protection(selected).is_empty() {
    below = if table.falls_below(selected) { ", but cut below its protected rate" } else { "" }
    sentences.insert(0, "Protected at {table.protection(selected)}{below}.")
  }

  var clerk = Clerk(table.sheet, large_screen)
  expect panels(clerk.press(down.repeat(selected))) == [rows, sentences]
}

fn LevyTable.explanation(self, at: Size) -> List<Text> {
  areas = @sheet.districts[at].areas
  budget = @budget(at)
  if areas.is_empty() {
    return ["Covers no area, so it raises nothing. Press Space to choose its areas."]
  }

  if budget.base == 0 {
    return ["Its areas have no taxable value, so it raises nothing."]
  }

  count = if areas.size == 1 { "1 area" } else { "{areas.size} areas" }
  to_cap = if @forced_by[at] is none { "nothing" } else { "${money(budget.to_cap)}" }
  sentences: List<Text> = [
    "Raises ${money(budget.raised)} on ${money(budget.base)} of value in {count}.",
    "Loses {to_cap} to the cap, and ${money(budget.to_rounding)} to rounding.",
  ]
  forcing = @forced_by[at] else return sentences

  var others = List<Text>()
  for position, area in @sheet.areas {
    if areas.has(position) and position != forcing { others.push(area.name.text) }
  }

  cut = @shown(@needed_rates[at] - @rates[at])
  reach = if areas.size == 1 { "" } else { " The cut also reaches {others.join(", ")}." }
  var reason = "Cut by {cut} to keep {@sheet.areas[forcing].name.text} within the cap."
  if @sheet.areas[forcing].value.units == 0 { reason.add(" That area has no taxable value.") }
  sharers = @covering(forcing)
    .filter(other => other != at and @rank(other) == @rank(at))
    .map(other => @sheet.districts[other].name.text)
  if sharers.is_empty() { return sentences + [reason + reach] }
  sentences + [reason, "Shares its rank there with {sharers.join(", ")}.{reach}"]
}

test "the Areas tab has the cap, and every area's combined rate and room" (
  sketch: Sketch,
  choice: u8,
) {
  table = LevyTable.of(sketch.worksheet())
  unit = table.sheet.unit.units
  var rows: List<Text> = ["Area Taxable value Needed Combined Room"]
  for at, area in table.sheet.areas {
    needed = table.covering(at).sum(district => table.needed_rates[district])
    combined = table.covering(at).sum(district => table.rates[district])
    var row =
      "{area.name.text} {money(area.value.units)} {table.shown(needed)} {table.shown(combined)}"
    if table.sheet.cap is some(cap) {
      row.add(" {table.shown(cap.units - combined)}")
      if combined + unit > cap.units { row.add(" AT CAP") }
    }

    rows.push(row)
  }

  selected = Int(choice) % table.sheet.areas.size
  var lines: List<Text> = ["District Needed Rate Cut forced by"]
  for district in table.covering(selected) {
    lines.push(
      table.name_and_rates(district) + match table.forced_by[district] {
        none => ""
        some(area) => if area == selected {
          " this area"
        } else {
          " {table.sheet.areas[area].name.text}"
        }
      }
    )
  }

  if lines.size == 1 { lines = ["None. Press Space to choose them."] }

  var clerk = Clerk(table.sheet, large_screen)
  screen = clerk.press("2{down.repeat(selected)}")
  expect panels(screen) == [rows, lines]
  cap = if table.sheet.cap is some(cap) { "Cap {table.shown(cap.units)}" } else { "No cap" }
  expect screen[0].ends_with("{cap}, unit {table.shown(unit)}, per $1,000")
}

fn LevyTable.bill_total(self, home: Home, rates: [i128]) -> i128 {
  exact = @covering(home.area).sum(district => rates[district]) * home.value.units
  exact / billion + if exact % billion * 2 >= billion { 1 } else { 0 }
}

fn LevyTable.bill_lines(self, home: Home) -> List<Text> {
  districts = @covering(home.area)
  if districts.is_empty() { return ["No district covers this home's area."] }

  exact = @rates.map(rate => rate * home.value.units)
  total = @bill_total(home, @rates)
  odd_cents = total - districts.sum(at => exact[at] / billion)
  in_turn = districts.sorted_by(at => (-(exact[at] % billion), at))
  taxes =
    districts.map(at => exact[at] / billion + if in_turn[..Int(odd_cents)].has(at) { 1 } else { 0 })

  // Start with every odd cent in the first half, and move them from the bottom until it's even.
  var firsts = taxes.map(tax => (tax + 1) / 2)
  for line in reverse 0..taxes.size {
    if firsts.sum() * 2 > total + 1 { firsts[line] = taxes[line] / 2 }
  }

  var lines: List<Text> = ["District Needed Rate Tax 1st half 2nd half"]
  for line, at in districts {
    figures = [taxes[line], firsts[line], taxes[line] - firsts[line]].map(cents => money(cents))
    lines.push("{@name_and_rates(at)} {figures.join(" ")}")
  }

  lines + ["Total ${money(total)} 1st half ${money((total + 1) / 2)} 2nd half ${money(total / 2)}"]
}

test "the Homes tab has what each home pays and saves, and every line of a bill" (
  sketch: Sketch,
  choice: u8,
) {
  table = LevyTable.of(sketch.worksheet())
  homes = table.sheet.homes
  if homes.is_empty() { return }

  var rows: List<Text> = ["Home Area Value With no cap Bill Saves"]
  for home in homes {
    uncapped = table.bill_total(home, table.needed_rates)
    total = table.bill_total(home, table.rates)
    figures = [i128(home.value.units), uncapped, total, uncapped - total].map(cents => money(cents))
    rows.push("{home.name.text} {table.sheet.areas[home.area].name.text} {figures.join(" ")}")
  }

  selected = Int(choice) % homes.size
  var clerk = Clerk(table.sheet, large_screen)
  expect panels(clerk.press("3{down.repeat(selected)}"))
    == [rows, table.bill_lines(homes[selected])]
}

test "the export has every digit of each district's figures" (sketch: Sketch) {
  table = LevyTable.of(sketch.worksheet())
  rows = csv.rows(rates_csv.encode(table), ',')
  expect rows.size == 1 + table.rates.size
  for at, district in table.sheet.districts {
    budget = table.budget(at)
    below = if table.falls_below(at) { ", below its protected rate" } else { "" }
    expect rows[at + 1] == [
      "{table.rank(at)}",
      district.name.text,
      plain_money(budget.base),
      plain_money(budget.request),
      table.shown(table.needed_rates[at]),
      table.shown(table.rates[at]),
      plain_money(budget.raised),
      plain_money(budget.request - budget.raised),
      plain_money(budget.to_cap),
      plain_money(budget.to_rounding),
      match table.forced_by[at] {
        some(area) if table.sheet.areas[area].value.units == 0 =>
          "Cut by the cap in {table.sheet.areas[area].name.text}, which has no taxable value{below}"
        some(area) => "Cut by the cap in {table.sheet.areas[area].name.text}{below}"
        none => if budget.base == 0 { "No taxable value" } else { "" }
      },
      table.protection(at),
    ]
  }
}

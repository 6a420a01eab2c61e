// The table of rates, and the reason for the selected district's shortfall.
import extra/term_ui as ui
import ./amounts { dollars, mills }
import ./app { App }
import ./cells { Row, name_column, number_column, word_column }
import ./levy_table { LevyTable }
import ./revenue { Revenue, Totals }

// This fits the example's longest explanation, and leaves room for all of its rows at 80 by 24.
const explanation_height = 9

pub fn show(edit app: App) {
  table = app.table
  ui.panel("Districts, first to be trimmed at the top", height: :fill, () => {
    if table.rates.is_empty() { return cells.hint("No districts yet. Press a to add one.") }
    columns = [
      number_column("#"),
      name_column("District"),
      number_column("Request"),
      number_column("Needed"),
      number_column("Rate"),
      word_column(""),
      number_column("Shortfall"),
      word_column("Cause"),
    ]
    app.selection.set_row(
      cells.table("districts", columns, table.rates.size, app.selection.row(), at => row(table, at))
    )
    ui.label(totals(table), style: cells.muted_style)
  })

  selected = app.selected_row() else return
  district = table.sheet.districts[selected]
  ui.panel(district.name.text, height: :fixed(explanation_height), padding: (1, 0), () => {
    if district.is_protected() { ui.text(protection(table, selected)) }
    for sentence in explanation(table, selected) { ui.text(sentence) }
  })
}

fn row(table: LevyTable, at: Size) -> Row {
  district = table.sheet.districts[at]
  Row {
    cells: [
      :text("{table.ranks[at]}"),
      :name(district.name),
      :text(dollars(district.request.units)),
      :text(mills(table.needed_rates[at], table.sheet.unit)),
      :text(mills(table.rates[at], table.sheet.unit)),
      :text(if district.is_protected() { "P" } else { "" }),
      :text(dollars(Revenue.of(table, at).shortfall)),
      :text(cause(table, at)),
    ],
    is_capped: table.forced_by[at] is not none,
  }
}

fn cause(table: LevyTable, at: Size) -> Str {
  require at < table.rates.size

  // Every shortfall has a cause, and the cap is blamed just where it lowered the rate.
  claim (result == "") == (Revenue.of(table, at).shortfall == 0)
  claim (result == "CAP") == (table.rates[at] < table.needed_rates[at])
  claim if result == "rounding" {
    Revenue.of(table, at).lost_to_rounding == Revenue.of(table, at).shortfall
  }

  claim if result == "no value" { table.bases[at] == 0 }

  if table.forced_by[at] is not none { return "CAP" }
  if Revenue.of(table, at).shortfall == 0 { return "" }
  if table.bases[at] == 0 { "no value" } else { "rounding" }
}

fn totals(table: LevyTable) -> Text {
  money = Totals.of(table)
  "In all, they raise ${dollars(money.raised)} and are short ${dollars(money.shortfall)}."
}

fn protection(table: LevyTable, at: Size) -> Text {
  rate = table.sheet.districts[at].protected_rate_text(table.sheet.unit)
  below = if table.is_below_protection(at) { ", but cut below its protected rate" } else { "" }
  "Protected at {rate}{below}."
}

fn explanation(table: LevyTable, at: Size) -> List<Text> {
  areas = table.sheet.districts[at].areas
  if areas.is_empty() {
    return ["Covers no area, so it raises nothing. Press Space to choose its areas."]
  }

  if table.bases[at] == 0 {
    return ["Its areas have no taxable value, so it raises nothing."]
  }

  money = Revenue.of(table, at)
  raises = "Raises ${dollars(money.raised)} on ${dollars(table.bases[at])} of value in {areas.size.with_noun("area", "areas")}."
  tightest = table.forced_by[at] else return [
    raises,
    "Loses nothing to the cap, and ${dollars(money.lost_to_rounding)} to rounding.",
  ]

  cut = mills(table.needed_rates[at] - table.rates[at], table.sheet.unit)
  others = areas.keys()
    .sorted()
    .filter(area => area != tightest)
    .map(area => table.sheet.areas[area].name.text)
  forcing = table.sheet.areas[tightest]
  no_value = if forcing.value == 0 { " That area has no taxable value." } else { "" }
  sharing = sharing_sentence(table, at, tightest)
  reach = if others.is_empty() { "" } else { " The cut also reaches {others.join(", ")}." }
  [
    raises,
    "Loses ${dollars(money.lost_to_cap)} to the cap, and ${dollars(money.lost_to_rounding)} to rounding.",
    "Cut by {cut} to keep {forcing.name.text} within the cap.{no_value}{sharing}{reach}",
  ]
}

// Names the others in a district's rank that cover an area, or is empty if there are none.
fn sharing_sentence(table: LevyTable, at: Size, area: Size) -> Text {
  names = table.sheet.districts_over(area)
    .filter(other => other != at and table.ranks[other] == table.ranks[at])
    .map(other => table.sheet.districts[other].name.text)
  if names.is_empty() { "" } else { "\nShares its rank there with {names.join(", ")}." }
}

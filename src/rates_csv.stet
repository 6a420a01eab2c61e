// The export: each district's rate and shortfall, for a spreadsheet.
import csv
import ./amounts { mills, plain_dollars }
import ./levy_table { LevyTable }
import ./revenue { Revenue }

const header: List<Text> = [
  "Trim order",
  "District",
  "Taxable value",
  "Request",
  "Needed per $1000",
  "Rate per $1000",
  "Raises",
  "Shortfall",
  "Lost to cap",
  "Lost to rounding",
  "Note",
  "Protected per $1000",
]

// Excel misreads accented names unless the file begins with this.
const byte_order_mark = "\u{feff}"

pub fn encode(table: LevyTable) -> Text {
  var writer = csv.Writer.for_people(',')
  writer.write_row(header)
  for at, district in table.sheet.districts {
    money = Revenue.of(table, at)
    writer.write_row([
      "{table.ranks[at]}",
      district.name.text,
      plain_dollars(table.bases[at]),
      plain_dollars(district.request.units),
      mills(table.needed_rates[at], table.sheet.unit),
      mills(table.rates[at], table.sheet.unit),
      plain_dollars(money.raised),
      plain_dollars(money.shortfall),
      plain_dollars(money.lost_to_cap),
      plain_dollars(money.lost_to_rounding),
      note(table, at),
      district.protected_rate_text(table.sheet.unit),
    ])
  }

  byte_order_mark + writer.take_text()
}

fn note(table: LevyTable, district: Size) -> Text {
  if table.forced_by[district] is some(area) {
    forcing = table.sheet.areas[area]
    no_value = if forcing.value == 0 { ", which has no taxable value" } else { "" }
    below = if table.is_below_protection(district) { ", below its protected rate" } else { "" }
    return "Cut by the cap in {forcing.name.text}{no_value}{below}"
  }

  if table.bases[district] == 0 { "No taxable value" } else { "" }
}

// The rates that a worksheet comes to, and what each district raises with them.
import ./amounts { Cents, Rate, Unit, Usd, rate_scale }
import ./worksheet { Area, District, Worksheet }

// The lists have an item for each of the sheet's districts. A table holds its own worksheet, so it
// can't be out of date.
pub type LevyTable {
  pub readonly sheet: Worksheet,
  // The taxable value of all the areas that the district covers.
  pub readonly bases: List<Cents>,
  // What the rate would be with no cap.
  pub readonly needed_rates: List<Rate>,
}
  claim @bases.size == @sheet.districts.size and @needed_rates.size == @bases.size
  claim every at, district in @sheet.districts { @bases[at] == base_of(district, @sheet.areas) }

  claim every at, district in @sheet.districts {
    is_rounded_down(@needed_rates[at], district.request.units, @bases[at], @sheet.unit.units)
  }

spec fn base_of(district: District, areas: [Area]) -> Int {
  district.areas.keys().sum(area => areas.get(area)?.value.units else 0)
}

// The rate is the most whole units that don't raise more than the request. With nothing to tax,
// it's zero.
spec fn is_rounded_down(rate: Int, request: Int, base: Int, unit: Int) -> Bool {
  if base <= 0 or unit <= 0 { return rate == 0 }
  rate >= 0 and rate % unit == 0 and rate * base <= request * rate_scale < (rate + unit) * base
}

pub fn LevyTable.of(take sheet: Worksheet) -> LevyTable {
  claim identical(result.sheet, old sheet)

  bases = sheet.districts.map(district => tax_base(district, sheet.areas))
  needed_rates = List.filled_by(
    bases.size,
    at => needed_rate(sheet.districts[at].request, bases[at], sheet.unit),
  )
  LevyTable { sheet, bases, needed_rates }
}

fn tax_base(district: District, areas: [Area]) -> Cents {
  claim result == base_of(district, areas) and result >= 0

  district.areas.keys().sum(area => i128(areas[area].value.units))
}

fn needed_rate(request: Usd, base: Cents, unit: Unit) -> Rate {
  require base >= 0
  claim is_rounded_down(result, request.units, base, unit.units)

  if base == 0 { return 0 }
  round_down(i128(request.units) * rate_scale / base, unit)
}

fn round_down(rate: Rate, unit: Unit) -> Rate { rate - rate % unit.units }

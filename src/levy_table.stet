// The rates that a worksheet comes to, and what each district raises with them.
import ./amounts { Cents, Rate, Unit, Usd, rate_scale }
import ./trimming { Trimmed, combined_from, round_down, was_full }
import ./worksheet { Area, District, Worksheet, are_ranks_of }

// The lists have an item for each of the sheet's districts. A table holds its own worksheet, so it
// can't be out of date.
pub type LevyTable {
  pub readonly sheet: Worksheet,
  // The number of the district's rank, from 1.
  pub readonly ranks: List<Int>,
  // The taxable value of all the areas that the district covers.
  pub readonly bases: List<Cents>,
  // What the rate would be with no cap.
  pub readonly needed_rates: List<Rate>,
  // The district's one rate, for all of its areas.
  pub readonly rates: List<Rate>,
  // If the district was cut, the area that forced it.
  pub readonly forced_by: List<Size?>,
}
  claim @sheet.districts.size == @bases.size == @needed_rates.size == @rates.size == @forced_by.size
  claim are_ranks_of(@sheet.districts, @ranks)
  claim every at, district in @sheet.districts { @bases[at] == base_of(district, @sheet.areas) }

  claim every at, district in @sheet.districts {
    is_rounded_down(@needed_rates[at], district.request.units, @bases[at], @sheet.unit.units)
  }

  claim every at, rate in @rates {
    0 <= rate <= @needed_rates[at] and rate % @sheet.unit.units == 0
  }

  // No area is over the cap.
  claim if @sheet.cap is some(cap) {
    every area in 0..@sheet.areas.size {
      combined_from(0, area, @sheet.districts, @rates) <= cap.units
    }
  }

  // A district is cut only if an area of its own was full at its turn, and the first such is named.
  claim every at, rate in @rates {
    match @forced_by[at] {
      none => rate == @needed_rates[at]
      some(area) => rate < @needed_rates[at]
        and @sheet.districts[at].areas.has(area)
        and @sheet.cap is some(cap)
        and was_full(
          area, at, @sheet.districts, @ranks, @needed_rates, @rates, cap.units, @sheet.unit.units,
        )
        and every other in @sheet.districts[at].areas {
          other >= area
            or not was_full(
              other, at, @sheet.districts, @ranks, @needed_rates, @rates, cap.units,
              @sheet.unit.units,
            )
        }
    }
  }

spec fn base_of(district: District, areas: [Area]) -> Int {
  district.areas.keys().sum(area => areas.get(area)?.value.units else 0)
}

// The rate is the most whole units that don't raise more than the request. With nothing to tax,
// it's zero.
spec fn is_rounded_down(rate: Int, request: Int, base: Int, unit: Int) -> Bool {
  if base <= 0 or unit <= 0 { return rate == 0 }
  rate >= 0 and rate % unit == 0 and rate * base <= request * rate_scale < (rate + unit) * base
}

pub fn LevyTable.of(take sheet: Worksheet) -> LevyTable {
  claim identical(result.sheet, old sheet)

  ranks = sheet.ranks()
  bases = sheet.districts.map(district => tax_base(district, sheet.areas))
  needed_rates = List.filled_by(
    bases.size,
    at => needed_rate(sheet.districts[at].request, bases[at], sheet.unit),
  )
  trimmed = match sheet.cap {
    some(cap) =>
      trimming.trim(sheet.districts, ranks, sheet.areas.size, needed_rates, cap, sheet.unit)
    none => Trimmed { rates: needed_rates, forced_by: List.filled(bases.size, none) }
  }

  LevyTable {
    sheet,
    ranks,
    bases,
    needed_rates,
    rates: trimmed.rates,
    forced_by: trimmed.forced_by,
  }
}

// No district is cut for an area where one of an earlier rank still collects anything.
pub proof fn nobody_is_cut_out_of_turn(table: LevyTable, earlier: Size, cut: Size, area: Size) {
  require earlier < cut < table.rates.size and table.forced_by[cut] == some(area)
  require table.ranks[earlier] < table.ranks[cut]
  require table.sheet.districts[earlier].areas.has(area)

  claim table.rates[earlier] == 0
}

fn tax_base(district: District, areas: [Area]) -> Cents {
  claim result == base_of(district, areas) and result >= 0

  district.areas.keys().sum(area => i128(areas[area].value.units))
}

fn needed_rate(request: Usd, base: Cents, unit: Unit) -> Rate {
  require base >= 0
  claim is_rounded_down(result, request.units, base, unit.units)

  if base == 0 { return 0 }
  round_down(i128(request.units) * rate_scale / base, unit)
}

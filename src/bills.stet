// A sample home's bill, with a line for each district that covers it.
import ./amounts { Cents, Rate, Usd, rate_scale }
import ./levy_table { LevyTable }
import ./trimming { combined_from }
import ./worksheet { District, Home }

// `taxes` has the amount for each of `districts`.
pub data Bill {
  districts: List<Size>,
  taxes: List<Cents>,
  total: Cents,
  total_without_cap: Cents,
  savings: Cents,
}

pub fn Bill.of(table: LevyTable, home: Home) -> Bill {
  require home.area < table.sheet.areas.size

  claim result.districts
    == range_list(0, table.rates.size).filter(at => table.sheet.districts[at].areas.has(home.area))
  claim result.taxes.size == result.districts.size and result.taxes.sum() == result.total
  claim every line, district in result.districts {
    is_within_a_cent(result.taxes[line], home.value.units * table.rates[district])
  }

  claim gives_odd_cents_in_turn(
    result.taxes,
    home.value.units,
    result.districts.map(at => table.rates[at]),
  )
  claim result.total == nearest_cent(
    home.value.units * combined_from(0, home.area, table.sheet.districts, table.rates)
  )

  // Nobody pays more than the cap's share of their home's value, to the nearest cent.
  claim if table.sheet.cap is some(cap) {
    result.total <= nearest_cent(home.value.units * cap.units)
  }

  claim result.total_without_cap == nearest_cent(
    home.value.units * combined_from(0, home.area, table.sheet.districts, table.needed_rates)
  )
  claim result.total + result.savings == result.total_without_cap

  // The cap never raises a bill, and saves nothing unless it cut one of the home's districts.
  claim result.savings >= 0
  claim if result.districts.all(at => table.forced_by[at] is none) { result.savings == 0 }

  districts = table.sheet.districts_over(home.area)
  rates = districts.map(at => table.rates[at])
  needed_rates = districts.map(at => table.needed_rates[at])
  proof covering_rates_add_up(home.area, table.sheet.districts, table.rates)
  proof covering_rates_add_up(home.area, table.sheet.districts, table.needed_rates)
  prove rates.sum() == combined_from(0, home.area, table.sheet.districts, table.rates)
  prove needed_rates.sum() == combined_from(0, home.area, table.sheet.districts, table.needed_rates)
  prove rates.sum() <= needed_rates.sum()
  prove home.value.units * rates.sum() <= home.value.units * needed_rates.sum()
  (taxes, total) = itemize(home.value, rates)
  (_, total_without_cap) = itemize(home.value, needed_rates)
  Bill { districts, taxes, total, total_without_cap, savings: total_without_cap - total }
}

// Adding the rates of just the districts over an area gives its combined rate.
proof fn covering_rates_add_up(area: Size, districts: [District], rates: [Rate]) {
  require rates.size == districts.size

  claim range_list(0, rates.size).filter(at => districts[at].areas.has(area)).sum(at => rates[at])
    == combined_from(0, area, districts, rates)

  filter_sum(range_list(0, rates.size), at => districts[at].areas.has(area), at => rates[at])
}

// `exact` is a value times a rate.
spec fn nearest_cent(exact: Int) -> Int { (exact + rate_scale / 2) / rate_scale }

spec fn is_within_a_cent(tax: Int, exact: Int) -> Bool {
  exact - rate_scale < tax * rate_scale < exact + rate_scale
}

// A line that's rounded up had a larger fraction of a cent than any that isn't, or an equal one and
// an earlier place.
spec fn gives_odd_cents_in_turn(taxes: [Cents], value: Int, rates: [Rate]) -> Bool {
  taxes.size == rates.size and every up in 0..rates.size {
    every down in 0..rates.size {
      if taxes[up] * rate_scale > value * rates[up]
          and taxes[down] * rate_scale <= value * rates[down] {
        comes_first(value * rates[up] % rate_scale, up, value * rates[down] % rate_scale, down)
      }
    }
  }
}

spec fn comes_first(fraction: Int, line: Int, other_fraction: Int, other_line: Int) -> Bool {
  fraction > other_fraction or (fraction == other_fraction and line < other_line)
}

// Returns the tax at each rate, and the total. Each line is rounded down, and then the cents that
// the total still needs go to the lines that lost the most, or in a tie to the first.
fn itemize(value: Usd, rates: [Rate]) -> (List<Cents>, Cents) {
  proved require every rate in rates { rate >= 0 }

  claim result.0.size == rates.size and result.0.sum() == result.1
  claim result.1 == nearest_cent(value.units * rates.sum())
  claim every line, rate in rates { is_within_a_cent(result.0[line], value.units * rate) }
  claim gives_odd_cents_in_turn(result.0, value.units, rates)

  var taxes = List<Cents>(), fractions = List<i128>()
  for line, rate in rates {
    invariant taxes.size == line and fractions.size == line
    invariant taxes.sum() * rate_scale + fractions.sum() == value.units * rates[..line].sum()
    invariant every done in 0..line {
      0 <= fractions[done] < rate_scale
        and taxes[done] * rate_scale + fractions[done] == value.units * rates[done]
    }

    exact = rate * value.units
    taxes.push(exact / rate_scale)
    fractions.push(exact % rate_scale)
  }

  total = taxes.sum() + (fractions.sum() + rate_scale / 2) / rate_scale
  while taxes.sum() < total {
    invariant taxes.size == rates.size and fractions.size == rates.size and taxes.sum() <= total
    invariant taxes.sum() * rate_scale + fractions.sum() == value.units * rates.sum()
    invariant every line in 0..rates.size {
      -rate_scale < fractions[line] < rate_scale
        and taxes[line] * rate_scale + fractions[line] == value.units * rates[line]
    }

    invariant every up in 0..rates.size {
      every down in 0..rates.size {
        if fractions[up] < 0 and fractions[down] >= 0 {
          comes_first(fractions[up] + rate_scale, up, fractions[down], down)
        }
      }
    }

    line = fractions.find_max_by(fraction => fraction) else panic("a bill with no lines is zero")
    taxes[line] += 1
    fractions[line] -= rate_scale
  }

  (taxes, total)
}

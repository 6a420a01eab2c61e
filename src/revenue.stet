// What a district raises at its rate, and where the rest of its request went.
import ./amounts { Cents, rate_scale }
import ./levy_table { LevyTable }

// A district with nothing to tax is short by its whole request, for neither of these two reasons.
pub data Revenue { raised: Cents, shortfall: Cents, lost_to_cap: Cents, lost_to_rounding: Cents }

pub fn Revenue.of(table: LevyTable, district: Size) -> Revenue {
  require district < table.rates.size

  claim result.raised == table.bases[district] * table.rates[district] / rate_scale
  claim result.raised + result.shortfall == table.sheet.districts[district].request.units
  claim result.raised + result.lost_to_cap
    == table.bases[district] * table.needed_rates[district] / rate_scale
  claim result.lost_to_cap + result.lost_to_rounding
    == if table.bases[district] > 0 { result.shortfall } else { 0 }

  // No district raises more than it asked for, and the cap isn't blamed unless it cut the rate.
  claim result.shortfall >= 0 and result.lost_to_cap >= 0 and result.lost_to_rounding >= 0
  claim if table.forced_by[district] is none { result.lost_to_cap == 0 }

  // A district that was cut is never shown as fully funded.
  claim if table.forced_by[district] is not none { result.shortfall > 0 }

  request: Cents = table.sheet.districts[district].request.units
  base = table.bases[district]
  raised = base * table.rates[district] / rate_scale
  without_cap = base * table.needed_rates[district] / rate_scale
  Revenue {
    raised,
    shortfall: request - raised,
    lost_to_cap: without_cap - raised,
    lost_to_rounding: if base > 0 { request - without_cap } else { 0 },
  }
}

// What all of the districts raise, and are short.
pub data Totals { raised: Cents, shortfall: Cents }

pub fn Totals.of(table: LevyTable) -> Totals {
  claim result.raised == range_list(0, table.rates.size).sum(at => raised_by(table, at))
  claim result.raised + result.shortfall
    == table.sheet.districts.sum(district => district.request.units)
  claim result.raised >= 0 and result.shortfall >= 0

  var raised: Cents = 0, shortfall: Cents = 0
  for at in 0..table.rates.size {
    invariant raised == range_list(0, at).sum(done => raised_by(table, done))
    invariant raised + shortfall
      == table.sheet.districts[..at].sum(district => district.request.units)

    money = Revenue.of(table, at)
    raised += money.raised
    shortfall += money.shortfall
  }

  Totals { raised, shortfall }
}

spec fn raised_by(table: LevyTable, district: Int) -> Int {
  (table.bases.get(district) else 0) * (table.rates.get(district) else 0) / rate_scale
}

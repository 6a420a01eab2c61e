// Trims rates, in the clerk's order, until every area is within the cap.
part rounds, levels

import ./amounts { Cap, Rate, Unit }
import ./worksheet { District }

// The sum of the rates in an area, of the district at position `first` and those after it.
pub spec fn combined_from(first: Int, area: Size, districts: [District], rates: [Rate]) -> Int {
  range_list(first, districts.size).sum(at => rate_in(area, at, districts, rates))
}

spec fn rate_in(area: Size, at: Int, districts: [District], rates: [Rate]) -> Int {
  if 0 <= at < districts.size and at < rates.size and districts[at].areas.has(area) {
    rates[at]
  } else {
    0
  }
}

// The area had no room for a unit at the turn on which this district was cut. That is, it ends up
// full, and every unit in it was handed out before that turn.
pub spec fn was_full(
  area: Size,
  at: Int,
  districts: [District],
  ranks: [Int],
  needed: [Rate],
  rates: [Rate],
  cap: Int,
  unit: Int,
) -> Bool {
  combined_from(0, area, districts, rates) + unit > cap and every other, district in districts {
    if district.areas.has(area) and rates[other] > 0 {
      precedes(
        Turn { district: other, rank: ranks[other], share: rates[other], part: needed[other] },
        Turn { district: at, rank: ranks[at], share: rates[at] + unit, part: needed[at] },
      )
    }
  }
}

// `forced_by` is the area that holds a district's rate down, or none if it wasn't cut.
pub data Trimmed { rates: List<Rate>, forced_by: List<Size?> }

// Cutting from the front of the order would cut too much, since a later cut that one area forces
// also frees room in others. So this starts from the back, and gives each rank all that fits in the
// room that's left.
pub fn trim(
  districts: [District],
  ranks: [Int],
  area_count: Size,
  needed: [Rate],
  cap: Cap,
  unit: Unit,
) -> Trimmed {
  require needed.size == districts.size
  proved require every rate in needed { rate >= 0 and rate % unit.units == 0 }
  proved require every district in districts {
    every area in district.areas { area < area_count }
  }

  claim result.rates.size == districts.size and result.forced_by.size == districts.size
  claim every area in 0..area_count { combined_from(0, area, districts, result.rates) <= cap.units }
  claim every at, rate in result.rates { 0 <= rate <= needed[at] and rate % unit.units == 0 }
  claim every at, rate in result.rates {
    match result.forced_by[at] {
      none => rate == needed[at]
      some(area) => rate < needed[at]
        and districts[at].areas.has(area)
        and was_full(area, at, districts, ranks, needed, result.rates, cap.units, unit.units)
        and every other in districts[at].areas {
          other >= area
            or not was_full(
              other, at, districts, ranks, needed, result.rates, cap.units, unit.units,
            )
        }
    }
  }

  round = hand_out(districts, ranks, needed, unit, List.filled(area_count, Rate(cap.units)))
  Trimmed { rates: round.shares, forced_by: round.forced_by }
}

pub fn round_down(rate: Rate, unit: Unit) -> Rate { rate - rate % unit.units }

// No rate is negative, so a sum that starts earlier in the order is at least as large.
pub proof fn earlier_rates_add(
  first: Int,
  later: Int,
  area: Size,
  districts: [District],
  rates: [Rate],
) {
  require 0 <= first <= later <= districts.size and every rate in rates { rate >= 0 }

  claim combined_from(first, area, districts, rates) >= combined_from(later, area, districts, rates)

  if first < later { earlier_rates_add(first + 1, later, area, districts, rates) }
}

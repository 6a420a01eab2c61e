// Trims rates, in the clerk's order, until every area is within the cap.
import ./amounts { Cap, Rate, Unit }
import ./worksheet { District }

// The sum of the rates in an area, of the district at position `first` and those after it.
pub spec fn combined_from(first: Int, area: Size, districts: [District], rates: [Rate]) -> Int {
  range_list(first, districts.size).sum(at => rate_in(area, at, districts, rates))
}

spec fn rate_in(area: Size, at: Int, districts: [District], rates: [Rate]) -> Int {
  if 0 <= at < districts.size and at < rates.size and districts[at].areas.has(area) {
    rates[at]
  } else {
    0
  }
}

// Of a district's areas, this one has the least room once that district and those after it have
// their rates, or in a tie is the first.
pub spec fn is_tightest(area: Size, at: Int, districts: [District], rates: [Rate]) -> Bool {
  0 <= at < districts.size and every other in districts[at].areas {
    combined_from(at, other, districts, rates) < combined_from(at, area, districts, rates)
      or (combined_from(at, other, districts, rates) == combined_from(at, area, districts, rates)
        and area <= other)
  }
}

// `forced_by` is the area that holds a district's rate down, or none if it wasn't cut.
pub data Trimmed { rates: List<Rate>, forced_by: List<Size?> }

// Cutting from the front of the order would cut too much, since a later cut that one area forces
// also frees room in others. So this starts from the back, and gives each district all that fits in
// the room that's left.
pub fn trim(
  districts: [District],
  area_count: Size,
  needed: [Rate],
  cap: Cap,
  unit: Unit,
) -> Trimmed {
  require needed.size == districts.size
  proved require every rate in needed { rate >= 0 and rate % unit.units == 0 }
  proved require every district in districts {
    every area in district.areas { area < area_count }
  }

  claim result.rates.size == districts.size and result.forced_by.size == districts.size
  claim every area in 0..area_count { combined_from(0, area, districts, result.rates) <= cap.units }
  claim every at, rate in result.rates { 0 <= rate <= needed[at] and rate % unit.units == 0 }
  claim every at, rate in result.rates {
    match result.forced_by[at] {
      none => rate == needed[at]
      some(area) => rate < needed[at]
        and districts[at].areas.has(area)
        and combined_from(at, area, districts, result.rates) + unit.units > cap.units
    }
  }

  claim every at, forced in result.forced_by {
    if forced is some(area) { is_tightest(area, at, districts, result.rates) }
  }

  var rates = List.filled(districts.size, Rate(0))
  var forced_by = List<Size?>.filled(districts.size, none)
  var room = List.filled(area_count, Rate(cap.units))
  for at, district in reverse districts {
    invariant every area in 0..area_count {
      0 <= room[area] == cap.units - combined_from(at, area, districts, rates)
    }

    (rate, tightest) = grant(district.areas, needed[at], unit, edit room)
    spec before = rates
    rates[at] = rate
    forced_by[at] = tightest
    proof one_more_rate(at, districts, before, rates)
  }

  Trimmed { rates, forced_by }
}

// Takes a district's rate out of the room in each of its areas. If the rate is less than it needs,
// this also returns the area with the least room.
fn grant(areas: Set<Size>, needed: Rate, unit: Unit, edit room: List<Rate>) -> (Rate, Size?) {
  proved require needed >= 0 and needed % unit.units == 0
  proved require every area in areas { area < room.size }
  proved require every left in room { left >= 0 }

  claim 0 <= result.0 <= needed and result.0 % unit.units == 0
  claim room.size == old room.size
  claim every area in 0..room.size {
    0 <= room[area] == (old room)[area] - if areas.has(area) { result.0 } else { 0 }
  }

  claim match result.1 {
    none => result.0 == needed
    some(area) => result.0 < needed and areas.has(area) and room[area] < unit.units
  }

  claim if result.1 is some(area) {
    every other in areas {
      room[area] < room[other] or (room[area] == room[other] and area <= other)
    }
  }

  tightest = areas.keys().min_by(area => (room[area], area)) else return (needed, none)
  prove every area in areas { room[tightest] <= room[area] }
  rate = if room[tightest] < needed { round_down(room[tightest], unit) } else { needed }
  for area in areas {
    invariant every other in 0..room.size {
      room[other]
        == (old room)[other] - if areas.has(other) and not _rest.has(other) { rate } else { 0 }
    }

    room[area] -= rate
  }

  (rate, if rate < needed { tightest } else { none })
}

pub fn round_down(rate: Rate, unit: Unit) -> Rate { rate - rate % unit.units }

// Setting one rate adds it to the sums that start there, and leaves the later sums alone.
proof fn one_more_rate(at: Int, districts: [District], before: [Rate], after: [Rate]) {
  require 0 <= at < districts.size
    and before.size == districts.size
    and after.size == districts.size
  require every later in at + 1..districts.size { after[later] == before[later] }

  claim every area: Size {
    every first in at + 1..=districts.size {
      combined_from(first, area, districts, after) == combined_from(first, area, districts, before)
    }
  }

  claim every area: Size {
    combined_from(at, area, districts, after)
      == rate_in(area, at, districts, after) + combined_from(at + 1, area, districts, before)
  }
}

// No rate is negative, so a sum that starts earlier in the order is at least as large.
pub proof fn earlier_rates_add(
  first: Int,
  later: Int,
  area: Size,
  districts: [District],
  rates: [Rate],
) {
  require 0 <= first <= later <= districts.size and every rate in rates { rate >= 0 }

  claim combined_from(first, area, districts, rates) >= combined_from(later, area, districts, rates)

  if first < later { earlier_rates_add(first + 1, later, area, districts, rates) }
}

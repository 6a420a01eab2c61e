// Trims rates, in the clerk's order, until every area is within the cap.
part turns, rounds, levels
part trimming_proofs/sums, trimming_proofs/turn_order, trimming_proofs/single_turns
part trimming_proofs/skipped_turns, trimming_proofs/two_rounds
part trimming_proofs/fairness, trimming_proofs/plain_order

import ./amounts { Cap, Rate, Unit }
import ./worksheet { District, are_ranks_of }

// The sum of the rates in an area, of the district at position `first` and those after it.
pub spec fn combined_from(first: Int, area: Size, districts: [District], rates: [Rate]) -> Int {
  range_list(first, districts.size).sum(at => rate_in(area, at, districts, rates))
}

spec fn rate_in(area: Size, at: Int, districts: [District], rates: [Rate]) -> Int {
  if 0 <= at < districts.size and at < rates.size and districts[at].areas.has(area) {
    rates[at]
  } else {
    0
  }
}

spec fn is_whole(rate: Int, unit: Int) -> Bool { unit > 0 and rate % unit == 0 }

// Of a district's areas, this one has the least room once that district and those after it have
// their rates, or in a tie is the first.
pub spec fn is_tightest(area: Size, at: Int, districts: [District], rates: [Rate]) -> Bool {
  0 <= at < districts.size and every other in districts[at].areas {
    combined_from(at, other, districts, rates) < combined_from(at, area, districts, rates)
      or (combined_from(at, other, districts, rates) == combined_from(at, area, districts, rates)
        and area <= other)
  }
}

// What trimming started from and came to. Each list has an item for each district.
pub spec data Outcome {
  districts: [District],
  ranks: [Int],
  protected: [Rate],
  needed: [Rate],
  cap: Int,
  unit: Int,
  rates: [Rate],
  forced_by: [Size?],
}

// A district is cut only if an area of its own was full at its turn, and the first such is named.
pub spec fn Outcome.follows_turns(self) -> Bool {
  every at, forced in @forced_by {
    if forced is some(area) {
      @districts[at].areas.has(area)
        and @was_full(area, at)
        and every other in @districts[at].areas { other >= area or not @was_full(other, at) }
    }
  }
}

// The area had no room at the turn for this district's next unit. That is, it ends up full, and
// every unit in it was handed out before that turn.
spec fn Outcome.was_full(self, area: Size, at: Int) -> Bool {
  combined_from(0, area, @districts, @rates) + @unit > @cap
    and every other, district in @districts {
      if district.areas.has(area) and @rates[other] > 0 { @is_served_before(other, at) }
    }
}

// The turn for the other district's last unit comes before the turn for this one's next.
spec fn Outcome.is_served_before(self, other: Int, at: Int) -> Bool {
  last = @rates[other]
  next = @rates[at] + @unit
  if (last <= @protected[other]) != (next <= @protected[at]) { return last <= @protected[other] }
  precedes(@turn(other, last), @turn(at, next))
}

// The turn at which a district would reach a rate, within the round that it falls in.
spec fn Outcome.turn(self, at: Int, rate: Int) -> Turn {
  protected = @protected[at]
  if rate <= protected {
    Turn { district: at, rank: @ranks[at], share: rate, part: protected }
  } else {
    Turn { district: at, rank: @ranks[at], share: rate - protected, part: @needed[at] - protected }
  }
}

// `forced_by` is the area that holds a district's rate down, or none if it wasn't cut.
pub data Trimmed { rates: List<Rate>, forced_by: List<Size?> }

// Cutting from the front of the order would cut too much, since a later cut that one area forces
// also frees room in others. So this hands out the room instead, from the back: first for the
// protected part of each needed rate, and then for the rest.
pub fn trim(
  districts: [District],
  ranks: [Int],
  area_count: Size,
  protected: [Rate],
  needed: [Rate],
  cap: Cap,
  unit: Unit,
) -> Trimmed {
  require districts.size == ranks.size == protected.size == needed.size
  proved require are_ranks_of(districts, ranks)
  proved require every at, rate in needed {
    0 <= protected[at] <= rate and protected[at] % unit.units == 0 and rate % unit.units == 0
  }

  proved require every district in districts {
    every area in district.areas { area < area_count }
  }

  claim result.rates.size == districts.size and result.forced_by.size == districts.size
  claim every area in 0..area_count { combined_from(0, area, districts, result.rates) <= cap.units }
  claim every at, rate in result.rates { 0 <= rate <= needed[at] and rate % unit.units == 0 }
  claim every at, rate in result.rates { (result.forced_by[at] is none) == (rate == needed[at]) }
  claim Outcome {
    districts,
    ranks,
    protected,
    needed,
    cap: cap.units,
    unit: unit.units,
    rates: result.rates,
    forced_by: result.forced_by,
  }.follows_turns()

  first = hand_out(districts, ranks, protected, unit, List.filled(area_count, Rate(cap.units)))

  // A district that was cut in the first round gets no turn in the second.
  unprotected = List.filled_by(districts.size, at => if first.forced_by[at] is none {
    needed[at] - protected[at]
  } else {
    0
  })

  second = hand_out(districts, ranks, unprotected, unit, first.room)
  rates = List.filled_by(districts.size, at => first.shares[at] + second.shares[at])
  forced_by = List.filled_by(districts.size, at => first.forced_by[at] else second.forced_by[at])

  proof rates_add(districts, first.shares, second.shares, rates)
  proof both_rounds_follow_turns(
    Outcome {
      districts,
      ranks,
      protected,
      needed,
      cap: cap.units,
      unit: unit.units,
      rates,
      forced_by,
    },
    first,
    second,
  )
  Trimmed { rates, forced_by }
}

pub fn round_down(rate: Rate, unit: Unit) -> Rate { rate - rate % unit.units }

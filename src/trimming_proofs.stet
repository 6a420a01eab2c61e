// The lemmas for trimming. None of this is compiled.
part of trimming

// Whole units

proof fn whole_units_differ(a: Int, b: Int, unit: Int) {
  require 0 <= a <= b and is_whole(a, unit) and is_whole(b, unit)

  claim is_whole(b - a, unit) and (a == b or a + unit <= b)
}

// The order of turns

proof fn more_comes_later(earlier: Turn, turn: Turn, later: Turn) {
  require later == Turn { ..turn, share: later.share }
    and later.share >= turn.share
    and earlier.part >= 0

  claim if precedes(earlier, turn) { precedes(earlier, later) }
}

proof fn level_parts_turns(below: Turn, above: Turn, level: Int, largest: Int) {
  require below.part > 0 and above.part > 0 and largest > 0 and below.rank == above.rank
  require below.share * largest <= level * below.part and level * above.part < above.share * largest

  claim precedes(below, above)
}

proof fn one_turn_to_a_level(share: Int, part: Int, level: Int, largest: Int, unit: Int) {
  require unit > 0 and part <= largest and level * part < share * largest

  claim (level + unit) * part < (share + unit) * largest
}

// A sort is only known to work if its order is valid, and no comparison overflows.
proof fn turns_can_be_sorted(round: Round, due: [Size], largest: Int) {
  spec unit = round.unit.units

  require every at in due {
    at < round.shares.size
      and round.is_waiting(at)
      and round.ranks[at] == round.ranks[due[0]]
      and round.parts[at] <= largest
      and (round.shares[at] + unit) * largest <= i128.max_value()
  }

  claim is_strict_weak_order(due, (first, second) => round.goes_before(first, second))
  claim every at in due { 0 <= round.shares[at] + unit <= i128.max_value() }
  claim every first in due {
    every second in due {
      0 <= (round.shares[first] + unit) * round.parts[second] <= i128.max_value()
    }
  } by {
    mul_monotonic(round.parts[second], largest, round.shares[first] + unit)
  }
}

proof fn sorted_turns_are_in_order(round: Round, due: [Size]) {
  require every at in due {
    at < round.shares.size and round.ranks[at] == round.ranks[due[0]]
  }

  require due.all_distinct(at => at)
  require every later, at in due {
    every earlier in 0..later { not round.goes_before(at, due[earlier]) }
  }

  claim round.is_in_order(due)
}

proof fn first_due_is_next(
  round: Round,
  due: [Size],
  start: Int,
  end: Int,
  level: Int,
  largest: Int,
) {
  require round.is_next_rank(start, end) and largest > 0
  require due.size > 0 and round.has_due(due, start, end, level, largest)

  claim every other in 0..round.shares.size {
    if other != due[0] and round.is_waiting(other) {
      precedes(round.next_turn(due[0]), round.next_turn(other))
    }
  }
}

proof fn rest_are_due(
  before: Round,
  after: Round,
  due: [Size],
  start: Int,
  end: Int,
  level: Int,
  largest: Int,
) {
  require before.is_next_rank(start, end) and after.has_same_inputs(before)
  require due.size > 0
    and before.has_due(due, start, end, level, largest)
    and not after.is_due(due[0], level, largest)
  require every other in 0..after.shares.size {
    other == due[0]
      or (after.shares[other] == before.shares[other]
        and after.forced_by[other] == before.forced_by[other])
  }

  claim after.has_due(due[1..], start, end, level, largest)
}

// The steps of a round

proof fn giving_conserves_room(before: Round, after: Round, at: Int, amount: Int) {
  require after.has_given(before, at, amount) and amount >= 0

  claim after.continues(before)

  prove every area in 0..after.room.size {
    combined_from(0, area, after.districts, after.shares)
      == combined_from(0, area, after.districts, before.shares)
        + if after.districts[at].areas.has(area) { amount } else { 0 }
  } by {
    sum_differs_at(
      range_list(0, after.districts.size),
      at,
      other => rate_in(area, other, after.districts, after.shares),
      other => rate_in(area, other, after.districts, before.shares),
    )
  }
}

proof fn giving_keeps_cuts(before: Round, after: Round, at: Int, amount: Int) {
  require after.has_given(before, at, amount)
    and before.may_gain(at, amount)
    and before.cuts_are_in_turn()

  claim after.cuts_are_in_turn()

  prove every cut, forced in after.forced_by {
    if forced is some(area) { after.is_first_full(area, cut) }
  } by {
    if forced is some(area) { giving_keeps_a_cut(before, after, at, amount, cut, area) }
  }
}

// A unit that comes after a cut doesn't go in the area that was named, and doesn't count as having
// filled another one in time.
proof fn giving_keeps_a_cut(
  before: Round,
  after: Round,
  at: Int,
  amount: Int,
  cut: Int,
  area: Size,
) {
  require after.has_given(before, at, amount) and (amount == 0 or amount >= after.unit.units)
  require 0 <= cut < after.shares.size and cut != at and before.is_first_full(area, cut)
  require precedes(before.next_turn(cut), before.next_turn(at))

  claim after.is_first_full(area, cut)
}

proof fn giving_keeps_gifts(before: Round, after: Round, at: Int, amount: Int) {
  require after.has_given(before, at, amount) and before.may_gain(at, amount)

  claim if before.gifts_are_in_turn()
      and (amount == 0 or every other in 0..after.shares.size {
        if other != at and after.is_waiting(other) {
          precedes(after.last_turn(at), after.next_turn(other))
        }
      }) {
    after.gifts_are_in_turn()
  }

  prove precedes(after.last_turn(at), after.next_turn(at))
  prove every served in 0..after.shares.size {
    if precedes(before.last_turn(served), before.next_turn(at)) {
      precedes(before.last_turn(served), after.next_turn(at))
    }
  } by {
    more_comes_later(before.last_turn(served), before.next_turn(at), after.next_turn(at))
  }
}

proof fn cutting_keeps_turns(before: Round, after: Round, at: Size, full: Size) {
  require after.has_same_inputs(before)
    and after.shares == before.shares
    and after.room == before.room
  require at < before.shares.size
    and after.forced_by == before.forced_by.with_item_at(at, some(full))
  require before.is_in_turn() and before.is_waiting(at)
  require every other in 0..before.shares.size {
    if other != at and before.is_waiting(other) {
      precedes(before.next_turn(at), before.next_turn(other))
    }
  }

  require before.districts[at].areas.has(full) and before.room[full] < before.unit.units
  require every area in before.districts[at].areas {
    area >= full or before.room[area] >= before.unit.units
  }

  claim after.is_in_turn() and after.continues(before)
}

// Levels

proof fn share_is_rounded_down(climb: Climb, at: Int, level: Int) {
  require 0 <= at < climb.parts.size and level >= 0

  claim climb.share_at(at, level) >= 0 and is_whole(climb.share_at(at, level), climb.unit.units)
  claim climb.share_at(at, level) * climb.largest
    <= level * climb.parts[at]
    < (climb.share_at(at, level) + climb.unit.units) * climb.largest
  claim if level <= climb.largest { climb.share_at(at, level) <= climb.parts[at] }
}

proof fn load_rises(climb: Climb, districts: [Size], low: Int, high: Int) {
  require 0 <= low <= high and every at in districts { at < climb.parts.size }

  claim climb.load(districts, low) <= climb.load(districts, high)
}

// The gains take each district of the rank that's waiting as near to the level as whole units can.
proof fn gains_reach_level(round: Round, start: Int, climb: Climb, level: Int, gains: [Rate]) {
  require 0 <= start <= round.shares.size - gains.size and gains.size == climb.parts.size
  require climb.unit == round.unit and 0 <= level <= climb.largest
  require every at, gain in gains {
    gain == climb.gain(at, level)
      and climb.shares[at] == round.shares[start + at]
      and climb.parts[at] == if round.is_waiting(start + at) { round.parts[start + at] } else { 0 }
  }

  claim every at, gain in gains {
    share = round.shares[start + at] + gain
    part = round.parts[start + at]
    (gain == 0 or (round.may_gain(start + at, gain) and share * climb.largest <= level * part))
      and if round.is_waiting(start + at) {
        level * part < (share + round.unit.units) * climb.largest
      }
  } by {
    share_is_rounded_down(climb, at, level)
    if gain > 0 {
      whole_units_differ(round.shares[start + at], climb.share_at(at, level), round.unit.units)
    }
  }
}

proof fn gains_fit(
  rank: [District],
  covering: Map<Size, List<Size>>,
  climb: Climb,
  level: Int,
  gains: [Rate],
  room: [Rate],
) {
  require lists_districts(covering, rank, rank.size) and gains.size == rank.size
  require every at, gain in gains { gain == climb.gain(at, level) }
  require every area, over in covering {
    area < room.size and climb.load(over, level) <= room[area]
  }

  require every left in room { left >= 0 }

  claim every area, left in room { combined_from(0, area, rank, gains) <= left }

  prove every area in 0..room.size {
    combined_from(0, area, rank, gains) == climb.load(covering.get(area) else [], level)
  } by {
    filter_sum(
      range_list(0, rank.size),
      at => rank[at].areas.has(area),
      at => climb.gain(at, level),
    )
    sum_same(
      range_list(0, rank.size),
      at => rate_in(area, at, rank, gains),
      at => if rank[at].areas.has(area) { climb.gain(at, level) } else { 0 },
    )
    spec over = range_list(0, rank.size).filter(at => rank[at].areas.has(area))
    prove (covering.get(area) else []) == over
    prove combined_from(0, area, rank, gains) == over.sum(at => climb.gain(at, level))
  }
}

proof fn first_rate_adds(at: Int, districts: [District], rates: [Rate]) {
  require 0 <= at < districts.size and every rate in rates { rate >= 0 }

  claim every area: Size {
    combined_from(at, area, districts, rates)
        == rate_in(area, at, districts, rates) + combined_from(at + 1, area, districts, rates)
      and combined_from(at + 1, area, districts, rates) >= 0
  }
}

// Each district of the rank that was below the level has risen to it.
proof fn rising_keeps_turns(
  before: Round,
  after: Round,
  start: Int,
  end: Int,
  level: Int,
  largest: Int,
) {
  require after.continues(before)
    and before.gifts_are_in_turn()
    and before.is_next_rank(start, end)
    and largest > 0
  require every at, share in after.shares {
    share == before.shares[at]
      or (start <= at < end
        and share > before.shares[at]
        and share * largest <= level * after.parts[at])
  }

  require every at in start..end {
    if after.is_waiting(at) { not after.is_due(at, level, largest) }
  }

  claim after.gifts_are_in_turn()

  prove every served, share in after.shares {
    every at in 0..after.shares.size {
      if share > 0 and after.is_waiting(at) {
        precedes(after.last_turn(served), after.next_turn(at))
      }
    }
  } by {
    if share == before.shares[served] {
      more_comes_later(before.last_turn(served), before.next_turn(at), after.next_turn(at))
    } else if at >= start {
      level_parts_turns(after.last_turn(served), after.next_turn(at), level, largest)
    }
  }
}

// The two rounds together

// The outcome is what these two rounds came to, one after the other.
spec fn Outcome.is_made_of(self, first: Round, second: Round) -> Bool {
  identical(first.districts, @districts)
    and identical(second.districts, @districts)
    and first.ranks == @ranks
    and second.ranks == @ranks
    and first.parts == @protected
    and first.unit.units == @unit
    and second.unit.units == @unit
    and first.room.size == second.room.size
    and @rates.size == @needed.size == @forced_by.size == @districts.size
    and (every at, rate in @rates {
      rate == first.shares[at] + second.shares[at]
        and if first.forced_by[at] is none {
          first.shares[at] == @protected[at]
            and second.parts[at] == @needed[at] - @protected[at]
            and @forced_by[at] == second.forced_by[at]
        } else {
          second.parts[at] == 0 and @forced_by[at] == first.forced_by[at]
        }
    })
    and every area, left in second.room {
      left == first.room[area] - combined_from(0, area, @districts, second.shares)
        and left == @cap - combined_from(0, area, @districts, @rates)
    }
}

proof fn rates_add(districts: [District], first: [Rate], second: [Rate], both: [Rate]) {
  require first.size == second.size == both.size
    and every at, rate in both { rate == first[at] + second[at] }

  claim every area: Size {
    combined_from(0, area, districts, both)
      == combined_from(0, area, districts, first) + combined_from(0, area, districts, second)
  }
}

proof fn rate_is_within_sum(at: Int, area: Size, districts: [District], rates: [Rate]) {
  require 0 <= at < districts.size == rates.size and every rate in rates { rate >= 0 }

  claim rate_in(area, at, districts, rates) <= combined_from(0, area, districts, rates)

  first_rate_adds(at, districts, rates)
}

// An area was full in the first round just if it ends up full with nothing from the second.
proof fn full_in_first_round(outcome: Outcome, first: Round, second: Round, area: Size, at: Int) {
  require outcome.is_made_of(first, second) and area < first.room.size
  require 0 <= at < first.shares.size and first.forced_by[at] is not none

  claim outcome.was_full(area, at) == first.was_full(area, at)

  prove every other in 0..first.shares.size {
    outcome.is_served_before(other, at)
      == (second.shares[other] == 0 and precedes(first.last_turn(other), first.next_turn(at)))
  }

  if first.was_full(area, at) {
    prove every other, district in outcome.districts {
      if district.areas.has(area) { second.shares[other] == 0 }
    } by {
      rate_is_within_sum(other, area, outcome.districts, second.shares)
    }

    prove combined_from(0, area, outcome.districts, second.shares) == 0
  } else if outcome.was_full(area, at) {
    prove every other in 0..first.shares.size {
      rate_in(area, other, outcome.districts, second.shares) == 0
    }
  }
}

proof fn both_rounds_follow_turns(outcome: Outcome, first: Round, second: Round) {
  require outcome.is_made_of(first, second)
    and first.names_first_full_areas()
    and second.names_first_full_areas()

  claim outcome.follows_turns()

  prove every at in 0..first.shares.size {
    every area in outcome.districts[at].areas {
      outcome.was_full(area, at)
        == if first.forced_by[at] is none {
          second.was_full(area, at)
        } else {
          first.was_full(area, at)
        }
    }
  } by {
    if first.forced_by[at] is not none { full_in_first_round(outcome, first, second, area, at) }
  }
}

pub proof fn earlier_turn_is_no_larger(outcome: Outcome, cut: Size, other: Size, area: Size) {
  spec protected = outcome.protected
  spec needed = outcome.needed
  spec rates = outcome.rates

  require outcome.districts.size
    == outcome.ranks.size
    == protected.size
    == needed.size
    == rates.size
    == outcome.forced_by.size
  require outcome.follows_turns() and cut < rates.size and other < rates.size
  require outcome.forced_by[cut] == some(area)
    and outcome.districts[other].areas.has(area)
    and outcome.ranks[other] == outcome.ranks[cut]
  require 0 <= protected[cut] <= needed[cut] and 0 <= protected[other] <= needed[other]
  require rates[cut] >= 0
    and is_whole(rates[cut], outcome.unit)
    and is_whole(protected[cut], outcome.unit)

  spec one_more = rates[cut] + outcome.unit
  claim if rates[cut] < protected[cut] {
    rates[other] * protected[cut] <= one_more * protected[other]
  } else {
    (rates[other] - protected[other]) * (needed[cut] - protected[cut])
      <= (one_more - protected[cut]) * (needed[other] - protected[other])
  }

  prove rates[other] <= 0 or outcome.is_served_before(other, cut)
  if rates[cut] < protected[cut] { whole_units_differ(rates[cut], protected[cut], outcome.unit) }
}

// An order with no shared rank and no protection

spec fn Outcome.is_plain(self) -> Bool {
  @districts.size
      == @ranks.size
      == @protected.size
      == @needed.size
      == @rates.size
      == @forced_by.size
    and every at, rate in @rates {
      @ranks[at] == at + 1
        and @protected[at] == 0
        and 0 <= rate <= @needed[at]
        and is_whole(rate, @unit)
    }
}

proof fn sum_is_whole(first: Int, area: Size, districts: [District], rates: [Rate], unit: Int) {
  require 0 <= first <= districts.size and unit > 0
  require every rate in rates { rate >= 0 and is_whole(rate, unit) }

  claim combined_from(first, area, districts, rates) >= 0
    and is_whole(combined_from(first, area, districts, rates), unit)

  if first < districts.size { sum_is_whole(first + 1, area, districts, rates, unit) }
}

proof fn full_in_plain_order(outcome: Outcome, area: Size, at: Int) {
  require outcome.is_plain()
    and 0 <= at < outcome.rates.size
    and outcome.rates[at] < outcome.needed[at]
  require combined_from(0, area, outcome.districts, outcome.rates) <= outcome.cap

  claim outcome.was_full(area, at)
    == (combined_from(at, area, outcome.districts, outcome.rates) + outcome.unit > outcome.cap)

  spec districts = outcome.districts
  spec rates = outcome.rates
  prove every other, rate in rates {
    if rate > 0 { outcome.is_served_before(other, at) == (other >= at) }
  }

  if outcome.was_full(area, at) {
    prove every earlier in 0..at { rate_in(area, earlier, districts, rates) == 0 }
    prove combined_from(0, area, districts, rates) == combined_from(at, area, districts, rates)
  } else if combined_from(at, area, districts, rates) + outcome.unit > outcome.cap {
    earlier_rates_add(0, at, area, districts, rates)
    prove every earlier in 0..at { rate_in(area, earlier, districts, rates) == 0 } by {
      earlier_rates_add(0, earlier, area, districts, rates)
      first_rate_adds(earlier, districts, rates)
      earlier_rates_add(earlier + 1, at, area, districts, rates)
      whole_units_differ(0, rates[earlier], outcome.unit)
    }

    prove outcome.was_full(area, at)
  }
}

pub proof fn plain_order_names_tightest(outcome: Outcome, at: Size, area: Size) {
  require outcome.is_plain() and outcome.follows_turns()
  require at < outcome.rates.size
    and outcome.rates[at] < outcome.needed[at]
    and outcome.forced_by[at] == some(area)
  require every other in outcome.districts[at].areas {
    combined_from(0, other, outcome.districts, outcome.rates) <= outcome.cap
  }

  claim combined_from(at, area, outcome.districts, outcome.rates) + outcome.unit > outcome.cap
  claim is_tightest(area, at, outcome.districts, outcome.rates)

  spec districts = outcome.districts
  spec rates = outcome.rates
  spec most = combined_from(at, area, districts, rates)
  full_in_plain_order(outcome, area, at)
  sum_is_whole(at, area, districts, rates, outcome.unit)
  prove every other in districts[at].areas {
    combined_from(at, other, districts, rates) < most
      or (combined_from(at, other, districts, rates) == most and area <= other)
  } by {
    earlier_rates_add(0, at, other, districts, rates)
    sum_is_whole(at, other, districts, rates, outcome.unit)
  }
}

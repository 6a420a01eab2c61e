// Why the round for protected parts, and then the one for the rest, follow the turns together.
part of trimming

// The outcome is what these two rounds came to, one after the other.
spec fn Outcome.is_made_of(self, first: Round, second: Round) -> Bool {
  identical(first.districts, @districts)
    and identical(second.districts, @districts)
    and first.ranks == @ranks
    and second.ranks == @ranks
    and first.parts == @protected
    and first.unit.units == @unit
    and second.unit.units == @unit
    and first.room.size == second.room.size
    and @rates.size == @needed.size == @forced_by.size == @districts.size
    and (every at, rate in @rates {
      rate == first.shares[at] + second.shares[at]
        and if first.forced_by[at] is none {
          first.shares[at] == @protected[at]
            and second.parts[at] == @needed[at] - @protected[at]
            and @forced_by[at] == second.forced_by[at]
        } else {
          second.parts[at] == 0 and @forced_by[at] == first.forced_by[at]
        }
    })
    and every area, left in second.room {
      left == first.room[area] - combined_from(0, area, @districts, second.shares)
        and left == @cap - combined_from(0, area, @districts, @rates)
    }
}

// An area was full in the first round just if it ends up full with nothing from the second.
proof fn full_in_first_round(outcome: Outcome, first: Round, second: Round, area: Size, at: Int) {
  require outcome.is_made_of(first, second) and area < first.room.size
  require 0 <= at < first.shares.size and first.forced_by[at] is not none

  claim outcome.was_full(area, at) == first.was_full(area, at)

  prove every other in 0..first.shares.size {
    outcome.is_served_before(other, at)
      == (second.shares[other] == 0 and precedes(first.last_turn(other), first.next_turn(at)))
  }

  if first.was_full(area, at) {
    prove every other, district in outcome.districts {
      if district.areas.has(area) { second.shares[other] == 0 }
    } by {
      rate_is_within_sum(other, area, outcome.districts, second.shares)
    }

    prove combined_from(0, area, outcome.districts, second.shares) == 0
  } else if outcome.was_full(area, at) {
    prove every other in 0..first.shares.size {
      rate_in(area, other, outcome.districts, second.shares) == 0
    }
  }
}

proof fn both_rounds_follow_turns(outcome: Outcome, first: Round, second: Round) {
  require outcome.is_made_of(first, second)
    and first.names_first_full_areas()
    and second.names_first_full_areas()

  claim outcome.follows_turns()

  prove every at in 0..first.shares.size {
    every area in outcome.districts[at].areas {
      outcome.was_full(area, at)
        == if first.forced_by[at] is none {
          second.was_full(area, at)
        } else {
          first.was_full(area, at)
        }
    }
  } by {
    if first.forced_by[at] is not none { full_in_first_round(outcome, first, second, area, at) }
  }
}

// Why following the turns shares a cut fairly within a rank.
part of trimming

pub proof fn earlier_turn_is_no_larger(outcome: Outcome, cut: Size, other: Size, area: Size) {
  spec protected = outcome.protected
  spec needed = outcome.needed
  spec rates = outcome.rates

  require outcome.districts.size
    == outcome.ranks.size
    == protected.size
    == needed.size
    == rates.size
    == outcome.forced_by.size
  require outcome.follows_turns() and cut < rates.size and other < rates.size
  require outcome.forced_by[cut] == some(area)
    and outcome.districts[other].areas.has(area)
    and outcome.ranks[other] == outcome.ranks[cut]
  require 0 <= protected[cut] <= needed[cut] and 0 <= protected[other] <= needed[other]
  require rates[cut] >= 0
    and is_whole(rates[cut], outcome.unit)
    and is_whole(protected[cut], outcome.unit)

  spec one_more = rates[cut] + outcome.unit
  claim if rates[cut] < protected[cut] {
    rates[other] * protected[cut] <= one_more * protected[other]
  } else {
    (rates[other] - protected[other]) * (needed[cut] - protected[cut])
      <= (one_more - protected[cut]) * (needed[other] - protected[other])
  }

  prove rates[other] <= 0 or outcome.is_served_before(other, cut)
  if rates[cut] < protected[cut] { whole_units_differ(rates[cut], protected[cut], outcome.unit) }
}

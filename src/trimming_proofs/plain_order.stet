// Why the tightest area is the one that's named, if no rank is shared and no rate is protected.
part of trimming

spec fn Outcome.is_plain(self) -> Bool {
  @districts.size
      == @ranks.size
      == @protected.size
      == @needed.size
      == @rates.size
      == @forced_by.size
    and every at, rate in @rates {
      @ranks[at] == at + 1
        and @protected[at] == 0
        and 0 <= rate <= @needed[at]
        and is_whole(rate, @unit)
    }
}

proof fn full_in_plain_order(outcome: Outcome, area: Size, at: Int) {
  require outcome.is_plain()
    and 0 <= at < outcome.rates.size
    and outcome.rates[at] < outcome.needed[at]
  require combined_from(0, area, outcome.districts, outcome.rates) <= outcome.cap

  claim outcome.was_full(area, at)
    == (combined_from(at, area, outcome.districts, outcome.rates) + outcome.unit > outcome.cap)

  spec districts = outcome.districts
  spec rates = outcome.rates
  prove every other, rate in rates {
    if rate > 0 { outcome.is_served_before(other, at) == (other >= at) }
  }

  if outcome.was_full(area, at) {
    prove every earlier in 0..at { rate_in(area, earlier, districts, rates) == 0 }
    prove combined_from(0, area, districts, rates) == combined_from(at, area, districts, rates)
  } else if combined_from(at, area, districts, rates) + outcome.unit > outcome.cap {
    earlier_rates_add(0, at, area, districts, rates)
    prove every earlier in 0..at { rate_in(area, earlier, districts, rates) == 0 } by {
      earlier_rates_add(0, earlier, area, districts, rates)
      first_rate_adds(earlier, districts, rates)
      earlier_rates_add(earlier + 1, at, area, districts, rates)
      whole_units_differ(0, rates[earlier], outcome.unit)
    }

    prove outcome.was_full(area, at)
  }
}

pub proof fn plain_order_names_tightest(outcome: Outcome, at: Size, area: Size) {
  require outcome.is_plain() and outcome.follows_turns()
  require at < outcome.rates.size
    and outcome.rates[at] < outcome.needed[at]
    and outcome.forced_by[at] == some(area)
  require every other in outcome.districts[at].areas {
    combined_from(0, other, outcome.districts, outcome.rates) <= outcome.cap
  }

  claim combined_from(at, area, outcome.districts, outcome.rates) + outcome.unit > outcome.cap
  claim is_tightest(area, at, outcome.districts, outcome.rates)

  spec districts = outcome.districts
  spec rates = outcome.rates
  spec most = combined_from(at, area, districts, rates)
  full_in_plain_order(outcome, area, at)
  sum_is_whole(at, area, districts, rates, outcome.unit)
  prove every other in districts[at].areas {
    combined_from(at, other, districts, rates) < most
      or (combined_from(at, other, districts, rates) == most and area <= other)
  } by {
    sum_is_whole(at, other, districts, rates, outcome.unit)
  }
}

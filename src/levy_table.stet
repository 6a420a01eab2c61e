// The rates that a worksheet comes to, and what each district raises with them.
import ./amounts { Cents, Rate, Unit, Usd, rate_scale }
import ./trimming { Outcome, Trimmed, combined_from, is_tightest, round_down }
import ./worksheet { Area, District, Worksheet, are_ranks_of }

// The lists have an item for each of the sheet's districts. A table holds its own worksheet, so it
// can't be out of date.
pub type LevyTable {
  pub readonly sheet: Worksheet,
  // The number of the district's rank, from 1.
  pub readonly ranks: List<Int>,
  // The taxable value of all the areas that the district covers.
  pub readonly bases: List<Cents>,
  // What the rate would be with no cap.
  pub readonly needed_rates: List<Rate>,
  // How much of the needed rate is served before any district's unprotected part.
  pub readonly protected_parts: List<Rate>,
  // The district's one rate, for all of its areas.
  pub readonly rates: List<Rate>,
  // If the district was cut, the area that forced it.
  pub readonly forced_by: List<Size?>,
}
  claim @sheet.districts.size == @bases.size == @needed_rates.size == @rates.size == @forced_by.size
  claim are_ranks_of(@sheet.districts, @ranks)
  claim every at, district in @sheet.districts { @bases[at] == base_of(district, @sheet.areas) }

  claim every at, district in @sheet.districts {
    is_rounded_down(@needed_rates[at], district.request.units, @bases[at], @sheet.unit.units)
  }

  // It's the most whole units that pass neither the protected rate nor the needed one.
  claim @protected_parts.size == @rates.size and every at, part in @protected_parts {
    0
        <= part
        <= min(@sheet.districts[at].protected_rate.units, @needed_rates[at])
        < part + @sheet.unit.units
      and part % @sheet.unit.units == 0
  }

  claim every at, rate in @rates {
    0 <= rate <= @needed_rates[at] and rate % @sheet.unit.units == 0
  }

  // No area is over the cap.
  claim if @sheet.cap is some(cap) {
    every area in 0..@sheet.areas.size {
      combined_from(0, area, @sheet.districts, @rates) <= cap.units
    }
  }

  claim every at, rate in @rates { (@forced_by[at] is none) == (rate == @needed_rates[at]) }
  claim match @sheet.cap {
    some(cap) => Outcome {
      districts: @sheet.districts,
      ranks: @ranks,
      protected: @protected_parts,
      needed: @needed_rates,
      cap: cap.units,
      unit: @sheet.unit.units,
      rates: @rates,
      forced_by: @forced_by,
    }.follows_turns()
    none => @rates == @needed_rates
  }

spec fn base_of(district: District, areas: [Area]) -> Int {
  district.areas.keys().sum(area => areas.get(area)?.value.units else 0)
}

// The rate is the most whole units that don't raise more than the request. With nothing to tax,
// it's zero.
spec fn is_rounded_down(rate: Int, request: Int, base: Int, unit: Int) -> Bool {
  if base <= 0 or unit <= 0 { return rate == 0 }
  rate >= 0 and rate % unit == 0 and rate * base <= request * rate_scale < (rate + unit) * base
}

pub fn LevyTable.of(take sheet: Worksheet) -> LevyTable {
  claim identical(result.sheet, old sheet)

  ranks = sheet.ranks()
  bases = sheet.districts.map(district => tax_base(district, sheet.areas))
  needed_rates = List.filled_by(
    bases.size,
    at => needed_rate(sheet.districts[at].request, bases[at], sheet.unit),
  )
  protected_parts = List.filled_by(
    bases.size,
    at => min(round_down(sheet.districts[at].protected_rate.units, sheet.unit), needed_rates[at]),
  )
  trimmed = match sheet.cap {
    some(cap) => trimming.trim(
      sheet.districts, ranks, sheet.areas.size, protected_parts, needed_rates, cap, sheet.unit,
    )
    none => Trimmed { rates: needed_rates, forced_by: List.filled(bases.size, none) }
  }

  LevyTable {
    sheet,
    ranks,
    bases,
    needed_rates,
    protected_parts,
    rates: trimmed.rates,
    forced_by: trimmed.forced_by,
  }
}

pub fn LevyTable.is_below_protection(self, at: Size) -> Bool { @rates[at] < @protected_parts[at] }

// No district is cut for an area where one of an earlier rank keeps more than its protected part.
// If the cut reaches its own protected part, that one keeps nothing.
pub proof fn nobody_is_cut_out_of_turn(table: LevyTable, earlier: Size, cut: Size, area: Size) {
  require earlier < cut < table.rates.size and table.forced_by[cut] == some(area)
  require table.ranks[earlier] < table.ranks[cut]
  require table.sheet.districts[earlier].areas.has(area)

  claim table.rates[earlier] <= table.protected_parts[earlier]
  claim if table.rates[cut] < table.protected_parts[cut] { table.rates[earlier] == 0 }
}

// No district is cut while all of its areas have room for another unit.
pub proof fn no_cut_is_needless(table: LevyTable, cut: Size) {
  require cut < table.rates.size and table.rates[cut] < table.needed_rates[cut]

  claim table.sheet.cap is some(cap) and any area in table.sheet.districts[cut].areas {
    combined_from(0, area, table.sheet.districts, table.rates) + table.sheet.unit.units > cap.units
  }
}

// No district is below its protected part while one in its named area is above its own.
pub proof fn protected_parts_come_first(table: LevyTable, cut: Size, other: Size) {
  require cut < table.rates.size and other < table.rates.size
  require table.rates[cut] < table.protected_parts[cut]

  claim table.forced_by[cut] is some(area)
    and if table.sheet.districts[other].areas.has(area) {
      table.rates[other] <= table.protected_parts[other]
    }
}

// In the named area, no other of the rank keeps a larger fraction of that round's part than the cut
// district would with one more unit.
pub proof fn a_cut_is_shared_fairly(table: LevyTable, cut: Size, other: Size, area: Size) {
  require cut < table.rates.size and other < table.rates.size and table.forced_by[cut] == some(area)
  require table.ranks[other] == table.ranks[cut] and table.sheet.districts[other].areas.has(area)

  spec protected = table.protected_parts
  spec needed = table.needed_rates
  spec one_more = table.rates[cut] + table.sheet.unit.units
  claim if table.rates[cut] < protected[cut] {
    table.rates[other] * protected[cut] <= one_more * protected[other]
  } else {
    (table.rates[other] - protected[other]) * (needed[cut] - protected[cut])
      <= (one_more - protected[cut]) * (needed[other] - protected[other])
  }

  if table.sheet.cap is some(cap) {
    trimming.earlier_turn_is_no_larger(table.outcome(cap.units), cut, other, area)
  }
}

// With no shared rank and no protection, a district takes all the room that the later ones leave
// it, and the area that's named is the one where they leave the least.
pub proof fn a_plain_order_names_the_tightest_area(table: LevyTable, cut: Size, area: Size) {
  require every district in table.sheet.districts {
    not district.joins_above and not district.is_protected()
  }

  require cut < table.rates.size and table.forced_by[cut] == some(area)

  claim table.sheet.cap is some(cap)
    and combined_from(cut, area, table.sheet.districts, table.rates) + table.sheet.unit.units
      > cap.units
  claim is_tightest(area, cut, table.sheet.districts, table.rates)

  if table.sheet.cap is some(cap) {
    trimming.plain_order_names_tightest(table.outcome(cap.units), cut, area)
  }
}

spec fn LevyTable.outcome(self, cap: Int) -> Outcome {
  Outcome {
    districts: @sheet.districts,
    ranks: @ranks,
    protected: @protected_parts,
    needed: @needed_rates,
    cap,
    unit: @sheet.unit.units,
    rates: @rates,
    forced_by: @forced_by,
  }
}

fn tax_base(district: District, areas: [Area]) -> Cents {
  claim result == base_of(district, areas) and result >= 0

  district.areas.keys().sum(area => i128(areas[area].value.units))
}

fn needed_rate(request: Usd, base: Cents, unit: Unit) -> Rate {
  require base >= 0
  claim is_rounded_down(result, request.units, base, unit.units)

  if base == 0 { return 0 }
  round_down(i128(request.units) * rate_scale / base, unit)
}

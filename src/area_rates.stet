// What the rates of the districts over an area come to, and how near that is to the cap.
import ./amounts { Rate }
import ./levy_table { LevyTable }
import ./trimming { combined_from }

// `needed` is what `combined` would be with no cap. `room` is none if there's no cap.
pub data AreaRates { needed: Rate, combined: Rate, room: Rate?, is_at_cap: Bool }

pub fn AreaRates.of(table: LevyTable, area: Size) -> AreaRates {
  require area < table.sheet.areas.size

  claim result.needed == combined_from(0, area, table.sheet.districts, table.needed_rates)
  claim result.combined == combined_from(0, area, table.sheet.districts, table.rates)
  claim match table.sheet.cap {
    some(cap) => result.room is some(left)
      and result.combined + left == cap.units
      and result.is_at_cap == (result.combined + table.sheet.unit.units > cap.units)
    none => result.room is none and not result.is_at_cap
  }

  // No area is shown as over the cap, or as paying more because of it.
  claim if result.room is some(left) { left >= 0 }
  claim 0 <= result.combined <= result.needed

  // An area that's blamed for a cut is always marked.
  claim if table.forced_by.has(some(area)) { result.is_at_cap }

  prove every first in 0..table.rates.size {
    combined_from(0, area, table.sheet.districts, table.rates)
      >= combined_from(first, area, table.sheet.districts, table.rates)
  } by {
    trimming.earlier_rates_add(0, first, area, table.sheet.districts, table.rates)
  }

  covering = table.sheet.districts_over(area)
  combined = covering.sum(district => table.rates[district])
  room = table.sheet.cap.map(cap => cap.units - combined)
  AreaRates {
    needed: covering.sum(district => table.needed_rates[district]),
    combined,
    room,
    is_at_cap: room is some(left) and left < table.sheet.unit.units,
  }
}

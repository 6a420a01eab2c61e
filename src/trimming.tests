// Compares the rates with handing out one unit at a time. Don't call the program's helpers for
// that.
import random
import ./amounts { Dollars, Mills }
import ./counties { Sketch, named }
import ./levy_table { LevyTable }
import ./worksheet { Area, Worksheet }

fn handed_out_singly(sheet: Worksheet, needed: [Rate], cap: Rate) -> Trimmed {
  unit = sheet.unit.units
  var ranks = List<List<Size>>(), protected = List<Rate>(), unprotected = List<Rate>()
  for at, district in sheet.districts {
    if district.joins_above { ranks[ranks.size - 1].push(at) } else { ranks.push([at]) }
    protected.push(min(Rate(district.protected_rate.units / unit * unit), needed[at]))
    unprotected.push(needed[at] - protected[at])
  }

  var rates = List.filled(needed.size, Rate(0)), forced_by = List<Size?>.filled(needed.size, none)
  var combined = List.filled(sheet.areas.size, Rate(0))
  for parts in [protected, unprotected] {
    var given = List.filled(needed.size, Rate(0))
    for rank in ranks.reversed() {
      while next_turn(rank.filter(at => forced_by[at] is none), given, parts, unit) is some(at) {
        for area in reverse 0..combined.size {
          if combined[area] + unit > cap and sheet.districts[at].areas.has(area) {
            forced_by[at] = area
          }
        }

        if forced_by[at] is not none { continue }
        given[at] += unit
        rates[at] += unit
        for area in sheet.districts[at].areas { combined[area] += unit }
      }
    }
  }

  Trimmed { rates, forced_by }
}

fn next_turn(uncut: [Size], given: [Rate], parts: [Rate], unit: Int) -> Size? {
  var next: Size? = none
  for at in uncut {
    if given[at] == parts[at] { continue }
    best = next else at
    if (given[at] + unit) * parts[best] <= (given[best] + unit) * parts[at] { next = at }
  }

  next
}

fn compare(sheet: Worksheet) {
  cap = sheet.cap else return
  table = LevyTable.of(sheet)
  expect Trimmed { rates: table.rates, forced_by: table.forced_by }
    == handed_out_singly(sheet, table.needed_rates, cap.units)
}

// The model's time goes by how many units fit under the cap.
const most_units = 30_000

test "the rates and the named areas are as if units were handed out singly" (sketch: Sketch) {
  var sheet = sketch.worksheet()
  if sheet.cap is some(cap) and cap.units / sheet.unit.units > most_units {
    sheet.unit = Mills.units(cap.units.ceil_div(most_units))
  }

  compare(sheet)
}

// Each district needs a few whole mills, so turns often tie, and areas fill up at almost the same
// turn.
fn crowded_county(seed: u64) -> Worksheet {
  var rng = random.new(seed), sheet = Worksheet.new()
  sheet.cap = Mills.units(rng.between(0, 60) * 500_000)
  sheet.unit = 1
  for at in 0..rng.between(1, 8) {
    sheet.put_area(none, Area { name: named("Area {at}"), value: 1000 })
  }

  for at in 0..rng.between(1, 12) {
    var covered = List.filled_by(sheet.areas.size, area => area).filter(_ => rng.chance(0.4))
    rng.shuffle(edit covered)
    sheet.put_district(
      none,
      named("District {at}"),
      Dollars.units(rng.between(0, 16) * covered.size * 100),
    )
    for area in covered { sheet.set_coverage(at, area, true) }
    if at > 0 and rng.chance(0.75) { sheet.toggle_sharing(at) }
    if rng.chance(0.4) { sheet.protect(at, Mills.units(rng.between(1, 24) * 500_000)) }
  }

  sheet
}

test "so they are in a county that's full of ties" {
  for seed in 0..3000 { compare(crowded_county(u64(seed))) }
}

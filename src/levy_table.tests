import ./counties { Sketch, county, small_county, with_sharing }

// Rates are counted in millionths of a mill.
const mill = 1_000_000

test "a rate is the request over the value of all the district's areas" {
  table = LevyTable.of(small_county(none))
  expect table.bases == [4_000_000_00, 1_000_000_00, 6_000_000_00]
  expect table.needed_rates == [2 * mill, 5 * mill, 10 * mill]
}

test "a rate rounds down to the unit, however near the next one is" {
  var sheet = county(none, [("Town", 1_000_000)], [("Fire", 2_999.99, [0])])
  cases: List<(Unit, Rate)> = [(0.000001, 2_999_990), (0.001, 2_999_000), (0.25, 2_750_000), (5, 0)]
  for (unit, rate) in cases {
    sheet.unit = unit
    expect LevyTable.of(sheet).needed_rates == [rate]
  }
}

test "a district with nothing to tax has no rate" {
  sheet = county(none, [("Marsh", 0)], [("Fire", 100, [0]), ("Port", 100, [])])
  expect LevyTable.of(sheet).needed_rates == [0, 0]
}

test "a sum that just meets the cap isn't trimmed" {
  table = LevyTable.of(small_county(17))
  expect table.rates == table.needed_rates and table.forced_by == [none, none, none]
}

test "districts give way in order, each down to zero before the next" {
  expect LevyTable.of(small_county(16)).rates == [1 * mill, 5 * mill, 10 * mill]
  expect LevyTable.of(small_county(14)).rates == [0, 4 * mill, 10 * mill]
  expect LevyTable.of(small_county(9)).rates == [0, 0, 9 * mill]
  expect LevyTable.of(small_county(0)).rates == [0, 0, 0]
}

test "another order puts the cut on another district" {
  var sheet = small_county(16)
  _ = sheet.move_district(0, :later)
  table = LevyTable.of(sheet)
  expect table.rates == [4 * mill, 2 * mill, 10 * mill] and table.forced_by == [0, none, none]
}

test "a cap between two units is rounded down too" {
  var sheet = small_county(16.99)
  sheet.unit = 0.5
  expect LevyTable.of(sheet).rates == [1_500_000, 5 * mill, 10 * mill]
}

test "an early district keeps its rate when a later cut makes room for it" {
  // They need 3, 8 and 6 mills. East cuts Fire to 4, which brings West from 11 down to 7.
  sheet = county(
    10,
    [("West", 1_000_000), ("East", 1_000_000)],
    [("Park", 3_000, [0]), ("Fire", 16_000, [0, 1]), ("School", 6_000, [1])],
  )
  table = LevyTable.of(sheet)
  expect table.rates == [3 * mill, 4 * mill, 6 * mill] and table.forced_by == [none, 1, none]
}

test "of two areas that are equally full, the first is named, even if it has no value" {
  sheet = county(1, [("Marsh", 0), ("Town", 1_000_000)], [("Fire", 2_000, [1, 0])])
  table = LevyTable.of(sheet)
  expect table.rates == [1 * mill] and table.forced_by == [0]
}

test "an area that's only full because of an earlier district isn't named for a cut" {
  // East cuts Fire from 8 mills to 4. Park then takes the rest of West's room, so both are full.
  sheet = county(
    10,
    [("West", 1_000_000), ("East", 1_000_000)],
    [("Park", 6_000, [0]), ("Fire", 16_000, [0, 1]), ("School", 6_000, [1])],
  )
  table = LevyTable.of(sheet)
  expect table.rates == [6 * mill, 4 * mill, 6 * mill] and table.forced_by == [none, 1, none]
}

// Does what a clerk might by hand. It trims from the front of the order, and then from the back
// hands back what turns out to fit. It takes large steps first, and ends with single units.
fn trimmed_by_hand(sheet: Worksheet, needed: [Rate], cap: Rate) -> List<Rate> {
  unit = sheet.unit.units
  steps = List.filled_by(10, digits => unit * 10.pow(9 - digits))
  var rates = needed.map(rate => min(rate, cap / unit * unit))
  for at in 0..rates.size {
    for step in steps {
      while rates[at] >= step and is_over(sheet, rates, at, cap + step - unit) { rates[at] -= step }
    }
  }

  for at in reverse 0..rates.size {
    for step in steps {
      while rates[at] + step <= needed[at] and not is_over(sheet, rates, at, cap - step) {
        rates[at] += step
      }
    }
  }

  rates
}

fn is_over(sheet: Worksheet, rates: [Rate], district: Size, limit: Rate) -> Bool {
  sheet.districts[district].areas.any(
    area => sheet.districts_over(area).sum(at => rates[at]) > limit
  )
}

test "with no sharing or protection, the rates and named areas match trimming by hand" (
  sketch: Sketch,
) {
  sheet = sketch.plain_worksheet()
  table = LevyTable.of(sheet)
  cap = sheet.cap else return
  expect table.rates == trimmed_by_hand(sheet, table.needed_rates, cap.units)
  for at, district in sheet.districts {
    tightest = district.areas.keys().min_by(area => {
      (
        -sheet.districts_over(area).filter(other => other >= at).sum(other => table.rates[other]),
        area,
      )
    })

    expect table.forced_by[at]
      == if table.rates[at] < table.needed_rates[at] { tightest } else { none }
  }
}

test "a cut is shared in a rank, and names the area that was full at its turn" {
  // They need 8, 8 and 12. West fills first, and then Park takes the rest of East.
  sheet = county(
    10,
    [("East", 100_000_000), ("West", 100_000_000)],
    [("Fire", 1_600_000, [0, 1]), ("Park", 800_000, [0]), ("Port", 1_200_000, [1])],
  )
  table = LevyTable.of(with_sharing(sheet, [1, 2]))
  expect table.rates == [4 * mill, 6 * mill, 6 * mill] and table.forced_by == [1, 0, 1]
}

test "protected parts are served in the order too, and shared in a rank" {
  var sheet =
    county(10, [("Town", 100_000_000)], [("Fire", 800_000, [0]), ("School", 900_000, [0])])
  sheet.protect(0, 6)
  sheet.protect(1, 7)
  expect LevyTable.of(sheet).rates == [3 * mill, 7 * mill]
  expect LevyTable.of(with_sharing(sheet, [1])).rates == [4_615_000, 5_385_000]
  sheet.cap = none
  expect LevyTable.of(sheet).rates == [8 * mill, 9 * mill]
}

test "a protected part is rounded down, and is never more than is needed" {
  var sheet = small_county(9)
  sheet.protect(0, 1.0009)
  sheet.protect(1, 1000)
  sheet.protect(2, 0.0009)
  table = LevyTable.of(sheet)
  expect table.protected_parts == [1 * mill, 5 * mill, 0]
  expect table.rates == [1 * mill, 5 * mill, 3 * mill] and table.forced_by == [0, none, 0]
}

test "a billion units are shared at once, and the odd one goes to the last" {
  var sheet = county(
    1000,
    [("Town", 100_000_000)],
    [("A", 100_000_000, [0]), ("B", 100_000_000, [0]), ("C", 100_000_000, [0])],
  )
  sheet.unit = 0.000001
  expect LevyTable.of(with_sharing(sheet, [1, 2])).rates == [333_333_333, 333_333_333, 333_333_334]
}

test "the largest part can share a rank with the smallest" {
  var sheet = county(
    1000,
    [("Speck", 0.01), ("City", 999_999_999_999.99), ("Town", 1_000_000)],
    [("Huge", 999_999_999_999.99, [0]), ("Tiny", 1_000, [0, 1]), ("Fair", 2_000_000, [2])],
  )
  sheet.unit = 0.000001
  table = LevyTable.of(with_sharing(sheet, [1, 2]))
  expect table.needed_rates[1] == 1
  expect table.rates == [1000 * mill, 0, 1000 * mill] and table.forced_by == [0, 0, 2]
}

test "the generated counties reach the ends of each range, and the cap often takes part of a rate" {
  tables = List.filled_by(200, seed => LevyTable.of(Sketch.any_size(u64(seed)).worksheet()))
  partly_cut =
    tables.filter(table => any at, rate in table.rates { 0 < rate < table.needed_rates[at] })
  expect partly_cut.size >= 50
  expect partly_cut.any(table => table.sheet.unit == 0.000001)
  expect partly_cut.any(table => table.sheet.cap == 1000)
  expect partly_cut.any(table => table.sheet.cap is some(cap) and cap.units % 10 != 0)
  expect partly_cut.any(table => table.bases.any(base => base > 999_999_999_999_99))
  expect tables.any(table => table.needed_rates.any(rate => rate > Int.max_value()))
}

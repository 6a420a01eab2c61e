import ./counties { county, small_county }

// Rates are counted in millionths of a mill.
const mill = 1_000_000

test "a rate is the request over the value of all the district's areas" {
  table = LevyTable.of(small_county(none))
  expect table.bases == [4_000_000_00, 1_000_000_00, 6_000_000_00]
  expect table.needed_rates == [2 * mill, 5 * mill, 10 * mill]
}

test "a rate rounds down to the unit, however near the next one is" {
  var sheet = county(none, [("Town", 1_000_000)], [("Fire", 2_999.99, [0])])
  cases: List<(Unit, Rate)> = [(0.000001, 2_999_990), (0.001, 2_999_000), (0.25, 2_750_000), (5, 0)]
  for (unit, rate) in cases {
    sheet.unit = unit
    expect LevyTable.of(sheet).needed_rates == [rate]
  }
}

test "a district with nothing to tax has no rate" {
  sheet = county(none, [("Marsh", 0)], [("Fire", 100, [0]), ("Port", 100, [])])
  expect LevyTable.of(sheet).needed_rates == [0, 0]
}

import ./counties { county, named, small_county }

test "a cut costs a district in all of its areas" {
  // Village forces a cut of one mill, and Farms holds three quarters of Fire's value.
  expect Revenue.of(LevyTable.of(small_county(16)), 0)
    == Revenue { raised: 4_000_00, shortfall: 4_000_00, lost_to_cap: 4_000_00, lost_to_rounding: 0 }
}

test "the loss to rounding is told apart from the loss to the cap" {
  sheet = county(2, [("Town", 3_000_000.99)], [("Fire", 10_000, [0])])
  expect Revenue.of(LevyTable.of(sheet), 0) == Revenue {
    raised: 6_000_00,
    shortfall: 4_000_00,
    lost_to_cap: 3_999_00,
    lost_to_rounding: 1_00,
  }
}

test "a district with nothing to tax is short by its whole request" {
  expect Revenue.of(LevyTable.of(county(2, [], [("Port", 75, [])])), 0)
    == Revenue { raised: 0, shortfall: 75_00, lost_to_cap: 0, lost_to_rounding: 0 }
}

test "the totals count every district, even one with nothing to tax" {
  var sheet = small_county(16)
  sheet.put_district(none, named("Port"), 75)
  expect Totals.of(LevyTable.of(sheet)) == Totals { raised: 69_000_00, shortfall: 4_075_00 }
  expect Totals.of(LevyTable.of(county(2, [], []))) == Totals { raised: 0, shortfall: 0 }
}

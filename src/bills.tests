import ./counties { Sketch, county, named, small_county }

test "a bill has a line for each district over the home, at the district's one rate" {
  // Only Village is over the cap, but the Farmhouse in Farms pays Fire's lower rate too.
  table = LevyTable.of(small_county(16))
  expect Bill.of(table, table.sheet.homes[0]) == Bill {
    districts: [0, 1, 2],
    taxes: [100_00, 500_00, 1_000_00],
    total: 1_600_00,
    total_without_cap: 1_700_00,
    savings: 100_00,
  }

  expect Bill.of(table, table.sheet.homes[1]) == Bill {
    districts: [0, 2],
    taxes: [250_00, 2_500_00],
    total: 2_750_00,
    total_without_cap: 3_000_00,
    savings: 250_00,
  }
}

test "odd cents go to the lines that lost the most, and in a tie to the first" {
  // On $10, a mill is one cent.
  expect itemize(10, [1_400_000, 1_450_000, 1_400_000]) == ([1, 2, 1], 4)
  expect itemize(10, [1_500_000, 1_500_000, 1_500_000, 1_500_000]) == ([2, 2, 1, 1], 6)
  expect itemize(10, [0, 250_000, 250_000]) == ([0, 1, 0], 1)
  expect itemize(10, [0, 250_000, 249_999]) == ([0, 0, 0], 0)
}

test "a home that no district covers pays nothing" {
  table = LevyTable.of(county(10, [("Island", 500)], []))
  bill = Bill.of(table, Home { name: named("Hut"), value: 500, area: 0 })
  expect bill == Bill { districts: [], taxes: [], total: 0, total_without_cap: 0, savings: 0 }
}

test "the largest requests on the smallest area don't overflow" {
  most: Usd = 999_999_999_999.99
  var sheet = county(none, [("Speck", 0.01)], [])
  for at in 0..50 {
    sheet.put_district(none, named("District {at}"), most)
    sheet.set_coverage(at, 0, true)
  }

  bill = Bill.of(LevyTable.of(sheet), Home { name: named("Palace"), value: most, area: 0 })
  expect bill.total == i128(most.units) * most.units * 50
}

test "the cap never raises a bill, and without it the bill is the other total" (sketch: Sketch) {
  var sheet = sketch.worksheet()
  capped = LevyTable.of(sheet)
  sheet.cap = none
  uncapped = LevyTable.of(sheet)
  for home in capped.sheet.homes {
    bill = Bill.of(capped, home)
    expect bill.total <= bill.total_without_cap
    expect bill.total_without_cap == Bill.of(uncapped, home).total
  }
}

test "deleting an area leaves the rates and bills that uncovering it would" (
  sketch: Sketch,
  choice: u8,
) {
  var sheet = sketch.worksheet()
  area = Int(choice) % sheet.areas.size
  while sheet.homes.find_where(home => home.area == area) is some(at) { sheet.remove_home(at) }
  var uncovered = copy sheet
  for district in 0..sheet.districts.size { uncovered.set_coverage(district, area, false) }
  sheet.remove_area(area)

  (table, expected) = (LevyTable.of(sheet), LevyTable.of(uncovered))
  expect table.bases == expected.bases and table.rates == expected.rates
  expect table.sheet.homes.map(home => Bill.of(table, home))
    == expected.sheet.homes.map(home => Bill.of(expected, home))
}

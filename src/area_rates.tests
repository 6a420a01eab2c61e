import ./counties { small_county }

test "an area is at the cap once it has no room for one more unit" {
  // Village needs 17 mills, and the unit is 0.001.
  expect AreaRates.of(LevyTable.of(small_county(17.001)), 0)
    == AreaRates { needed: 17_000_000, combined: 17_000_000, room: 1_000, is_at_cap: false }
  expect AreaRates.of(LevyTable.of(small_county(17.000999)), 0)
    == AreaRates { needed: 17_000_000, combined: 17_000_000, room: 999, is_at_cap: true }
}

test "a cut that another area forces lowers the combined rate, and leaves room" {
  expect AreaRates.of(LevyTable.of(small_county(16)), 1)
    == AreaRates { needed: 12_000_000, combined: 11_000_000, room: 5_000_000, is_at_cap: false }
}

test "with no cap, there's no room to show" {
  expect AreaRates.of(LevyTable.of(small_county(none)), 0)
    == AreaRates { needed: 17_000_000, combined: 17_000_000, room: none, is_at_cap: false }
}

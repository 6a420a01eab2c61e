test "dollars may have a sign, commas and cents" {
  expect read_usd(each("1250000", "1,250,000", "$1,250,000.00", " 1250000.0 ")) == 1_250_000
  expect read_usd(".5") == 0.5
  expect read_usd("0") == 0
  expect read_usd("999,999,999,999.99") == 999_999_999_999.99
}

test "dollars that might be a slip are refused, and never rounded" {
  expect read_usd(each("", "$", ".", "-5", "+5", "1e6", "12,50", ",100", "1 000", "1.2.3")) is none
  expect read_usd(each("0.005", "1.000,00", "1000000000000", "9".repeat(40))) is none
}

test "a point that's typed for a comma, or a comma for a point, isn't read as another amount" {
  expect read_usd(each("610.000", "1,250.000", "1.500", "0,500")) is none
}

test "a cap may be zero, but a unit may not" {
  expect read_cap("0") == 0 and read_unit("0") is none
  expect read_cap("1000") == 1000 and read_cap("1000.000001") is none
  expect read_unit(".000001") == 0.000001 and read_unit("0.0000001") is none
  expect read_unit("0,001") is none
}

test "a rate is shown to the unit's places, and no digit is hidden" {
  expect mills(12_500_000, 0.001) == "12.500"
  expect mills(12_500_000, 0.05) == "12.50"
  expect mills(12_000_000, 1) == "12"
  expect mills(12_345_600, 0.01) == "12.3456"
  expect mills(0, 0.01) == "0.00"
}

test "what's shown can be typed back in" (amount: Usd, cap: Cap, unit: Unit) {
  expect read_usd(dollars(amount.units)) == amount
  expect read_cap(mills(cap.units, unit)) == cap
  expect read_unit(mills(unit.units, unit)) == unit
}

test "any text is read or refused" (typed: Text) {
  _ = (read_usd(typed), read_cap(typed), read_unit(typed))
}

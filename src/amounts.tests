test "dollars may have a sign, commas and cents" {
  expect read_usd(each("1250000", "1,250,000", "$1,250,000.00", " 1250000.0 ")) == 1_250_000
  expect read_usd(".5") == 0.5
  expect read_usd("0") == 0
  expect read_usd("999,999,999,999.99") == 999_999_999_999.99
}

test "dollars that might be a slip are refused, and never rounded" {
  expect read_usd(each("", "$", ".", "-5", "+5", "1e6", "12,50", ",100", "1 000", "1.2.3")) is none
  expect read_usd(each("0.005", "1.000,00", "1000000000000", "9".repeat(40))) is none
}

test "a point that's typed for a comma, or a comma for a point, isn't read as another amount" {
  expect read_usd(each("610.000", "1,250.000", "1.500", "0,500")) is none
}

test "a cap may be zero, but a unit may not" {
  expect read_cap("0") == 0 and read_unit("0") is none
  expect read_cap("1000") == 1000 and read_cap("1000.000001") is none
  expect read_unit(".000001") == 0.000001 and read_unit("0.0000001") is none
  expect read_unit("0,001") is none
}

test "a rate is shown to the unit's places, and no digit is hidden" {
  expect mills(12_500_000, 0.001) == "12.500"
  expect mills(12_500_000, 0.05) == "12.50"
  expect mills(12_000_000, 1) == "12"
  expect mills(12_345_600, 0.01) == "12.3456"
  expect mills(0, 0.01) == "0.00"
}

test "what's shown can be typed back in" (amount: Usd, cap: Cap, unit: Unit) {
  expect read_usd(dollars(amount.units)) == amount
  expect read_cap(mills(cap.units, unit)) == cap
  expect read_unit(mills(unit.units, unit)) == unit
}

test "any text is read or refused" (typed: Text) {
  _ = (read_usd(typed), read_cap(typed), read_unit(typed))
}

// What's typed before the point, as runs of digits between commas, and what's typed after it.
data Spelling { groups: Groups, places: Digits? }

type Groups = List<Group> where 1 <= it.size <= 3
type Group = three([Digit; 3]) | any_count(Digits)
type Digits = List<Digit> where it.size <= 8

// Zeros are what a reader is likeliest to drop unseen.
table Digit | text: Str {
  zero      | "0"
  seven     | "7"
}

fn joined(digits: [Digit]) -> Text { digits.map(digit => digit.text).join("") }

fn Group.text(self) -> Text {
  match self {
    :three(digits) => joined(digits)
    :any_count(digits) => joined(digits)
  }
}

fn Spelling.typed(self) -> Text {
  @groups.map(group => group.text()).join(",") + (@places.map(rest => ".{joined(rest)}") else "")
}

// The number that it spells, in units of the last allowed place, or none if it breaks a rule.
fn Spelling.units(self, max_places: Int, allows_commas: Bool, range: (Int, Int)) -> Int? {
  groups = @groups.map(group => group.text())
  first = groups[0]
  is_in_thousands =
    first.starts_with("7") and first.size <= 3 and groups[1..].all(group => group.size == 3)
  if groups.size > 1 and not (allows_commas and is_in_thousands) { return none }

  whole = groups.join("")
  places = @places.map(rest => joined(rest)) else ""
  if places.size > max_places or (whole.is_empty() and places.is_empty()) { return none }
  units = try (whole + places.pad_end(max_places, '0')).to_int()
  if range.0 <= units <= range.1 { units } else { none }
}

test "a number is read as what it spells, unless a comma or a place is out of order" (
  spelling: Spelling,
) {
  typed = spelling.typed()
  expect read_usd(typed)?.units == spelling.units(2, true, (0, 99_999_999_999_999))
  expect read_cap(typed)?.units == spelling.units(6, false, (0, 1_000_000_000))
  expect read_unit(typed)?.units == spelling.units(6, false, (1, 1_000_000_000))
}

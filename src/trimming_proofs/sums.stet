// Facts about whole units, and about the sum of the rates in an area.
part of trimming

proof fn whole_units_differ(a: Int, b: Int, unit: Int) {
  require 0 <= a <= b and is_whole(a, unit) and is_whole(b, unit)

  claim is_whole(b - a, unit) and (a == b or a + unit <= b)
}

proof fn first_rate_adds(at: Int, districts: [District], rates: [Rate]) {
  require 0 <= at < districts.size and every rate in rates { rate >= 0 }

  claim every area: Size {
    combined_from(at, area, districts, rates)
        == rate_in(area, at, districts, rates) + combined_from(at + 1, area, districts, rates)
      and combined_from(at + 1, area, districts, rates) >= 0
  }
}

// No rate is negative, so a sum that starts earlier in the order is at least as large.
pub proof fn earlier_rates_add(
  first: Int,
  later: Int,
  area: Size,
  districts: [District],
  rates: [Rate],
) {
  require 0 <= first <= later <= districts.size and every rate in rates { rate >= 0 }

  claim combined_from(first, area, districts, rates) >= combined_from(later, area, districts, rates)

  if first < later { earlier_rates_add(first + 1, later, area, districts, rates) }
}

proof fn rate_is_within_sum(at: Int, area: Size, districts: [District], rates: [Rate]) {
  require 0 <= at < districts.size == rates.size and every rate in rates { rate >= 0 }

  claim rate_in(area, at, districts, rates) <= combined_from(0, area, districts, rates)

  first_rate_adds(at, districts, rates)
}

proof fn rates_add(districts: [District], first: [Rate], second: [Rate], both: [Rate]) {
  require first.size == second.size == both.size
    and every at, rate in both { rate == first[at] + second[at] }

  claim every area: Size {
    combined_from(0, area, districts, both)
      == combined_from(0, area, districts, first) + combined_from(0, area, districts, second)
  }
}

proof fn sum_is_whole(first: Int, area: Size, districts: [District], rates: [Rate], unit: Int) {
  require 0 <= first <= districts.size and unit > 0
  require every rate in rates { rate >= 0 and is_whole(rate, unit) }

  claim combined_from(first, area, districts, rates) >= 0
    and is_whole(combined_from(first, area, districts, rates), unit)

  if first < districts.size { sum_is_whole(first + 1, area, districts, rates, unit) }
}

fn split(take taxes: List<Cents>) -> Installments {
  total = taxes.sum()
  districts = List.filled_by(taxes.size, at => Size(at))
  Installments.of(Bill { districts, taxes, total, total_without_cap: total, savings: 0 })
}

test "the first installment takes a bill's odd cent" {
  expect split([10_00, 5_01]) == Installments {
    first: 7_51,
    second: 7_50,
    first_halves: [5_00, 2_51],
    second_halves: [5_00, 2_50],
  }
}

test "the earlier odd lines put their cent in the first half, and the later ones in the second" {
  expect split([3, 4, 5])
    == Installments { first: 6, second: 6, first_halves: [2, 2, 2], second_halves: [1, 2, 3] }
  expect split([1, 0, 1, 1])
    == Installments { first: 2, second: 1, first_halves: [1, 0, 1, 0], second_halves: [0, 0, 0, 1] }
}

test "a bill of nothing has two installments of nothing" {
  expect split([]) == Installments { first: 0, second: 0, first_halves: [], second_halves: [] }
  expect split([0]) == Installments { first: 0, second: 0, first_halves: [0], second_halves: [0] }
}

test "the halves add up to each installment, and to each line's tax" (cents: List<u64>) {
  taxes = cents.map(tax => i128(tax))
  paid = split(taxes)
  expect paid.first + paid.second == taxes.sum() and 0 <= paid.first - paid.second <= 1
  expect paid.first_halves.sum() == paid.first and paid.second_halves.sum() == paid.second
  for line, tax in taxes {
    (first, second) = (paid.first_halves[line], paid.second_halves[line])
    expect first + second == tax and -1 <= first - second <= 1
  }
}

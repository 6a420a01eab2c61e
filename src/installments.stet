// The two payments that a bill is made in, and how much of each goes to each district.
import ./amounts { Cents }
import ./bills { Bill }

// `first_halves` and `second_halves` have an amount for each of the bill's lines.
pub data Installments {
  first: Cents,
  second: Cents,
  first_halves: List<Cents>,
  second_halves: List<Cents>,
}

// If every odd line put its odd cent in the first half, those halves could come to more than the
// first installment. So the earlier lines do, until it's made up, and the rest put it in the
// second.
pub fn Installments.of(bill: Bill) -> Installments {
  proved require bill.taxes.sum() == bill.total and every tax in bill.taxes { tax >= 0 }

  claim result.first + result.second == bill.total
  claim result.first == result.second or result.first == result.second + 1
  claim result.first_halves.size == bill.taxes.size == result.second_halves.size
  claim every line, tax in bill.taxes {
    are_halves(result.first_halves[line], result.second_halves[line], tax)
  }

  claim gives_first_half_to_earlier(result.first_halves, result.second_halves)

  // The districts get just what the owner pays each time, and no district pays any back.
  claim result.first_halves.sum() == result.first and result.second_halves.sum() == result.second
  claim every half in result.first_halves { half >= 0 }
  claim every half in result.second_halves { half >= 0 }

  second = bill.total / 2
  first = bill.total - second
  var odd_cents = first - bill.taxes.sum(tax => tax / 2)
  var first_halves = List<Cents>(), second_halves = List<Cents>()
  for line, tax in bill.taxes {
    invariant first_halves.sum() + second_halves.sum() == bill.taxes[..line].sum()
    invariant first_halves.sum() + odd_cents + bill.taxes[line..].sum(tax_left => tax_left / 2)
      == first
    invariant 0 <= odd_cents <= bill.taxes[line..].sum(tax_left => tax_left % 2)

    odd_cent = min(tax % 2, odd_cents)
    odd_cents -= odd_cent
    half = tax / 2 + odd_cent
    first_halves.push(half)
    second_halves.push(tax - half)
  }

  Installments { first, second, first_halves, second_halves }
}

spec fn are_halves(first: Int, second: Int, whole: Int) -> Bool {
  first + second == whole and -1 <= first - second <= 1
}

// No line with more in its second half comes before one with more in its first.
spec fn gives_first_half_to_earlier(firsts: [Cents], seconds: [Cents]) -> Bool {
  firsts.size == seconds.size and every later in 0..firsts.size {
    every earlier in 0..later {
      if firsts[later] > seconds[later] { firsts[earlier] >= seconds[earlier] }
    }
  }
}

// Why the turns that are due by a level are taken in the right order.
part of trimming

proof fn more_comes_later(earlier: Turn, turn: Turn, later: Turn) {
  require later == Turn { ..turn, share: later.share }
    and later.share >= turn.share
    and earlier.part >= 0

  claim if precedes(earlier, turn) { precedes(earlier, later) }
}

proof fn level_parts_turns(below: Turn, above: Turn, level: Int, largest: Int) {
  require below.part > 0 and above.part > 0 and largest > 0 and below.rank == above.rank
  require below.share * largest <= level * below.part and level * above.part < above.share * largest

  claim precedes(below, above)
}

proof fn one_turn_to_a_level(share: Int, part: Int, level: Int, largest: Int, unit: Int) {
  require unit > 0 and part <= largest and level * part < share * largest

  claim (level + unit) * part < (share + unit) * largest
}

// A sort is only known to work if its order is valid, and no comparison overflows.
proof fn turns_can_be_sorted(round: Round, due: [Size], largest: Int) {
  spec unit = round.unit.units

  require every at in due {
    at < round.shares.size
      and round.is_waiting(at)
      and round.ranks[at] == round.ranks[due[0]]
      and round.parts[at] <= largest
      and (round.shares[at] + unit) * largest <= i128.max_value()
  }

  claim is_strict_weak_order(due, (first, second) => round.goes_before(first, second))
  claim every at in due { 0 <= round.shares[at] + unit <= i128.max_value() }
  claim every first in due {
    every second in due {
      0 <= (round.shares[first] + unit) * round.parts[second] <= i128.max_value()
    }
  } by {
    mul_monotonic(round.parts[second], largest, round.shares[first] + unit)
  }
}

proof fn sorted_turns_are_in_order(round: Round, due: [Size]) {
  require every at in due {
    at < round.shares.size and round.ranks[at] == round.ranks[due[0]]
  }

  require due.all_distinct(at => at)
  require every later, at in due {
    every earlier in 0..later { not round.goes_before(at, due[earlier]) }
  }

  claim round.is_in_order(due)
}

proof fn first_due_is_next(
  round: Round,
  due: [Size],
  start: Int,
  end: Int,
  level: Int,
  largest: Int,
) {
  require round.is_next_rank(start, end) and largest > 0
  require due.size > 0 and round.has_due(due, start, end, level, largest)

  claim every other in 0..round.shares.size {
    if other != due[0] and round.is_waiting(other) {
      precedes(round.next_turn(due[0]), round.next_turn(other))
    }
  }
}

proof fn rest_are_due(
  before: Round,
  after: Round,
  due: [Size],
  start: Int,
  end: Int,
  level: Int,
  largest: Int,
) {
  require before.is_next_rank(start, end) and after.has_same_inputs(before)
  require due.size > 0
    and before.has_due(due, start, end, level, largest)
    and not after.is_due(due[0], level, largest)
  require every other in 0..after.shares.size {
    other == due[0]
      or (after.shares[other] == before.shares[other]
        and after.forced_by[other] == before.forced_by[other])
  }

  claim after.has_due(due[1..], start, end, level, largest)
}

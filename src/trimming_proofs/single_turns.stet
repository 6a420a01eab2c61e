// Why a round stays in turn when one district is given units, or is cut.
part of trimming

proof fn giving_conserves_room(before: Round, after: Round, at: Int, amount: Int) {
  require after.has_given(before, at, amount) and amount >= 0

  claim after.continues(before)

  prove every area in 0..after.room.size {
    combined_from(0, area, after.districts, after.shares)
      == combined_from(0, area, after.districts, before.shares)
        + if after.districts[at].areas.has(area) { amount } else { 0 }
  } by {
    sum_differs_at(
      range_list(0, after.districts.size),
      at,
      other => rate_in(area, other, after.districts, after.shares),
      other => rate_in(area, other, after.districts, before.shares),
    )
  }
}

proof fn giving_keeps_cuts(before: Round, after: Round, at: Int, amount: Int) {
  require after.has_given(before, at, amount)
    and before.may_gain(at, amount)
    and before.cuts_are_in_turn()

  claim after.cuts_are_in_turn()

  prove every cut, forced in after.forced_by {
    if forced is some(area) { after.is_first_full(area, cut) }
  } by {
    if forced is some(area) { giving_keeps_a_cut(before, after, at, amount, cut, area) }
  }
}

// A unit that comes after a cut doesn't go in the area that was named, and doesn't count as having
// filled another one in time.
proof fn giving_keeps_a_cut(
  before: Round,
  after: Round,
  at: Int,
  amount: Int,
  cut: Int,
  area: Size,
) {
  require after.has_given(before, at, amount) and (amount == 0 or amount >= after.unit.units)
  require 0 <= cut < after.shares.size and cut != at and before.is_first_full(area, cut)
  require precedes(before.next_turn(cut), before.next_turn(at))

  claim after.is_first_full(area, cut)
}

proof fn giving_keeps_gifts(before: Round, after: Round, at: Int, amount: Int) {
  require after.has_given(before, at, amount) and before.may_gain(at, amount)

  claim if before.gifts_are_in_turn()
      and (amount == 0 or every other in 0..after.shares.size {
        if other != at and after.is_waiting(other) {
          precedes(after.last_turn(at), after.next_turn(other))
        }
      }) {
    after.gifts_are_in_turn()
  }

  prove precedes(after.last_turn(at), after.next_turn(at))
  prove every served in 0..after.shares.size {
    if precedes(before.last_turn(served), before.next_turn(at)) {
      precedes(before.last_turn(served), after.next_turn(at))
    }
  } by {
    more_comes_later(before.last_turn(served), before.next_turn(at), after.next_turn(at))
  }
}

proof fn cutting_keeps_turns(before: Round, after: Round, at: Size, full: Size) {
  require after.has_same_inputs(before)
    and after.shares == before.shares
    and after.room == before.room
  require at < before.shares.size
    and after.forced_by == before.forced_by.with_item_at(at, some(full))
  require before.is_in_turn() and before.is_waiting(at)
  require every other in 0..before.shares.size {
    if other != at and before.is_waiting(other) {
      precedes(before.next_turn(at), before.next_turn(other))
    }
  }

  require before.districts[at].areas.has(full) and before.room[full] < before.unit.units
  require every area in before.districts[at].areas {
    area >= full or before.room[area] >= before.unit.units
  }

  claim after.is_in_turn() and after.continues(before)
}

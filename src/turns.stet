// The terms that the claims in rounds.stet are written in. None of this is compiled.
//
// A round stays "in turn": whatever has happened so far came before the next turn of every district
// that's still waiting. So when an area is found to be full, all of it was handed out earlier.
part of trimming

// The order of turns

// The turn at which a district's share would reach `share`, of the `part` that it's after.
pub spec data Turn { district: Int, rank: Int, share: Int, part: Int }

// A later rank goes first. Within one, the smaller fraction does, or in a tie the later district.
pub spec fn precedes(turn: Turn, other: Turn) -> Bool {
  opaque
  if turn.rank != other.rank { return turn.rank > other.rank }
  turn.share * other.part < other.share * turn.part
    or (turn.share * other.part == other.share * turn.part and turn.district > other.district)
}

spec fn Round.last_turn(self, at: Int) -> Turn {
  Turn { district: at, rank: @ranks[at], share: @shares[at], part: @parts[at] }
}

spec fn Round.next_turn(self, at: Int) -> Turn {
  Turn { district: at, rank: @ranks[at], share: @shares[at] + @unit.units, part: @parts[at] }
}

spec fn never_fall(ranks: [Int]) -> Bool {
  every later, rank in ranks {
    every earlier in 0..later { ranks[earlier] <= rank }
  }
}

// These districts make up one rank, and the later ranks have been served.
spec fn Round.is_next_rank(self, start: Int, end: Int) -> Bool {
  0 <= start < end <= @ranks.size and every at, rank in @ranks {
    if at < start {
      rank < @ranks[start]
    } else if at < end {
      rank == @ranks[start]
    } else {
      not @is_waiting(at)
    }
  }
}

// The district's next turn isn't past this level.
spec fn Round.is_due(self, at: Int, level: Int, largest: Int) -> Bool {
  @is_waiting(at) and (@shares[at] + @unit.units) * largest <= level * @parts[at]
}

spec fn Round.is_in_order(self, due: [Size]) -> Bool {
  every later, at in due {
    every earlier in 0..later {
      due[earlier] != at and precedes(@next_turn(due[earlier]), @next_turn(at))
    }
  }
}

// The list has just those of a rank that are due by a level, in order.
spec fn Round.has_due(self, due: [Size], start: Int, end: Int, level: Int, largest: Int) -> Bool {
  (every at in due { start <= at < end and @is_due(at, level, largest) })
    and (every at in start..end { not @is_due(at, level, largest) or due.has(at) })
    and @is_in_order(due)
}

// Staying in turn

spec fn Round.is_in_turn(self) -> Bool { @cuts_are_in_turn() and @gifts_are_in_turn() }

spec fn Round.cuts_are_in_turn(self) -> Bool {
  @names_first_full_areas() and every cut, forced in @forced_by {
    every at in 0..@shares.size {
      if forced is not none and @is_waiting(at) { precedes(@next_turn(cut), @next_turn(at)) }
    }
  }
}

spec fn Round.gifts_are_in_turn(self) -> Bool {
  every served, share in @shares {
    every at in 0..@shares.size {
      if share > 0 and @is_waiting(at) { precedes(@last_turn(served), @next_turn(at)) }
    }
  }
}

spec fn Round.names_first_full_areas(self) -> Bool {
  every at, forced in @forced_by {
    if forced is some(area) { @is_first_full(area, at) }
  }
}

spec fn Round.is_first_full(self, area: Size, at: Int) -> Bool {
  @districts[at].areas.has(area)
    and @was_full(area, at)
    and every other in @districts[at].areas { other >= area or not @was_full(other, at) }
}

// The area had no room at the turn for this district's next unit.
spec fn Round.was_full(self, area: Size, at: Int) -> Bool {
  area < @room.size and @room[area] < @unit.units and every other, district in @districts {
    if district.areas.has(area) and @shares[other] > 0 {
      precedes(@last_turn(other), @next_turn(at))
    }
  }
}

// How a round goes on

spec fn Round.may_gain(self, at: Int, amount: Int) -> Bool {
  0 <= at < @shares.size
    and @is_waiting(at)
    and 0 <= amount <= @parts[at] - @shares[at]
    and is_whole(amount, @unit.units)
}

spec fn Round.has_same_inputs(self, before: Round) -> Bool {
  identical(@districts, before.districts)
    and @ranks == before.ranks
    and @parts == before.parts
    and @unit == before.unit
    and @room.size == before.room.size
}

// It's the same round later on: the room that's gone is in the shares, and nobody has started
// again.
spec fn Round.continues(self, before: Round) -> Bool {
  @has_same_inputs(before)
    and (every at in 0..@shares.size { not @is_waiting(at) or before.is_waiting(at) })
    and every area, left in @room {
      left + combined_from(0, area, @districts, @shares)
        == before.room[area] + combined_from(0, area, @districts, before.shares)
    }
}

spec fn Round.has_given(self, before: Round, at: Int, amount: Int) -> Bool {
  @has_same_inputs(before)
    and @forced_by == before.forced_by
    and 0 <= at < @shares.size
    and (every other, share in @shares {
      share == before.shares[other] + if other == at { amount } else { 0 }
    })
    and every area, left in @room {
      left == before.room[area] - if @districts[at].areas.has(area) { amount } else { 0 }
    }
}

// It's a round that began with these, and has no turns left.
spec fn Round.is_over(
  self,
  districts: [District],
  ranks: [Int],
  parts: [Rate],
  unit: Unit,
  room: [Rate],
) -> Bool {
  identical(@districts, districts)
    and @ranks == ranks
    and @parts == parts
    and @unit == unit
    and @room.size == room.size
    and (every area, left in @room {
      left == room[area] - combined_from(0, area, districts, @shares)
    })
    and (every at in 0..@shares.size { not @is_waiting(at) })
    and @names_first_full_areas()
}

// Why raising a whole rank to a level gives the same result as taking each turn.
part of trimming

proof fn share_is_rounded_down(climb: Climb, at: Int, level: Int) {
  require 0 <= at < climb.parts.size and level >= 0

  claim climb.share_at(at, level) >= 0 and is_whole(climb.share_at(at, level), climb.unit.units)
  claim climb.share_at(at, level) * climb.largest
    <= level * climb.parts[at]
    < (climb.share_at(at, level) + climb.unit.units) * climb.largest
  claim if level <= climb.largest { climb.share_at(at, level) <= climb.parts[at] }
}

// The gains take each district of the rank that's waiting as near to the level as whole units can.
proof fn gains_reach_level(round: Round, start: Int, climb: Climb, level: Int, gains: [Rate]) {
  require 0 <= start <= round.shares.size - gains.size and gains.size == climb.parts.size
  require climb.unit == round.unit and 0 <= level <= climb.largest
  require every at, gain in gains {
    gain == climb.gain(at, level)
      and climb.shares[at] == round.shares[start + at]
      and climb.parts[at] == if round.is_waiting(start + at) { round.parts[start + at] } else { 0 }
  }

  claim every at, gain in gains {
    share = round.shares[start + at] + gain
    part = round.parts[start + at]
    (gain == 0 or (round.may_gain(start + at, gain) and share * climb.largest <= level * part))
      and if round.is_waiting(start + at) {
        level * part < (share + round.unit.units) * climb.largest
      }
  } by {
    share_is_rounded_down(climb, at, level)
    if gain > 0 {
      whole_units_differ(round.shares[start + at], climb.share_at(at, level), round.unit.units)
    }
  }
}

proof fn gains_fit(
  rank: [District],
  covering: Map<Size, List<Size>>,
  climb: Climb,
  level: Int,
  gains: [Rate],
  room: [Rate],
) {
  require lists_districts(covering, rank, rank.size) and gains.size == rank.size
  require every at, gain in gains { gain == climb.gain(at, level) }
  require every area, over in covering {
    area < room.size and climb.load(over, level) <= room[area]
  }

  require every left in room { left >= 0 }

  claim every area, left in room { combined_from(0, area, rank, gains) <= left }

  prove every area in 0..room.size {
    combined_from(0, area, rank, gains) == climb.load(covering.get(area) else [], level)
  } by {
    filter_sum(
      range_list(0, rank.size),
      at => rank[at].areas.has(area),
      at => climb.gain(at, level),
    )
    sum_same(
      range_list(0, rank.size),
      at => rate_in(area, at, rank, gains),
      at => if rank[at].areas.has(area) { climb.gain(at, level) } else { 0 },
    )
    spec over = range_list(0, rank.size).filter(at => rank[at].areas.has(area))
    prove (covering.get(area) else []) == over
    prove combined_from(0, area, rank, gains) == over.sum(at => climb.gain(at, level))
  }
}

// Each district of the rank that was below the level has risen to it.
proof fn rising_keeps_turns(
  before: Round,
  after: Round,
  start: Int,
  end: Int,
  level: Int,
  largest: Int,
) {
  require after.continues(before)
    and before.gifts_are_in_turn()
    and before.is_next_rank(start, end)
    and largest > 0
  require every at, share in after.shares {
    share == before.shares[at]
      or (start <= at < end
        and share > before.shares[at]
        and share * largest <= level * after.parts[at])
  }

  require every at in start..end {
    if after.is_waiting(at) { not after.is_due(at, level, largest) }
  }

  claim after.gifts_are_in_turn()

  prove every served, share in after.shares {
    every at in 0..after.shares.size {
      if share > 0 and after.is_waiting(at) {
        precedes(after.last_turn(served), after.next_turn(at))
      }
    }
  } by {
    if share == before.shares[served] {
      more_comes_later(before.last_turn(served), before.next_turn(at), after.next_turn(at))
    } else if at >= start {
      level_parts_turns(after.last_turn(served), after.next_turn(at), level, largest)
    }
  }
}

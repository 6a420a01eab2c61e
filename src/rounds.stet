// Hands out units of rate by turns, one rank after another. turns.stet defines the claims' terms.
part of trimming

// `room` has an item for each area, and the other lists have one for each district.
type Round {
  districts: [District],
  ranks: [Int],
  parts: [Rate],
  unit: Unit,
  shares: List<Rate>,
  forced_by: List<Size?>,
  room: List<Rate>,
}
  claim @districts.size == @ranks.size == @parts.size == @shares.size == @forced_by.size
  claim every district in @districts {
    every area in district.areas { area < @room.size }
  }
  claim every left in @room { left >= 0 }
  claim every at, share in @shares {
    0 <= share <= @parts[at] and is_whole(share, @unit.units) and is_whole(@parts[at], @unit.units)
  }
  claim every at, forced in @forced_by { forced is none or @shares[at] < @parts[at] }

// Gives each district as much of its part as its turns and the room allow.
fn hand_out(districts: [District], ranks: [Int], parts: [Rate], unit: Unit, room: [Rate]) -> Round {
  proved require districts.size == ranks.size == parts.size and never_fall(ranks)
  proved require every district in districts {
    every area in district.areas { area < room.size }
  }

  proved require every left in room { left >= 0 }
  proved require every part in parts { part >= 0 and is_whole(part, unit.units) }

  claim result.is_over(districts, ranks, parts, unit, room)

  var round = Round {
    districts,
    ranks,
    parts,
    unit,
    shares: List.filled(districts.size, 0),
    forced_by: List.filled(districts.size, none),
    room,
  }

  var end = districts.size
  for start in reverse 0..districts.size {
    // Nothing has been handed out or cut ahead of its turn.
    invariant round.is_in_turn()
    invariant start <= end <= districts.size and (start > 0 or end == 0)

    if start > 0 and ranks[start - 1] == ranks[start] { continue }
    if end - start == 1 { round.serve_alone(start) } else { round.serve_rank(start, end) }
    end = start
  }

  round
}

// Most districts have a rank to themselves, and then there's no level to search for.
fn Round.serve_alone(edit self, at: Size) {
  proved require @is_in_turn() and @is_next_rank(at, at + 1)

  claim @continues(old self) and @is_in_turn() and not @is_waiting(at)

  if not @is_waiting(at) { return }
  @give(at, round_down(@reach(at), @unit) - @shares[at])
  if @is_waiting(at) { @take_turn(at) }
}

// There can be a billion turns, so this skips those at which no area is full, and only takes the
// next few singly. Each time around, that cuts a district or finishes the rank.
fn Round.serve_rank(edit self, start: Size, end: Size) {
  proved require @is_in_turn() and @is_next_rank(start, end)

  claim @continues(old self) and @is_in_turn()
  claim every at in start..end { not @is_waiting(at) }

  covering = districts_by_area(@districts[start..end])
  loop {
    invariant @continues(old self) and @is_in_turn()

    parts = List.filled_by(end - start, at => if @is_waiting(start + at) {
      @parts[start + at]
    } else {
      0
    })

    leader = parts.find_max_by(part => part) else return
    if parts[leader] == 0 { return }

    climb = Climb { parts, shares: copy @shares[start..end], largest: parts[leader], unit: @unit }
    level = climb.highest_level(@reach(start + leader), covering, @room)
    gains = climb.gains(level)
    proof gains_reach_level(self, start, climb, level, gains)
    proof gains_fit(@districts[start..end], covering, climb, level, gains, @room)
    spec before = self
    @give_all(start, gains)
    proof rising_keeps_turns(before, self, start, end, level, climb.largest)
    @take_turns(start, end, level, climb.largest)
  }
}

// `gains` has an item for each district of the rank that begins at `start`.
fn Round.give_all(edit self, start: Size, gains: [Rate]) {
  proved require @cuts_are_in_turn() and start + gains.size <= @shares.size
  proved require every at, gain in gains { gain == 0 or @may_gain(start + at, gain) }
  proved require every area, left in @room {
    combined_from(0, area, @districts[start..start + gains.size], gains) <= left
  }

  claim @continues(old self) and @cuts_are_in_turn() and @forced_by == old @forced_by
  claim every at, share in @shares {
    share
      == (old @shares)[at] + if start <= at < start + gains.size { gains[at - start] } else { 0 }
  }

  spec rank = @districts[start..start + gains.size]
  for at, gain in gains {
    invariant every other, share in @shares {
      share
        == (old @shares)[other] + if start <= other < start + at { gains[other - start] } else { 0 }
    }

    invariant every area, left in @room { combined_from(at, area, rank, gains) <= left }

    proof first_rate_adds(at, rank, gains)
    if gain > 0 { @give(start + at, gain) }
  }
}

// Takes the rank's turns in order, from one level up to the next. No district has two of them.
fn Round.take_turns(edit self, start: Size, end: Size, level: Rate, largest: Rate) {
  proved require @is_in_turn() and @is_next_rank(start, end) and largest > 0
  proved require every at in start..end {
    if @is_waiting(at) { @parts[at] <= largest and not @is_due(at, level, largest) }
  }

  claim @continues(old self) and @is_in_turn()

  next_level = level + @unit.units
  due = @due_in_order(start, end, next_level, largest)
  for done, at in due {
    invariant @continues(old self) and @is_in_turn()

    // The districts that are due are just those that haven't had their turns.
    invariant every other in start..end { not @is_due(other, level, largest) }
    invariant @has_due(due[done..], start, end, next_level, largest)

    spec before = self
    proof first_due_is_next(self, due[done..], start, end, next_level, largest)
    @take_turn(at)

    // Its next turn is past this level, since its part is no larger than the largest.
    proof one_turn_to_a_level(
      before.shares[at] + @unit.units,
      @parts[at],
      level,
      largest,
      @unit.units,
    )
    proof rest_are_due(before, self, due[done..], start, end, next_level, largest)
  }
}

// Returns the districts of a rank whose next turn isn't past a level, in the order of those turns.
fn Round.due_in_order(self, start: Size, end: Size, level: Rate, largest: Rate) -> List<Size> {
  proved require @is_next_rank(start, end)
  proved require every at in start..end { not @is_waiting(at) or @parts[at] <= largest }

  claim @has_due(result, start, end, level, largest)

  var due = List<Size>()
  for at in start..end {
    invariant every other in due { start <= other < at and @is_due(other, level, largest) }
    invariant due.all_distinct(other => other)

    if @is_waiting(at) and (@shares[at] + @unit.units) * largest <= level * @parts[at] {
      due.push(at)
    }
  }

  spec unsorted = due
  proof turns_can_be_sorted(self, due, largest)
  due.sort_with((first, second) => @goes_before(first, second))
  prove due.sorted((first, second) => @goes_before(first, second))
  proof permutation_distinct(due, unsorted, other => other)
  prove every other in due { start <= other < end and @is_due(other, level, largest) }
  proof sorted_turns_are_in_order(self, due)
  due
}

fn Round.is_waiting(self, at: Size) -> Bool { @forced_by[at] is none and @shares[at] < @parts[at] }

// Returns how high a district's share could go if nobody else took any more room.
fn Round.reach(self, at: Size) -> Rate {
  proved require at < @shares.size

  claim @shares[at] <= result <= @parts[at]
  claim every area in @districts[at].areas { result <= @shares[at] + @room[area] }
  claim result == @parts[at]
    or any area in @districts[at].areas { result == @shares[at] + @room[area] }

  tightest = @districts[at].areas.keys().min_by(area => @room[area]) else return @parts[at]
  min(@shares[at] + @room[tightest], @parts[at])
}

// Compares the next turns of two districts in one rank.
fn Round.goes_before(self, first: Size, second: Size) -> Bool {
  ((@shares[first] + @unit.units) * @parts[second], second)
    < ((@shares[second] + @unit.units) * @parts[first], first)
}

fn Round.take_turn(edit self, at: Size) {
  proved require @is_in_turn() and at < @shares.size and @is_waiting(at)
  proved require every other in 0..@shares.size {
    if other != at and @is_waiting(other) { precedes(@next_turn(at), @next_turn(other)) }
  }

  claim @continues(old self) and @is_in_turn()
  claim every other in 0..@shares.size {
    other == at
      or (@shares[other] == (old @shares)[other] and @forced_by[other] == (old @forced_by)[other])
  }

  claim not @is_waiting(at) or @shares[at] == (old @shares)[at] + @unit.units
  claim if any area in @districts[at].areas { (old @room)[area] < @unit.units } {
    not @is_waiting(at)
  }

  match @districts[at].areas.keys().filter(area => @room[area] < @unit.units).min() {
    some(full) => {
      spec before = self
      @forced_by[at] = full
      proof cutting_keeps_turns(before, self, at, full)
    }
    none => @give(at, @unit.units)
  }
}

fn Round.give(edit self, at: Size, amount: Rate) {
  proved require @cuts_are_in_turn() and @may_gain(at, amount)
  proved require every area in @districts[at].areas { amount <= @room[area] }

  claim @continues(old self) and @cuts_are_in_turn() and @has_given(old self, at, amount)
  claim if (old self).is_in_turn()
      and (amount == 0 or every other in 0..@shares.size {
        if other != at and @is_waiting(other) { precedes(@last_turn(at), @next_turn(other)) }
      }) {
    @is_in_turn()
  }

  spec before = self
  areas = @districts[at].areas
  @shares[at] += amount
  for area in areas {
    invariant every other in 0..@room.size {
      @room[other]
        == before.room[other] - if areas.has(other) and not _rest.has(other) { amount } else { 0 }
    }

    @room[area] -= amount
  }

  proof giving_conserves_room(before, self, at, amount)
  proof giving_keeps_cuts(before, self, at, amount)
  proof giving_keeps_gifts(before, self, at, amount)
}

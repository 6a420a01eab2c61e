// Hands out units of rate by turns, one rank after another.
part of trimming

// The turn at which a district's share would reach `share`, of the `part` that it's after.
pub spec data Turn { district: Int, rank: Int, share: Int, part: Int }

// A later rank goes first. Within one, the smaller fraction does, or in a tie the later district.
pub spec fn precedes(turn: Turn, other: Turn) -> Bool {
  if turn.rank != other.rank { return turn.rank > other.rank }
  turn.share * other.part < other.share * turn.part
    or (turn.share * other.part == other.share * turn.part and turn.district > other.district)
}

// `room` has an item for each area, and the other lists have one for each district.
type Round {
  districts: [District],
  ranks: [Int],
  parts: [Rate],
  unit: Unit,
  shares: List<Rate>,
  forced_by: List<Size?>,
  room: List<Rate>,
}

// Gives each district as much of its part as its turns and the room allow.
fn hand_out(
  districts: [District],
  ranks: [Int],
  parts: [Rate],
  unit: Unit,
  take room: List<Rate>,
) -> Round {
  var round = Round {
    districts,
    ranks,
    parts,
    unit,
    shares: List.filled(districts.size, 0),
    forced_by: List.filled(districts.size, none),
    room,
  }

  var end = districts.size
  for start in reverse 0..districts.size {
    if start > 0 and ranks[start - 1] == ranks[start] { continue }
    if end - start == 1 { round.serve_alone(start) } else { round.serve_rank(start, end) }
    end = start
  }

  round
}

// Most districts have a rank to themselves, and then there's no level to search for.
fn Round.serve_alone(edit self, at: Size) {
  if @is_waiting(at) { @give(at, round_down(@reach(at), @unit)) }
  if @is_waiting(at) { @take_turn(at) }
}

// There can be a billion turns, so this skips those at which no area is full, and only takes the
// next few singly. Each time around, that cuts a district or finishes the rank.
fn Round.serve_rank(edit self, start: Size, end: Size) {
  covering = districts_by_area(@districts[start..end])
  loop {
    parts = List.filled_by(end - start, at => if @is_waiting(start + at) {
      @parts[start + at]
    } else {
      0
    })

    leader = parts.find_max_by(part => part) else return
    if parts[leader] == 0 { return }

    climb = Climb { parts, shares: copy @shares[start..end], largest: parts[leader], unit: @unit }
    level = climb.highest_level(@reach(start + leader), covering, @room)
    @give_all(start, climb.gains(level))
    @take_turns(start, end, level + @unit.units, climb.largest)
  }
}

// `gains` has an item for each district of the rank that begins at `start`.
fn Round.give_all(edit self, start: Size, gains: [Rate]) {
  for at, gain in gains {
    if gain > 0 { @give(start + at, gain) }
  }
}

// Takes the rank's next turns in order, as far as a fraction of `level` over `largest`.
fn Round.take_turns(edit self, start: Size, end: Size, level: Rate, largest: Rate) {
  var due = List<Size>()
  for at in start..end {
    if @is_waiting(at) and (@shares[at] + @unit.units) * largest <= level * @parts[at] {
      due.push(at)
    }
  }

  due.sort_with((first, second) => @goes_before(first, second))
  for at in due { @take_turn(at) }
}

fn Round.is_waiting(self, at: Size) -> Bool { @forced_by[at] is none and @shares[at] < @parts[at] }

// Returns how high a district's share could go if nobody else took any more room.
fn Round.reach(self, at: Size) -> Rate {
  least_room = @districts[at].areas.map(area => @room[area]).min() else return @parts[at]
  min(@shares[at] + least_room, @parts[at])
}

// Compares the next turns of two districts in one rank.
fn Round.goes_before(self, first: Size, second: Size) -> Bool {
  ((@shares[first] + @unit.units) * @parts[second], second)
    < ((@shares[second] + @unit.units) * @parts[first], first)
}

fn Round.take_turn(edit self, at: Size) {
  match @districts[at].areas.keys().filter(area => @room[area] < @unit.units).min() {
    some(full) => @forced_by[at] = full
    none => @give(at, @unit.units)
  }
}

fn Round.give(edit self, at: Size, amount: Rate) {
  @shares[at] += amount
  for area in @districts[at].areas { @room[area] -= amount }
}

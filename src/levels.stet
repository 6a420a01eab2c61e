// Finds how far the districts of a rank can rise together before an area runs out of room.
part of trimming

// A level is a rate for the district with the largest part. At that level, each of the others has
// the same fraction of its own part, rounded down. A district that has stopped has a part of zero.
data Climb { parts: List<Rate>, shares: List<Rate>, largest: Rate, unit: Unit }

// Returns what each district has to gain to reach a level.
fn Climb.gains(self, level: Rate) -> List<Rate> {
  List.filled_by(
    @parts.size,
    at => max(round_down(level * @parts[at] / @largest, @unit) - @shares[at], 0),
  )
}

// Returns a level whose gains fit in every area. It's the ceiling, or within a unit of one that
// doesn't fit.
fn Climb.highest_level(self, ceiling: Rate, covering: Map<Size, List<Size>>, room: [Rate]) -> Rate {
  var low: Rate = 0, high = ceiling, level = ceiling

  // An area that has room at `high` has room below it too, so it needn't be looked at again.
  var tight = covering.keys()
  loop {
    gains = @gains(level)
    overfull = tight.filter(area => covering[area].sum(at => gains[at]) > room[area])
    if overfull.is_empty() { low = level } else { (high, tight) = (level, overfull) }
    if high - low <= @unit.units { return low }
    level = (low + high) / 2
  }
}

// Returns the positions of the districts over each area that has any.
fn districts_by_area(districts: [District]) -> Map<Size, List<Size>> {
  var covering = Map<Size, List<Size>>()
  for at, district in districts {
    for area in district.areas { covering.get_or_insert(area, []).push(at) }
  }

  covering
}

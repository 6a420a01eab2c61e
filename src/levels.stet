// Finds how far the districts of a rank can rise together before an area runs out of room.
part of trimming

// A level is a rate for the district with the largest part. At that level, each of the others has
// the same fraction of its own part, rounded down. A district that has stopped has a part of zero.
type Climb { parts: List<Rate>, shares: List<Rate>, largest: Rate, unit: Unit }
  claim @parts.size == @shares.size and @largest > 0
  claim every at, part in @parts { 0 <= part <= @largest and @shares[at] >= 0 }

// A district's share at a level.
spec fn Climb.share_at(self, at: Int, level: Int) -> Int {
  exact = level * (@parts.get(at) else 0) / @largest
  exact - exact % @unit.units
}

spec fn Climb.gain(self, at: Int, level: Int) -> Int {
  max(@share_at(at, level) - (@shares.get(at) else 0), 0)
}

// The room that some districts would take up, in rising to a level.
spec fn Climb.load(self, districts: [Size], level: Int) -> Int {
  districts.sum(at => @gain(at, level))
}

// Returns what each district has to gain to reach a level.
fn Climb.gains(self, level: Rate) -> List<Rate> {
  proved require level >= 0

  claim result.size == @parts.size and every at, gain in result { gain == @gain(at, level) }

  List.filled_by(
    @parts.size,
    at => max(round_down(level * @parts[at] / @largest, @unit) - @shares[at], 0),
  )
}

// Returns a level whose gains fit in every area. It's the ceiling, or within a unit of one that
// doesn't fit.
fn Climb.highest_level(self, ceiling: Rate, covering: Map<Size, List<Size>>, room: [Rate]) -> Rate {
  proved require ceiling >= 0 and every left in room { left >= 0 }
  proved require every area, over in covering {
    area < room.size and every at in over { at < @parts.size }
  }

  claim 0 <= result <= ceiling
  claim every area, over in covering { @load(over, result) <= room[area] }

  var low: Rate = 0, high = ceiling, level = ceiling

  // An area that has room at one level has room below it too, so it needn't be looked at again.
  var tight = covering.keys()
  loop {
    invariant 0 <= low <= level <= high <= ceiling

    // Every area has room at `low`, and all but the tight ones have it at `high`.
    invariant every area, over in covering { @load(over, low) <= room[area] }
    invariant every area, over in covering { tight.has(area) or @load(over, high) <= room[area] }

    gains = @gains(level)
    overfull = tight.filter(area => covering[area].sum(at => gains[at]) > room[area])
    prove every area, over in covering { overfull.has(area) or @load(over, level) <= room[area] }
    if overfull.is_empty() { low = level } else { (high, tight) = (level, overfull) }
    if high - low <= @unit.units { return low }
    level = (low + high) / 2
  }
}

// Returns the positions of the districts over each area that has any.
fn districts_by_area(districts: [District]) -> Map<Size, List<Size>> {
  claim lists_districts(result, districts, districts.size)

  var covering = Map<Size, List<Size>>()
  for at, district in districts {
    invariant lists_districts(covering, districts, at)

    spec before = covering
    for area in district.areas {
      invariant every other: Size {
        if district.areas.has(other) and not _rest.has(other) {
          covering.has(other) and covering[other] == (before.get(other) else []) + [at]
        } else {
          covering.get(other) == before.get(other)
        }
      }

      covering.get_or_insert(area, []).push(at)
    }
  }

  covering
}

// The map lists which of the first `count` districts cover each area.
spec fn lists_districts(
  covering: Map<Size, List<Size>>,
  districts: [District],
  count: Int,
) -> Bool {
  0 <= count <= districts.size
    and (every area: Size {
      (covering.get(area) else [])
        == range_list(0, count).filter(at => districts[at].areas.has(area))
    })
    and every _, over in covering { over.size > 0 }
}

// All that the clerk enters, and the changes that she can make to it.
//
// A district or a home refers to an area by its position in `areas`.
import ./amounts { Cap, ProtectedRate, Unit, Usd, mills }
import ./names { Name }

pub data District {
  name: Name,
  request: Usd,
  areas: Set<Size> = Set(),
  // Whether it's in the same rank as the district above it.
  joins_above: Bool = false,
  protected_rate: ProtectedRate = 0,
}

pub data Area { name: Name, value: Usd }
pub data Home { name: Name, value: Usd, area: Size }

pub type Worksheet {
  pub cap: Cap? = none,
  pub unit: Unit = 0.001,
  // In the order of trimming, so the first is the first to be cut.
  pub readonly districts: List<District> = [],
  pub readonly areas: List<Area> = [],
  pub readonly homes: List<Home> = [],
}
  // No district or home is left in an area that's gone.
  claim every district in @districts {
    every area in district.areas { area < @areas.size }
  }
  claim every home in @homes { home.area < @areas.size }

  claim @districts.is_empty() or not @districts[0].joins_above

  // No two districts share a name, and nor do two areas. The saved file refers to areas by name.
  claim every at, district in @districts {
    every earlier in 0..at { @districts[earlier].name.key != district.name.key }
  }
  claim every at, area in @areas {
    every earlier in 0..at { @areas[earlier].name.key != area.name.key }
  }

pub type Direction = sooner | later
pub type Refusal = name_taken(Text) | has_home(Text) | no_rank_above

pub fn Refusal.message(self) -> Text {
  match self {
    :name_taken(name) => "The name {name} is already in use."
    :has_home(name) => "The sample home {name} is in this area. Move or remove it first."
    :no_rank_above => "The first district has no rank above it to share."
  }
}

pub fn Worksheet.new() -> Worksheet { Worksheet {} }

pub fn District.is_protected(self) -> Bool { @protected_rate > 0 }

// Returns the protected rate as it's shown, or a blank if there's none.
pub fn District.protected_rate_text(self, unit: Unit) -> Text {
  if @is_protected() { mills(@protected_rate.units, unit) } else { "" }
}

// Returns the positions of the districts that cover an area, in the order of trimming.
pub fn Worksheet.districts_over(self, area: Size) -> List<Size> {
  claim result == range_list(0, @districts.size).filter(at => @districts[at].areas.has(area))

  var covering = List<Size>()
  for at, district in @districts {
    if district.areas.has(area) { covering.push(at) }
  }

  covering
}

// Returns the number of each district's rank, such as 1, 1, 2.
pub fn Worksheet.ranks(self) -> List<Int> {
  claim are_ranks_of(@districts, result)

  var ranks = List<Int>(), rank = 0
  for district in @districts {
    if not district.joins_above { rank += 1 }
    ranks.push(rank)
  }

  ranks
}

pub spec fn are_ranks_of(districts: [District], ranks: [Int]) -> Bool {
  ranks.size == districts.size and every at, rank in ranks {
    if at == 0 {
      rank == 1
    } else {
      rank == ranks[at - 1] + if districts[at].joins_above { 0 } else { 1 }
    }
  }
}

// Changes the district at a position. With no position, it adds one at the end of the order.
pub fn Worksheet.put_district(edit self, at: Size?, name: Name, request: Usd) {
  require if at is some(row) { row < @districts.size }

  claim fails == any row, other in old @districts { at != row and other.name.key == name.key }
  claim if fails { identical(self, old self) }
  claim identical(self, Worksheet { ..old self, districts: @districts })
  claim if succeeds {
    match at {
      some(row) => identical(@districts, (old @districts).with_item_at(row, District {
        ..(old @districts)[row],
        name,
        request,
      }))
      none => identical(@districts, old @districts + [District { name, request }])
    }
  }

  if @districts.find_where(other => other.name.key == name.key) is some(holder) and at != holder {
    fail Refusal.name_taken(@districts[holder].name.text)
  }

  row = at else return @districts.push(District { name, request })
  @districts[row].name = name
  @districts[row].request = request
}

// Changes the area at a position, or with no position adds one.
pub fn Worksheet.put_area(edit self, at: Size?, area: Area) {
  require if at is some(row) { row < @areas.size }

  claim fails == any row, other in old @areas { at != row and other.name.key == area.name.key }
  claim if fails { identical(self, old self) }
  claim identical(self, Worksheet { ..old self, areas: @areas })
  claim if succeeds { @areas == with_row(old @areas, at, area) }

  if @areas.find_where(other => other.name.key == area.name.key) is some(holder) and at != holder {
    fail Refusal.name_taken(@areas[holder].name.text)
  }

  match at {
    some(row) => @areas[row] = area
    none => @areas.push(area)
  }
}

// Changes the home at a position, or with no position adds one. Homes may share a name, as when the
// same house is tried in every area.
pub fn Worksheet.put_home(edit self, at: Size?, home: Home) {
  require home.area < @areas.size
  require if at is some(row) { row < @homes.size }

  claim identical(self, Worksheet { ..old self, homes: @homes })
  claim @homes == with_row(old @homes, at, home)

  match at {
    some(row) => @homes[row] = home
    none => @homes.push(home)
  }
}

// The list with one row replaced, or with no position, added at the end.
pub spec fn with_row<T: Exact>(rows: [T], at: Size?, row: T) -> [T] {
  if at is some(replaced) and replaced < rows.size {
    rows.with_item_at(replaced, row)
  } else {
    rows + [row]
  }
}

pub fn Worksheet.set_coverage(edit self, district: Size, area: Size, is_covered: Bool) {
  require district < @districts.size and area < @areas.size

  claim differs_only_in_coverage(old self, self)
  claim every row, was in old @districts {
    every place in 0..@areas.size {
      @districts[row].areas.has(place)
        == if row == district and place == area { is_covered } else { was.areas.has(place) }
    }
  }

  edit areas = @districts[district].areas
  if is_covered { areas.add(area) } else { areas.swap_remove(area) }
}

pub spec fn differs_only_in_coverage(before: Worksheet, after: Worksheet) -> Bool {
  after.cap == before.cap
    and after.unit == before.unit
    and after.areas == before.areas
    and after.homes == before.homes
    and after.districts.size == before.districts.size
    and every row, was in before.districts { differs_only_in_areas(was, after.districts[row]) }
}

pub spec fn differs_only_in_areas(before: District, after: District) -> Bool {
  identical(after, District { ..before, areas: after.areas })
}

pub fn Worksheet.protect(edit self, at: Size, protected_rate: ProtectedRate) {
  require at < @districts.size

  claim identical(self, Worksheet { ..old self, districts: @districts })
  claim identical(@districts, (old @districts).with_item_at(at, District {
    ..(old @districts)[at],
    protected_rate,
  }))

  @districts[at].protected_rate = protected_rate
}

// Joins a district's rank to the one above, or splits the rank there if they're one already.
pub fn Worksheet.toggle_sharing(edit self, at: Size) {
  require at < @districts.size

  claim fails == (at == 0)
  claim if fails { identical(self, old self) }
  claim identical(self, Worksheet { ..old self, districts: @districts })
  claim if succeeds {
    identical(@districts, (old @districts).with_item_at(at, District {
      ..(old @districts)[at],
      joins_above: not (old @districts)[at].joins_above,
    }))
  }

  if at == 0 { fail Refusal.no_rank_above }
  @districts[at].joins_above = not @districts[at].joins_above
}

// Takes a district out of a shared rank, or if it's alone, past the neighboring rank. Returns its
// new position.
pub fn Worksheet.move_district(edit self, at: Size, direction: Direction) -> Size {
  require at < @districts.size

  claim identical(self, Worksheet { ..old self, districts: @districts })
  claim result < @districts.size == old @districts.size
  claim identical(@districts[result], District { ..(old @districts)[at], joins_above: false })
  claim is_alone(@districts, result)
  claim are_all_but(old @districts, at, @districts.without(result))

  // The districts that it passes are of one rank, which is its own unless it was alone.
  claim match direction {
    :sooner => if is_alone(old @districts, at) and at > 0 {
      share_a_rank(old @districts, result, at - 1)
    } else {
      share_a_rank(old @districts, result, at)
    }
    :later => if is_alone(old @districts, at) and at + 1 < @districts.size {
      share_a_rank(old @districts, at + 1, result)
    } else {
      share_a_rank(old @districts, at, result)
    }
  }

  // It stops at the far end of that rank.
  claim match direction {
    :sooner => not share_a_rank(old @districts, result - 1, result)
    :later => not share_a_rank(old @districts, result, result + 1)
  }

  is_shared = @districts[at].joins_above or @joins_below(at)
  var place = at
  match direction {
    :sooner => {
      if not is_shared and at > 0 { place -= 1 }
      while @districts[place].joins_above { place -= 1 }
    }
    :later => {
      if not is_shared and at + 1 < @districts.size { place += 1 }
      while @joins_below(place) { place += 1 }
    }
  }

  moved = District { ..@districts[at], joins_above: false }
  @remove_district(at)
  @districts.insert(place, moved)
  place
}

fn Worksheet.joins_below(self, at: Size) -> Bool {
  at + 1 < @districts.size and @districts[at + 1].joins_above
}

pub fn Worksheet.remove_district(edit self, at: Size) {
  require at < @districts.size

  claim identical(self, Worksheet { ..old self, districts: @districts })
  claim are_all_but(old @districts, at, @districts)

  // If it's the first of its rank, the next one takes over from it.
  if @joins_below(at) { @districts[at + 1].joins_above = @districts[at].joins_above }
  @districts.remove(at)
}

// One rank holds the districts from `first` to `last`.
spec fn share_a_rank(districts: [District], first: Int, last: Int) -> Bool {
  0 <= first <= last < districts.size and every at in first + 1..=last { districts[at].joins_above }
}

spec fn is_alone(districts: [District], at: Int) -> Bool {
  not share_a_rank(districts, at - 1, at) and not share_a_rank(districts, at, at + 1)
}

// The rest are as they were and in the same order, and two of them share a rank just if they did.
spec fn are_all_but(before: [District], removed: Int, rest: [District]) -> Bool {
  rest.size == before.size - 1 and every row, district in rest {
    was_at = position_before_removal(row, removed)
    identical(district, District {
      ..before[was_at],
      joins_above: share_a_rank(before, position_before_removal(row - 1, removed), was_at),
    })
  }
}

pub fn Worksheet.remove_home(edit self, at: Size) {
  require at < @homes.size

  claim identical(self, Worksheet { ..old self, homes: @homes })
  claim @homes == (old @homes).without(at)

  @homes.remove(at)
}

pub fn Worksheet.remove_area(edit self, at: Size) {
  require at < @areas.size

  claim fails == (old @homes).any(home => home.area == at)
  claim if fails { identical(self, old self) }
  claim @cap == old @cap and @unit == old @unit
  claim if succeeds { @areas == (old @areas).without(at) }

  // Each district covers just what it did, of the areas that are left.
  claim @districts.size == old @districts.size
  claim if succeeds {
    every row, was in old @districts {
      differs_only_in_areas(was, @districts[row]) and every area in 0..@areas.size {
        @districts[row].areas.has(area) == was.areas.has(position_before_removal(area, at))
      }
    }
  }

  // No home moves.
  claim @homes.size == old @homes.size
  claim if succeeds {
    every row, was in old @homes {
      @homes[row].name == was.name
        and @homes[row].value == was.value
        and position_before_removal(@homes[row].area, at) == was.area
        and @areas[@homes[row].area] == (old @areas)[was.area]
    }
  }

  if @homes.first_where(home => home.area == at) is some(home) {
    fail Refusal.has_home(home.name.text)
  }

  @districts = @districts.map(district => District {
    ..district,
    areas: areas_after_removal(district.areas, at),
  })

  @homes = @homes.map(home => Home { ..home, area: position_after_removal(home.area, at) })
  @areas.remove(at)
}

fn areas_after_removal(areas: Set<Size>, removed: Size) -> Set<Size> {
  claim every area in result { areas.has(position_before_removal(area, removed)) }
  claim every area in areas {
    area == removed or result.has(position_after_removal(area, removed))
  }

  var kept = Set<Size>()
  for area in areas {
    if area != removed { kept.add(position_after_removal(area, removed)) }
  }

  kept
}

fn position_after_removal(area: Size, removed: Size) -> Size {
  if area > removed { area - 1 } else { area }
}

spec fn position_before_removal(area: Int, removed: Int) -> Int {
  if area < removed { area } else { area + 1 }
}

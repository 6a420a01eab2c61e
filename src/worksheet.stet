// All that the clerk enters, and the changes that she can make to it.
//
// A district or a home refers to an area by its position in `areas`.
import ./amounts { Cap, Unit, Usd }
import ./names { Name }

pub data District { name: Name, request: Usd, areas: Set<Size> = Set() }
pub data Area { name: Name, value: Usd }
pub data Home { name: Name, value: Usd, area: Size }

pub type Worksheet {
  pub cap: Cap? = none,
  pub unit: Unit = 0.001,
  // In the order of trimming, so the first is the first to be cut.
  pub readonly districts: List<District> = [],
  pub readonly areas: List<Area> = [],
  pub readonly homes: List<Home> = [],
}
  // No district or home is left in an area that's gone.
  claim every district in @districts {
    every area in district.areas { area < @areas.size }
  }
  claim every home in @homes { home.area < @areas.size }

pub type Refusal = name_taken(Text) | has_home(Text)

pub fn Refusal.message(self) -> Text {
  match self {
    :name_taken(name) => "The name {name} is already in use."
    :has_home(name) => "The sample home {name} is in this area. Move or remove it first."
  }
}

pub fn Worksheet.new() -> Worksheet { Worksheet {} }

// Returns the positions of the districts that cover an area, in the order of trimming.
pub fn Worksheet.districts_over(self, area: Size) -> List<Size> {
  claim result == range_list(0, @districts.size).filter(at => @districts[at].areas.has(area))

  var covering = List<Size>()
  for at, district in @districts {
    if district.areas.has(area) { covering.push(at) }
  }

  covering
}

// Changes the district at a position. With no position, it adds one at the end of the order.
pub fn Worksheet.put_district(edit self, at: Size?, name: Name, request: Usd) {
  require if at is some(row) { row < @districts.size }

  if @districts.find_where(other => other.name.key == name.key) is some(holder) and at != holder {
    fail Refusal.name_taken(@districts[holder].name.text)
  }

  row = at else return @districts.push(District { name, request })
  @districts[row].name = name
  @districts[row].request = request
}

// Changes the area at a position, or with no position adds one.
pub fn Worksheet.put_area(edit self, at: Size?, area: Area) {
  require if at is some(row) { row < @areas.size }

  if @areas.find_where(other => other.name.key == area.name.key) is some(holder) and at != holder {
    fail Refusal.name_taken(@areas[holder].name.text)
  }

  match at {
    some(row) => @areas[row] = area
    none => @areas.push(area)
  }
}

// Changes the home at a position, or with no position adds one. Homes may share a name, as when the
// same house is tried in every area.
pub fn Worksheet.put_home(edit self, at: Size?, home: Home) {
  require home.area < @areas.size
  require if at is some(row) { row < @homes.size }

  match at {
    some(row) => @homes[row] = home
    none => @homes.push(home)
  }
}

pub fn Worksheet.set_coverage(edit self, district: Size, area: Size, is_covered: Bool) {
  require district < @districts.size and area < @areas.size

  edit areas = @districts[district].areas
  if is_covered { areas.add(area) } else { areas.swap_remove(area) }
}

pub fn Worksheet.swap_districts(edit self, first: Size, second: Size) {
  require first < @districts.size and second < @districts.size

  @districts.swap(first, second)
}

pub fn Worksheet.remove_district(edit self, at: Size) {
  require at < @districts.size

  @districts.remove(at)
}

pub fn Worksheet.remove_home(edit self, at: Size) {
  require at < @homes.size

  @homes.remove(at)
}

pub fn Worksheet.remove_area(edit self, at: Size) {
  require at < @areas.size

  claim fails == (old @homes).any(home => home.area == at)
  claim if fails { identical(self, old self) }
  claim @cap == old @cap and @unit == old @unit
  claim if succeeds { @areas == (old @areas).without(at) }

  // Each district covers just what it did, of the areas that are left.
  claim @districts.size == old @districts.size
  claim if succeeds {
    every row, was in old @districts {
      @districts[row].name == was.name
        and @districts[row].request == was.request
        and every area in 0..@areas.size {
          @districts[row].areas.has(area) == was.areas.has(position_before_removal(area, at))
        }
    }
  }

  // No home moves.
  claim @homes.size == old @homes.size
  claim if succeeds {
    every row, was in old @homes {
      @homes[row].name == was.name
        and @homes[row].value == was.value
        and position_before_removal(@homes[row].area, at) == was.area
        and @areas[@homes[row].area] == (old @areas)[was.area]
    }
  }

  if @homes.first_where(home => home.area == at) is some(home) {
    fail Refusal.has_home(home.name.text)
  }

  @districts = @districts.map(district => District {
    ..district,
    areas: areas_after_removal(district.areas, at),
  })

  @homes = @homes.map(home => Home { ..home, area: position_after_removal(home.area, at) })
  @areas.remove(at)
}

fn areas_after_removal(areas: Set<Size>, removed: Size) -> Set<Size> {
  claim every area in result { areas.has(position_before_removal(area, removed)) }
  claim every area in areas {
    area == removed or result.has(position_after_removal(area, removed))
  }

  var kept = Set<Size>()
  for area in areas {
    if area != removed { kept.add(position_after_removal(area, removed)) }
  }

  kept
}

fn position_after_removal(area: Size, removed: Size) -> Size {
  if area > removed { area - 1 } else { area }
}

spec fn position_before_removal(area: Int, removed: Int) -> Int {
  if area < removed { area } else { area + 1 }
}

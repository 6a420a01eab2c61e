// Worksheets for the other tests.
import random { Rng }
import ./amounts { Cap, Dollars, Mills, Unit, Usd, rate_scale }
import ./names { Name }
import ./worksheet { Area, Home, Worksheet }
import ./worksheet_json

pub const cedar_json: [u8] = embed "../examples/cedar-county.json"

pub fn cedar_county() -> Worksheet { worksheet_json.decode(cedar_json) }

pub fn named(text: Str) -> Name { Name.read(text) else panic("that's a name") }

// Each district is its name, its request and the positions of its areas.
pub fn county(cap: Cap?, areas: [(Str, Usd)], districts: [(Str, Usd, List<Size>)]) -> Worksheet {
  var sheet = Worksheet.new()
  sheet.cap = cap
  for (name, value) in areas { sheet.put_area(none, Area { name: named(name), value }) }
  for at, (name, request, covered) in districts {
    sheet.put_district(none, named(name), request)
    for area in covered { sheet.set_coverage(at, area, true) }
  }

  sheet
}

// The districts need 2, 5 and 10 mills. That's 17 in Village, 12 in Farms and 10 in Hills.
pub fn small_county(cap: Cap?) -> Worksheet {
  var sheet = county(
    cap,
    [("Village", 1_000_000), ("Farms", 3_000_000), ("Hills", 2_000_000)],
    [("Fire", 8_000, [0, 1]), ("Town", 5_000, [0]), ("School", 60_000, [0, 1, 2])],
  )
  sheet.put_home(none, Home { name: named("Cottage"), value: 100_000, area: 0 })
  sheet.put_home(none, Home { name: named("Farmhouse"), value: 250_000, area: 1 })
  sheet
}

// Joins each of these districts to the one above.
pub fn with_sharing(take sheet: Worksheet, districts: [Size]) -> Worksheet {
  var joined = sheet
  for at in districts { joined.toggle_sharing(at) }
  joined
}

// The districts need 8 and 10 mills under a cap of 10, and overlap only in Park.
pub fn county_with_park(park_value: Usd) -> Worksheet {
  county(
    10,
    [("East", 100_000_000), ("West", 100_000_000), ("Park", park_value)],
    [("Fire", 800_000, [0, 2]), ("School", 1_000_000, [1, 2])],
  )
}

// A generated county. A small one often has ties, and shrinks to an example that's easy to read.
pub type Sketch = small(SmallSketch) | any_size(seed: u64)

pub fn Sketch.worksheet(self) -> Worksheet {
  var sheet = @plain_worksheet()
  match self {
    :small(small) => for at, district in small.districts[..sheet.districts.size] {
      if at > 0 and district.joins_above { sheet.toggle_sharing(at) }
      if district.protected is some(steps) { sheet.protect(at, Mills.units(Int(steps) * 62_500)) }
    }
    :any_size(seed) => {
      var rng = random.new(~seed)
      cap = sheet.cap?.units else most_millionths
      for at in 0..sheet.districts.size {
        if at > 0 and rng.chance(0.5) { sheet.toggle_sharing(at) }
        if rng.chance(0.4) { sheet.protect(at, Mills.units(rng.between(0, cap))) }
      }
    }
  }

  sheet
}

// The same county, with each district alone and unprotected.
pub fn Sketch.plain_worksheet(self) -> Worksheet {
  match self {
    :small(small) => small.worksheet()
    :any_size(seed) => county_of_any_size(seed)
  }
}

// It has few areas and requests of like size, so that districts overlap and the cap usually cuts
// some of them and not all.
pub data SmallSketch {
  cap_tenths: u8?,
  unit: SketchUnit,
  values: [u16; 5],
  districts: List<SketchDistrict>,
}

pub data SketchDistrict { request: u8, covers: [Bool; 5], joins_above: Bool, protected: u8? }

pub table SketchUnit | unit: Unit {
  fine               | 0.001
  tenth              | 0.1
  odd                | 0.35
  whole              | 1
}

fn SmallSketch.worksheet(self) -> Worksheet {
  var sheet = Worksheet.new()
  sheet.cap = @cap_tenths.map(tenths => Mills.units(Int(tenths) * 100_000))
  sheet.unit = @unit.unit
  for at, value in @values {
    sheet.put_area(none, Area {
      name: named("Area {at}"),
      value: Dollars.units(Int(value) * 10_001),
    })

    sheet.put_home(none, Home {
      name: named("Home {at}"),
      value: Dollars.units(Int(value) * 997),
      area: at,
    })
  }

  for at, district in @districts.first_items(8) {
    sheet.put_district(none, named("District {at}"), Dollars.units(Int(district.request) * 1_003))
    for area, is_covered in district.covers { sheet.set_coverage(at, area, is_covered) }
  }

  sheet
}

const most_cents = 99_999_999_999_999
const most_millionths = 1_000_000_000

// Its amounts, cap and unit can be any that the clerk can enter. If each were drawn by itself, the
// cap would cut everyone or no one, so most of the requests are sized to it.
fn county_of_any_size(seed: u64) -> Worksheet {
  var rng = random.new(seed), sheet = Worksheet.new()
  cap = figure(edit rng, most_millionths)
  if rng.chance(0.9) { sheet.cap = Mills.units(cap) }
  coarsest = if rng.chance(0.9) { cap / 20 } else { most_millionths }
  sheet.unit = Mills.units(max(figure(edit rng, coarsest), 1))

  for at in 0..rng.between(1, 6) {
    sheet.put_area(none, Area { name: named("Area {at}"), value: any_usd(edit rng) })
  }

  for at in 0..rng.between(0, 6) {
    area = rng.below(sheet.areas.size)
    sheet.put_home(none, Home { name: named("Home {at}"), value: any_usd(edit rng), area })
  }

  for at in 0..rng.between(0, 8) {
    var covered = List<Size>()
    for area in 0..sheet.areas.size {
      if rng.chance(0.6) { covered.push(area) }
    }

    base = covered.sum(area => i128(sheet.areas[area].value.units))
    sized = Dollars.units(Int(min(base * rng.between(0, cap) / rate_scale, most_cents)))
    request: Usd = if rng.chance(0.85) { sized } else { any_usd(edit rng) }
    sheet.put_district(none, named("District {at}"), request)
    rng.shuffle(edit covered)  // The order in which they were checked off mustn't matter.
    for area in covered { sheet.set_coverage(at, area, true) }
  }

  sheet
}

fn any_usd(edit rng: Rng) -> Usd { Dollars.units(figure(edit rng, most_cents)) }

// Returns a number from 0 to `most`. Each count of digits is as likely as another, and both ends of
// the range are common.
fn figure(edit rng: Rng, most: Int) -> Int {
  match rng.below(16) {
    0 => 0
    1 => most
    else => rng.between(0, most / 10.pow(rng.below("{most}".size)))
  }
}

// Worksheets for the other tests.
import ./amounts { Cap, Dollars, Mills, Unit, Usd }
import ./names { Name }
import ./worksheet { Area, Home, Worksheet }

pub fn named(text: Str) -> Name { Name.read(text) else panic("that's a name") }

// Each district is its name, its request and the positions of its areas.
pub fn county(cap: Cap?, areas: [(Str, Usd)], districts: [(Str, Usd, List<Size>)]) -> Worksheet {
  var sheet = Worksheet.new()
  sheet.cap = cap
  for (name, value) in areas { sheet.put_area(none, Area { name: named(name), value }) }
  for at, (name, request, covered) in districts {
    sheet.put_district(none, named(name), request)
    for area in covered { sheet.set_coverage(at, area, true) }
  }

  sheet
}

// The districts need 2, 5 and 10 mills. That's 17 in Village, 12 in Farms and 10 in Hills.
pub fn small_county(cap: Cap?) -> Worksheet {
  var sheet = county(
    cap,
    [("Village", 1_000_000), ("Farms", 3_000_000), ("Hills", 2_000_000)],
    [("Fire", 8_000, [0, 1]), ("Town", 5_000, [0]), ("School", 60_000, [0, 1, 2])],
  )
  sheet.put_home(none, Home { name: named("Cottage"), value: 100_000, area: 0 })
  sheet.put_home(none, Home { name: named("Farmhouse"), value: 250_000, area: 1 })
  sheet
}

// A generated county. It has few areas and requests of like size, so that districts overlap and the
// cap usually cuts some of them and not all.
pub data Sketch {
  cap_tenths: u8?,
  unit: SketchUnit,
  values: [u16; 5],
  districts: List<SketchDistrict>,
}

pub data SketchDistrict { request: u8, covers: [Bool; 5] }

pub table SketchUnit | unit: Unit {
  fine               | 0.001
  tenth              | 0.1
  odd                | 0.35
  whole              | 1
}

pub fn Sketch.worksheet(self) -> Worksheet {
  var sheet = Worksheet.new()
  sheet.cap = @cap_tenths.map(tenths => Mills.units(Int(tenths) * 100_000))
  sheet.unit = @unit.unit
  for at, value in @values {
    sheet.put_area(none, Area {
      name: named("Area {at}"),
      value: Dollars.units(Int(value) * 10_001),
    })

    sheet.put_home(none, Home {
      name: named("Home {at}"),
      value: Dollars.units(Int(value) * 997),
      area: at,
    })
  }

  for at, district in @districts.first_items(8) {
    sheet.put_district(none, named("District {at}"), Dollars.units(Int(district.request) * 1_003))
    for area, is_covered in district.covers { sheet.set_coverage(at, area, is_covered) }
  }

  sheet
}

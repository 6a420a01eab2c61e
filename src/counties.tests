// Worksheets for the other tests.
import ./amounts { Cap, Unit, Usd }
import ./names { Name }
import ./worksheet { Area, Home, Worksheet }

pub fn named(text: Str) -> Name { Name.read(text) else panic("that's a name") }

// Each district is its name, its request and the positions of its areas.
pub fn county(cap: Cap?, areas: [(Str, Usd)], districts: [(Str, Usd, List<Size>)]) -> Worksheet {
  var sheet = Worksheet.new()
  sheet.cap = cap
  for (name, value) in areas { sheet.put_area(none, Area { name: named(name), value }) }
  for at, (name, request, covered) in districts {
    sheet.put_district(none, named(name), request)
    for area in covered { sheet.set_coverage(at, area, true) }
  }

  sheet
}

// The districts need 2, 5 and 10 mills. That's 17 in Village, 12 in Farms and 10 in Hills.
pub fn small_county(cap: Cap?) -> Worksheet {
  var sheet = county(
    cap,
    [("Village", 1_000_000), ("Farms", 3_000_000), ("Hills", 2_000_000)],
    [("Fire", 8_000, [0, 1]), ("Town", 5_000, [0]), ("School", 60_000, [0, 1, 2])],
  )
  sheet.put_home(none, Home { name: named("Cottage"), value: 100_000, area: 0 })
  sheet.put_home(none, Home { name: named("Farmhouse"), value: 250_000, area: 1 })
  sheet
}

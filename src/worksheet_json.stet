// A worksheet as it's saved. People may edit the file, so it refers to areas by name, and what's
// read is entered again through the worksheet's own methods.
import json { Json }
import unicode
import ./amounts { Cap, Unit, Usd }
import ./names { Name }
import ./worksheet { Area, Home, Refusal, Worksheet }

data Saved {
  cap: Cap?,
  unit: Unit,
  areas: List<SavedArea>,
  districts: List<SavedDistrict>,
  homes: List<SavedHome>,
}

data SavedArea { name: Text, value: Usd }
data SavedDistrict { name: Text, request: Usd, areas: List<Text> }
data SavedHome { name: Text, value: Usd, area: Text }

Saved is Json { is_saved = true }

pub data Invalid { reason: Text }

pub fn encode(sheet: Worksheet) -> Text {
  saved = Saved {
    cap: sheet.cap,
    unit: sheet.unit,
    areas: sheet.areas.map(area => SavedArea { name: area.name.text, value: area.value }),
    districts: sheet.districts.map(district => SavedDistrict {
      name: district.name.text,
      request: district.request,
      areas: district.areas.keys().sorted().map(area => sheet.areas[area].name.text),
    }),
    homes: sheet.homes.map(home => SavedHome {
      name: home.name.text,
      value: home.value,
      area: sheet.areas[home.area].name.text,
    }),
  }

  "{json.pretty(json.encode(saved))}\n"
}

pub fn decode(contents: [u8]) -> Worksheet {
  enter(json.decode_saved<Saved>(contents)) catch e {
    fail match e {
      json.Error(problem) => Invalid { reason: "{problem}" }
      Refusal(refusal) => Invalid { reason: refusal.message() }
      Invalid(invalid) => invalid
    }
  }
}

fn enter(saved: Saved) -> Worksheet {
  var sheet = Worksheet.new(), positions = Map<Text, Size>()
  sheet.cap = saved.cap
  sheet.unit = saved.unit
  for at, area in saved.areas {
    name = read_name(area.name)
    sheet.put_area(none, Area { name, value: area.value })
    positions[name.key] = at
  }

  for at, district in saved.districts {
    sheet.put_district(none, read_name(district.name), district.request)
    for area in district.areas { sheet.set_coverage(at, find_area(positions, area), true) }
  }

  for home in saved.homes {
    area = find_area(positions, home.area)
    sheet.put_home(none, Home { name: read_name(home.name), value: home.value, area })
  }

  sheet
}

fn read_name(text: Str) -> Name {
  Name.read(text)
    else fail Invalid { reason: "The name {json.quote(text)} is blank or has a control character." }
}

fn find_area(positions: Map<Text, Size>, name: Str) -> Size {
  positions.get(unicode.name_key(name))
    else fail Invalid { reason: "There's no area named {json.quote(name)}." }
}

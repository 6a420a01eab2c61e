// A worksheet as it's saved. People may edit the file, so it refers to areas by name, and what's
// read is entered again through the worksheet's own methods.
import json { Json }
import unicode
import ./amounts { Cap, ProtectedRate, Unit, Usd }
import ./names { Name }
import ./worksheet { Area, Home, Refusal, Worksheet }

data Saved {
  cap: Cap?,
  unit: Unit,
  areas: List<SavedArea>,
  districts: List<SavedDistrict>,
  homes: List<SavedHome>,
}

data SavedArea { name: Text, value: Usd }

// A district with no rank starts a new one.
data SavedDistrict {
  name: Text,
  rank: Int?,
  request: Usd,
  protected_rate: ProtectedRate?,
  areas: List<Text>,
}

data SavedHome { name: Text, value: Usd, area: Text }

Saved is Json { is_saved = true }

pub data Invalid { reason: Text }

pub fn encode(sheet: Worksheet) -> Text {
  ranks = sheet.ranks()
  has_shared_rank = sheet.districts.any(district => district.joins_above)
  saved = Saved {
    cap: sheet.cap,
    unit: sheet.unit,
    areas: sheet.areas.map(area => SavedArea { name: area.name.text, value: area.value }),
    districts: List.filled_by(ranks.size, at => {
      district = sheet.districts[at]
      SavedDistrict {
        name: district.name.text,
        rank: if has_shared_rank { ranks[at] } else { none },
        request: district.request,
        protected_rate: if district.is_protected() { district.protected_rate } else { none },
        areas: district.areas.keys().sorted().map(area => sheet.areas[area].name.text),
      }
    }),
    homes: sheet.homes.map(home => SavedHome {
      name: home.name.text,
      value: home.value,
      area: sheet.areas[home.area].name.text,
    }),
  }

  "{json.pretty(json.encode(saved))}\n"
}

pub fn decode(contents: [u8]) -> Worksheet {
  enter(json.decode_saved<Saved>(contents)) catch e {
    fail match e {
      json.Error(problem) => Invalid { reason: "{problem}" }
      Refusal(refusal) => Invalid { reason: refusal.message() }
      Invalid(invalid) => invalid
    }
  }
}

fn enter(saved: Saved) -> Worksheet {
  var sheet = Worksheet.new(), positions = Map<Text, Size>()
  sheet.cap = saved.cap
  sheet.unit = saved.unit
  for at, area in saved.areas {
    name = read_name(area.name)
    sheet.put_area(none, Area { name, value: area.value })
    positions[name.key] = at
  }

  var last_rank = 0
  for at, district in saved.districts {
    sheet.put_district(none, read_name(district.name), district.request)
    for area in district.areas { sheet.set_coverage(at, find_area(positions, area), true) }
    if district.protected_rate is some(rate) { sheet.protect(at, rate) }
    rank = read_rank(district, last_rank)
    if rank == last_rank { sheet.toggle_sharing(at) }
    last_rank = rank
  }

  for home in saved.homes {
    area = find_area(positions, home.area)
    sheet.put_home(none, Home { name: read_name(home.name), value: home.value, area })
  }

  sheet
}

fn read_name(text: Str) -> Name {
  Name.read(text)
    else fail Invalid { reason: "The name {json.quote(text)} is blank or has a control character." }
}

// `above` is the rank of the district above, or zero for the first.
fn read_rank(district: SavedDistrict, above: Int) -> Int {
  rank = district.rank else above + 1
  if rank == above + 1 or (rank == above and above > 0) { return rank }
  allowed = if above == 0 { "1" } else { "{above} or {above + 1}" }
  fail Invalid { reason: "The rank of {json.quote(district.name)} has to be {allowed}." }
}

fn find_area(positions: Map<Text, Size>, name: Str) -> Size {
  positions.get(unicode.name_key(name))
    else fail Invalid { reason: "There's no area named {json.quote(name)}." }
}

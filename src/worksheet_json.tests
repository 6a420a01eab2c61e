import ./counties { Sketch, cedar_json, named, small_county, with_sharing }

test "a worksheet reads back as it was saved" (
  sketch: Sketch,
  cap: Cap?,
  unit: Unit,
  value: Usd,
  text: Text,
) {
  var sheet = sketch.worksheet()
  sheet.cap = cap
  sheet.unit = unit
  if Name.read("The {text}") is some(name) { sheet.put_area(0, Area { name, value }) }
  expect decode(encode(sheet)) == sheet
}

test "the example county can be read" {
  sheet = decode(cedar_json)
  expect sheet.cap == 22.5 and sheet.districts_over(3) == [1, 5, 6] and sheet.homes[2].area == 3
}

// Returns why the small county's file is refused after an edit.
fn reason_after(before: Str, after: Str) -> Text {
  edited = encode(small_county(16)).replace(before, after)
  _ = decode(edited) catch e { return e.reason }
  "accepted"
}

test "a slip in an edited file is refused with its reason" {
  expect reason_after(`"area": "Farms"`, `"area": "Farm"`) == `There's no area named "Farm".`
  expect reason_after(`"name": "Hills"`, `"name": "Hill"`) == `There's no area named "Hills".`
  expect reason_after(`"Town"`, `"fire"`) == "The name Fire is already in use."
  expect reason_after(`"Town"`, `" "`) == `The name " " is blank or has a control character.`
  expect reason_after("8000.00", each("-1", "0.001", "1e12")).contains("districts[0].request")
  expect reason_after("0.001000", "0").contains("unit")
}

// The file for districts with these ranks, where "" leaves a rank out.
fn ranked_file(ranks: [Str]) -> Text {
  districts = List.filled_by(ranks.size, at => {
    rank = if ranks[at].is_empty() { "" } else { `"rank": ` + "{ranks[at]}, " }
    `{"name": "D` + "{at}" + `", ` + rank + `"request": 1, "areas": []}`
  })

  `{"unit": 1, "areas": [], "homes": [], "districts": [` + districts.join(", ") + "]}"
}

test "ranks are read from a file, and a district with none starts its own" {
  expect decode(ranked_file(["1", "1", "2", "3", "3"])).ranks() == [1, 1, 2, 3, 3]
  expect decode(ranked_file(["1", "1", "", ""])).ranks() == [1, 1, 2, 3]
  expect decode(cedar_json).ranks() == [1, 2, 3, 4, 5, 6, 7]
}

test "ranks are saved once any is shared" {
  sheet = with_sharing(small_county(16), [2])
  expect decode(encode(sheet)) == sheet
  expect not encode(small_county(16)).contains("rank")
}

test "a file with a rank that's out of order, or isn't a whole number, is refused" {
  expect decode(ranked_file([each("0", "2", "-1")])) fails Invalid {
    reason: `The rank of "D0" has to be 1.`,
  }

  expect decode(ranked_file(["1", "2", each("1", "4", "0", "9223372036854775807")])) fails Invalid {
    reason: `The rank of "D2" has to be 2 or 3.`,
  }

  expect decode(ranked_file(["1", each("1.5", `"1"`, "true")])) fails Invalid { .. }
}

test "a protected rate is saved if there is one, and a file with an invalid one is refused" {
  var sheet = small_county(16)
  expect not encode(sheet).contains("protected")
  expect decode(cedar_json).districts.all(district => not district.is_protected())

  sheet.protect(1, 0.5009)
  expect decode(encode(sheet)) == sheet
  expect decode(encode(sheet).replace("0.500900", each("0", "null"))) == small_county(16)
  edited = encode(sheet).replace("0.500900", each("-1", "1000.000001", "0.1234567", "true"))
  expect decode(edited) fails Invalid { reason } and reason.contains("districts[1].protected_rate")
}

test "a misspelled cap isn't taken for no cap" {
  expect reason_after(`"cap"`, `"cpa"`).contains("isn't known")
}

test "a damaged file is read or refused" (position: u16, byte: u8) {
  var contents = copy cedar_json
  contents[Int(position) % contents.size] = byte
  _ = decode(contents) catch _ { return }
}

test "names in a file are read as they are, even ones that look the same" {
  names: List<Text> = ["Fire", "Fire\u{200b}", "\u{200b}", "Valley  Fire", "Valley\u{a0}Fire"]
  var sheet = Worksheet.new()
  for name in names { sheet.put_district(none, named(name), 1) }
  expect decode(encode(sheet)).districts.map(district => district.name.text) == names
}

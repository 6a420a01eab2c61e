import ./counties { named, small_county }

fn Worksheet.coverage(self) -> List<Text> {
  @districts.map(district => {
    names = district.areas.keys().sorted().map(area => @areas[area].name.text)
    "{district.name.text}: {names.join(" ")}"
  })
}

test "two districts, or two areas, can't share a name" {
  var sheet = small_county(none)
  expect sheet.put_district(each(none, some(1)), named("FIRE"), 1) fails :name_taken("Fire")
  expect sheet.put_area(each(none, some(0)), Area {
    name: named("farms"),
    value: 1,
  }) fails :name_taken("Farms")

  expect sheet == small_county(none)
}

test "a district keeps its areas when it's changed or moved" {
  var sheet = small_county(none)
  sheet.put_district(0, named("FIRE"), 9_000)
  sheet.swap_districts(0, 1)
  expect sheet.coverage() == ["Town: Village", "FIRE: Village Farms", "School: Village Farms Hills"]
  expect sheet.districts[1].request == 9_000
}

test "coverage can be given and taken away" {
  var sheet = small_county(none)
  sheet.set_coverage(1, 1, true)
  sheet.set_coverage(0, 1, false)
  expect sheet.districts_over(1) == [1, 2]
}

test "an area with a home in it can't be removed" {
  var sheet = small_county(none)
  expect sheet.remove_area(1) fails :has_home("Farmhouse")
  expect sheet == small_county(none)
}

test "removing an area leaves the other areas their districts and homes" {
  var sheet = small_county(none)
  sheet.remove_home(0)
  sheet.remove_area(0)
  expect sheet.coverage() == ["Fire: Farms", "Town: ", "School: Farms Hills"]
  expect sheet.areas[sheet.homes[0].area].name.text == "Farms"
}

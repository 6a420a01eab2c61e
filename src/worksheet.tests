import ./counties { named, small_county }

fn Worksheet.coverage(self) -> List<Text> {
  @districts.map(district => {
    names = district.areas.keys().sorted().map(area => @areas[area].name.text)
    "{district.name.text}: {names.join(" ")}"
  })
}

test "two districts, or two areas, can't share a name" {
  var sheet = small_county(none)
  expect sheet.put_district(each(none, some(1)), named("FIRE"), 1) fails :name_taken("Fire")
  expect sheet.put_area(each(none, some(0)), Area {
    name: named("farms"),
    value: 1,
  }) fails :name_taken("Farms")

  expect sheet == small_county(none)
}

test "a district keeps its areas when it's changed or moved" {
  var sheet = small_county(none)
  sheet.put_district(0, named("FIRE"), 9_000)
  _ = sheet.move_district(0, :later)
  expect sheet.coverage() == ["Town: Village", "FIRE: Village Farms", "School: Village Farms Hills"]
  expect sheet.districts[1].request == 9_000
}

test "coverage can be given and taken away" {
  var sheet = small_county(none)
  sheet.set_coverage(1, 1, true)
  sheet.set_coverage(0, 1, false)
  expect sheet.districts_over(1) == [1, 2]
}

test "an area with a home in it can't be removed" {
  var sheet = small_county(none)
  expect sheet.remove_area(1) fails :has_home("Farmhouse")
  expect sheet == small_county(none)
}

test "removing an area leaves the other areas their districts and homes" {
  var sheet = small_county(none)
  sheet.remove_home(0)
  sheet.remove_area(0)
  expect sheet.coverage() == ["Fire: Farms", "Town: ", "School: Farms Hills"]
  expect sheet.areas[sheet.homes[0].area].name.text == "Farms"
}

// An order is written as its ranks, so "A BC" has A alone, and then B and C together.
fn in_order(order: Str) -> Worksheet {
  var sheet = Worksheet.new()
  for rank in order.words() {
    for at, letter in rank.char_list() {
      sheet.put_district(none, named("{letter}"), 1)
      if at > 0 { sheet.toggle_sharing(sheet.districts.size - 1) }
    }
  }

  sheet
}

fn Worksheet.order(self) -> Text {
  @districts
    .map(district => "{if district.joins_above { "" } else { " " }}{district.name.text}")
    .join("")
    .trim()
}

test "ranks are numbered from one, with no gaps" {
  expect in_order("AB C DEF G").ranks() == [1, 1, 2, 3, 3, 3, 4]
}

test "a district leaves a shared rank, and one that's alone passes a whole rank" {
  cases: List<(Str, Size, Direction, Str)> = [
    ("A BCD E", 0, :later, "BCD A E"),
    ("A BCD E", 4, :sooner, "A E BCD"),
    ("A BCD E", 2, :sooner, "A C BD E"),
    ("A BCD E", 1, :later, "A CD B E"),
    ("A BCD E", 0, :sooner, "A BCD E"),
    ("A BCD E", 4, :later, "A BCD E"),
    ("AB C", 1, :sooner, "B A C"),
    ("AB C", 0, :sooner, "A B C"),
    ("A BC", 2, :later, "A B C"),
  ]
  for (before, at, direction, after) in cases {
    var sheet = in_order(before)
    place = sheet.move_district(at, direction)
    expect sheet.order() == after
    expect sheet.districts[place].name == in_order(before).districts[at].name
  }
}

test "two ranks can be joined, or one split, but the first has none above it" {
  var sheet = in_order("A BCD E")
  expect sheet.toggle_sharing(0) fails :no_rank_above
  expect sheet.order() == "A BCD E"
  (at, after) = each((1, "ABCD E"), (2, "A B CD E"))
  sheet.toggle_sharing(at)
  expect sheet.order() == after
}

test "deleting a district neither joins nor splits the others" {
  for at, after in ["BCD E FG", "A CD E FG", "A BD E FG", "A BC E FG", "A BCD FG", "A BCD E G"] {
    var sheet = in_order("A BCD E FG")
    sheet.remove_district(at)
    expect sheet.order() == after
  }
}

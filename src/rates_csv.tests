import ./counties { county, county_with_park, named, small_county }

test "the export has each district's rate and shortfall" {
  var sheet = small_county(16)
  sheet.put_district(2, named("School"), 60_001)
  sheet.put_district(none, named("Port"), 75)
  expect encode(LevyTable.of(sheet)).split_text("\r\n").list() == [
    "\u{feff}Trim order,District,Taxable value,Request,Needed per $1000,Rate per $1000,Raises,"
      + "Shortfall,Lost to cap,Lost to rounding,Note,Protected per $1000",
    "1,Fire,4000000.00,8000.00,2.000,1.000,4000.00,4000.00,4000.00,0.00,Cut by the cap in Village,",
    "2,Town,1000000.00,5000.00,5.000,5.000,5000.00,0.00,0.00,0.00,,",
    "3,School,6000000.00,60001.00,10.000,10.000,60000.00,1.00,0.00,1.00,,",
    "4,Port,0.00,75.00,0.000,0.000,0.00,75.00,0.00,0.00,No taxable value,",
    "",
  ]
}

fn notes(table: LevyTable) -> List<Text> { csv.rows(encode(table), ',')[1..].map(row => row[10]) }

test "the note says if the area that forced a cut has no taxable value" {
  expect notes(LevyTable.of(county_with_park(0)))
    == ["Cut by the cap in Park, which has no taxable value", ""]
  expect notes(LevyTable.of(county_with_park(each(0.01, 1)))) == ["Cut by the cap in Park", ""]
}

test "a name can't break its row or run as a formula" {
  sheet = county(none, [], [(`Fire, "North"`, 1, []), ("=1+1", 1, [])])
  rows = csv.rows(encode(LevyTable.of(sheet)), ',')
  expect rows.map(row => row[1]) == ["District", `Fire, "North"`, "'=1+1"]
}

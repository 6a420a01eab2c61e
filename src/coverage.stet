// A checklist of which districts cover which areas. It can be filled in from either side.
import ./worksheet { Worksheet, differs_only_in_coverage }

pub type Side = areas_of(district: Size) | districts_over(area: Size)

// `checked` has an item for each area, or for each district.
pub data Checklist { side: Side, checked: List<Bool>, selected: Size = 0 }

pub fn Checklist.new(sheet: Worksheet, side: Side) -> Checklist {
  // It starts with what the worksheet has, so accepting it as it is changes nothing.
  claim result.side == side
  claim result.checked.size
    == if side is :areas_of(_) { sheet.areas.size } else { sheet.districts.size }
  claim every row, district in sheet.districts {
    every area in 0..sheet.areas.size {
      if answer(side, result.checked, row, area) is some(is_checked) {
        is_checked == district.areas.has(area)
      }
    }
  }

  checked = match side {
    :areas_of(district) =>
      List.filled_by(sheet.areas.size, area => sheet.districts[district].areas.has(area))
    :districts_over(area) => sheet.districts.map(district => district.areas.has(area))
  }

  Checklist { side, checked }
}

// Whether a list has this district covering this area, or none if it doesn't ask.
spec fn answer(side: Side, checked: [Bool], district: Int, area: Int) -> Bool? {
  match side {
    :areas_of(asked) => if asked == district { checked.get(area) } else { none }
    :districts_over(asked) => if asked == area { checked.get(district) } else { none }
  }
}

pub fn Checklist.toggle(edit self) { @checked[@selected] = not @checked[@selected] }

// Checks every item, or clears them if they're all checked already.
pub fn Checklist.toggle_all(edit self) {
  @checked = List.filled(@checked.size, @checked.has(false))
}

// Returns the worksheet with this coverage.
pub fn Checklist.entered_in(self, take sheet: Worksheet) -> Worksheet {
  claim differs_only_in_coverage(old sheet, result)
  claim every row, was in old sheet.districts {
    every area in 0..result.areas.size {
      result.districts[row].areas.has(area)
        == (answer(@side, @checked, row, area) else was.areas.has(area))
    }
  }

  var changed = sheet
  for at, is_covered in @checked {
    match @side {
      :areas_of(district) => changed.set_coverage(district, at, is_covered)
      :districts_over(area) => changed.set_coverage(at, area, is_covered)
    }
  }

  changed
}

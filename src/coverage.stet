// A checklist of which districts cover which areas. It can be filled in from either side.
import ./worksheet { Worksheet }

pub type Side = areas_of(district: Size) | districts_over(area: Size)

// `checked` has an item for each area, or for each district.
pub data Checklist { side: Side, checked: List<Bool>, selected: Size = 0 }

pub fn Checklist.new(sheet: Worksheet, side: Side) -> Checklist {
  checked = match side {
    :areas_of(district) =>
      List.filled_by(sheet.areas.size, area => sheet.districts[district].areas.has(area))
    :districts_over(area) => sheet.districts.map(district => district.areas.has(area))
  }

  Checklist { side, checked }
}

pub fn Checklist.toggle(edit self) { @checked[@selected] = not @checked[@selected] }

// Checks every item, or clears them if they're all checked already.
pub fn Checklist.toggle_all(edit self) {
  @checked = List.filled(@checked.size, @checked.has(false))
}

// Returns the worksheet with this coverage.
pub fn Checklist.entered_in(self, take sheet: Worksheet) -> Worksheet {
  var changed = sheet
  for at, is_covered in @checked {
    match @side {
      :areas_of(district) => changed.set_coverage(district, at, is_covered)
      :districts_over(area) => changed.set_coverage(at, area, is_covered)
    }
  }

  changed
}

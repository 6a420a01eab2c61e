// The state of the interface, and what the clerk can do to it. Nothing here draws or uses files.
import ./coverage { Checklist, Side }
import ./forms { BadField, Form, Subject }
import ./levy_table { LevyTable }
import ./worksheet { Refusal, Worksheet }

pub type Tab = districts | areas | homes
pub type Dialog = closed | form(Form) | checklist(Checklist)

pub data App {
  // It's frozen because the event loop copies the state at every key.
  table: Frozen<LevyTable>,
  tab: Tab = :districts,
  // The selected row of each tab's table, and of the list of districts below an area or a home.
  district: Size = 0,
  area: Size = 0,
  home: Size = 0,
  line: Size = 0,
  dialog: Dialog = :closed,
  // A message that stays until the next key.
  notice: Text = "",
}

pub fn App.new(take sheet: Worksheet) -> App { App { table: Frozen.of(LevyTable.of(sheet)) } }

// Every change to the worksheet goes through here.
fn App.change_to(edit self, take sheet: Worksheet) { @table = Frozen.of(LevyTable.of(sheet)) }

// Returns none if this tab's table is empty.
pub fn App.selected(self) -> Size? {
  (row, count) = match @tab {
    :districts => (@district, @table.sheet.districts.size)
    :areas => (@area, @table.sheet.areas.size)
    :homes => (@home, @table.sheet.homes.size)
  }

  if row < count { row } else { none }
}

// Opens the form for a row of this tab's table, or with none for a new row.
pub fn App.open_row(edit self, row: Size?) {
  match @tab {
    :districts => @open_form(:district(row))
    :areas => @open_form(:area(row))
    :homes if @table.sheet.areas.is_empty() => @notice = "Add an area first, for the home to be in."
    :homes => @open_form(:home(row))
  }
}

pub fn App.open_form(edit self, subject: Subject) {
  @dialog = :form(Form.new(@table.sheet, subject, @area))
}

// Enters the open form and closes it. If something's wrong, it stays open, and this returns the
// field to correct.
pub fn App.submit_form(edit self) -> Size? {
  :form(form) = @dialog else return none
  sheet = form.entered_in(@table.sheet) catch e {
    bad = match e {
      BadField(bad) => bad
      Refusal(refusal) => BadField { field: 0, message: refusal.message() }
    }

    @dialog = :form(Form { ..form, problem: bad.message })
    return bad.field
  }

  if form.subject is :district(none) { @district = sheet.districts.size - 1 }
  if form.subject is :area(none) { @area = sheet.areas.size - 1 }
  if form.subject is :home(none) { @home = sheet.homes.size - 1 }
  @dialog = :closed
  @change_to(sheet)
  none
}

pub fn App.open_checklist(edit self, side: Side) {
  list = Checklist.new(@table.sheet, side)
  if not list.checked.is_empty() {
    @dialog = :checklist(list)
  } else if side is :areas_of(_) {
    @notice = "There are no areas yet. Press 2, and then a to add one."
  } else {
    @notice = "There are no districts yet. Press 1, and then a to add one."
  }
}

pub fn App.submit_checklist(edit self) {
  :checklist(list) = @dialog else return
  @change_to(list.entered_in(@table.sheet))
  @dialog = :closed
}

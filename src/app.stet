// The state of the interface, and what the clerk can do to it. Nothing here draws or uses files.
import ./coverage { Checklist, Side }
import ./forms { BadField, Field, Form, Subject }
import ./levy_table { LevyTable }
import ./selection { Selection }
import ./worksheet { Direction, Refusal, Worksheet }

// Each version is a whole table, which takes 4 MB for a county of 5,000 areas.
const max_undo_steps = 100

pub type Dialog = closed | form(Form) | checklist(Checklist) | replace_export

pub type App {
  // It's frozen because the event loop copies the state at every key.
  pub readonly table: Frozen<LevyTable>,
  pub selection: Selection = Selection.new(),
  pub dialog: Dialog = :closed,
  // A message that stays until the next key.
  pub notice: Text = "",
  // This goes up whenever the table is replaced.
  pub readonly revision: Int = 0,
  pub readonly past: List<Version> = [],
  pub readonly undone: List<Version> = [],
}
  // Saving looks only at the revision, so a change that left it alone would be lost.
  claim every method {
    @revision > old @revision or (@revision == old @revision and identical(@table, old @table))
  }

// What undo or redo goes back to, and where the clerk was just before and after that change.
pub data Version { table: Frozen<LevyTable>, before: Selection, after: Selection }

pub fn App.new(take sheet: Worksheet) -> App { App { table: Frozen.of(LevyTable.of(sheet)) } }

// Every change to the worksheet goes through here. One that moves the selection has to do so by
// `selects`, and not beforehand, or undo couldn't put it back.
fn App.change_to(edit self, take sheet: Worksheet, selects: Size? = none) {
  claim identical(@table.sheet, old sheet)
    or (old sheet == old @table.sheet and identical(self, old self))
  claim if old sheet != old @table.sheet {
    @past.last() is some(version) and identical(version.table, old @table)
  }

  if sheet == @table.sheet { return }
  before = @selection
  if selects is some(row) { @selection.set_row(row) }
  @past.push(Version { table: @table, before, after: @selection })
  if @past.size > max_undo_steps { @past.remove(0) }
  @undone.clear()
  @revision += 1
  @table = Frozen.of(LevyTable.of(sheet))
}

pub fn App.undo(edit self) {
  version = @past.pop() else return @notice.add("There's nothing to undo.")
  replaced = @switch_to(version)
  @undone.push(replaced)
  @selection.return_to(version.before)
  @notice = "Undone. Press r to redo."
}

pub fn App.redo(edit self) {
  version = @undone.pop() else return @notice.add("There's nothing to redo.")
  replaced = @switch_to(version)
  @past.push(replaced)
  @selection.return_to(version.after)
}

// Returns the version that it replaces.
fn App.switch_to(edit self, version: Version) -> Version {
  @revision += 1
  Version { ..version, table: replace(edit @table, version.table) }
}

// Returns none if this tab's table is empty.
pub fn App.selected_row(self) -> Size? {
  row = @selection.row()
  count = match @selection.tab {
    :districts => @table.sheet.districts.size
    :areas => @table.sheet.areas.size
    :homes => @table.sheet.homes.size
  }

  if row < count { row } else { none }
}

// Opens the form for a row of this tab's table, or with none for a new row.
pub fn App.open_row(edit self, row: Size?) {
  match @selection.tab {
    :districts => @open_form(:district(row))
    :areas => @open_form(:area(row))
    :homes if @table.sheet.areas.is_empty() => @notice = "Add an area first, for the home to be in."
    :homes => @open_form(:home(row))
  }
}

pub fn App.open_form(edit self, subject: Subject) {
  @dialog = :form(Form.new(@table.sheet, subject, @selection.row_on(:areas)))
}

// Enters the open form and closes it. If something's wrong, it stays open, and this returns the
// field to correct.
pub fn App.submit_form(edit self) -> Field? {
  :form(form) = @dialog else return none
  sheet = form.entered_in(@table.sheet) catch e {
    bad = match e {
      BadField(bad) => bad
      Refusal(refusal) => BadField { field: :name, message: refusal.message() }
    }

    @dialog = :form(Form { ..form, problem: bad.message })
    return bad.field
  }

  added: Size? = match form.subject {
    :district(none) => sheet.districts.size - 1
    :area(none) => sheet.areas.size - 1
    :home(none) => sheet.homes.size - 1
    else => none
  }

  @dialog = :closed
  @change_to(sheet, selects: added)
  none
}

pub fn App.open_checklist(edit self, side: Side) {
  list = Checklist.new(@table.sheet, side)
  if not list.checked.is_empty() {
    @dialog = :checklist(list)
  } else if side is :areas_of(_) {
    @notice = "There are no areas yet. Press 2, and then a to add one."
  } else {
    @notice = "There are no districts yet. Press 1, and then a to add one."
  }
}

pub fn App.submit_checklist(edit self) {
  :checklist(list) = @dialog else return
  @change_to(list.entered_in(@table.sheet))
  @dialog = :closed
}

// Moves a district in the order of trimming, and selects it there.
pub fn App.move_district(edit self, row: Size, direction: Direction) {
  var sheet = @table.sheet
  moved_to = sheet.move_district(row, direction)
  @change_to(sheet, selects: moved_to)
}

pub fn App.toggle_sharing(edit self, row: Size) {
  var sheet = @table.sheet
  sheet.toggle_sharing(row) catch refusal { return @notice.add(refusal.message()) }
  @change_to(sheet)
}

// Removes a row of this tab's table.
pub fn App.remove(edit self, row: Size) {
  var sheet = @table.sheet
  match @selection.tab {
    :districts => sheet.remove_district(row)
    :areas => sheet.remove_area(row) catch refusal { return @notice.add(refusal.message()) }
    :homes => sheet.remove_home(row)
  }

  @notice = "Deleted {@name_at(row)}. Press u to undo."
  @change_to(sheet)
}

fn App.name_at(self, row: Size) -> Text {
  match @selection.tab {
    :districts => @table.sheet.districts[row].name.text
    :areas => @table.sheet.areas[row].name.text
    :homes => @table.sheet.homes[row].name.text
  }
}

// The whole screen, and the keys that work anywhere on it.
import extra/term_ui as ui
import extra/tui { Style }
import ./amounts { mills }
import ./app { App }
import ./areas_view
import ./coverage_view
import ./districts_view
import ./form_view
import ./homes_view
import ./selection { Tab }
import ./worksheet { Worksheet }

pub fn show(edit app: App, save_warning: Str?) {
  ui.intercept_keys(_ => {
    app.notice.clear()
    false
  })

  ui.row(gap: 2, () => {
    tab_bar(edit app)
    ui.spacer()
    ui.label(limits(app.table.sheet), style: Style { bold: true })
  })

  match app.selection.tab {
    :districts => districts_view.show(edit app)
    :areas => areas_view.show(edit app)
    :homes => homes_view.show(edit app)
  }

  if save_warning is some(warning) { ui.text(warning, style: Style { color: :red, bold: true }) }
  if not app.notice.is_empty() { ui.text(app.notice, style: Style { bold: true }) }
  shortcuts(edit app)
  ui.key_help()
  form_view.show(edit app)
  coverage_view.show(edit app)
}

fn shortcuts(edit app: App) {
  if ui.is_pressed(:char('a'), help: "add") { app.open_row(none) }
  if app.selected_row() is some(row) { row_shortcuts(edit app, row) }
  if ui.is_pressed(:char('c'), help: "cap & unit") { app.open_form(:limits) }
  if ui.is_pressed(:char('u'), help: "undo") { app.undo() }
  if ui.is_pressed(:char('r'), help: "redo") { app.redo() }
  if ui.is_pressed(:char('q'), help: "quit") { ui.quit() }
}

fn row_shortcuts(edit app: App, row: Size) {
  if ui.is_pressed(:char('e'), help: "edit") or ui.is_pressed(:enter) { app.open_row(row) }
  if ui.is_pressed(:char('d'), help: "delete") or ui.is_pressed(:delete) {
    delete_row(edit app, row)
  }

  match app.selection.tab {
    :districts => {
      if ui.is_pressed(:char(' '), help: "areas") { app.open_checklist(:areas_of(row)) }
      if ui.is_pressed(:char('['), help: "trim sooner") { app.move_district(row, :sooner) }
      if ui.is_pressed(:char(']'), help: "trim later") { app.move_district(row, :later) }
      if ui.is_pressed(:char('s'), help: "share rank") { app.toggle_sharing(row) }
      if ui.is_pressed(:char('p'), help: "protect") { app.open_form(:protection(row)) }
    }
    :areas => if ui.is_pressed(:char(' '), help: "districts") {
      app.open_checklist(:districts_over(row))
    }
    :homes => {}
  }
}

// In the list below a table, the row that she's on isn't the one that would be deleted.
fn delete_row(edit app: App, row: Size) {
  if ui.has_focus(areas_view.lower_list) {
    app.notice = "Press Tab first to delete the area. Space changes its districts."
  } else if ui.has_focus(homes_view.lower_list) {
    app.notice = "Press Tab first to delete the home."
  } else {
    app.remove(row)
  }
}

fn tab_bar(edit app: App) {
  var position: Size = Int(app.selection.tab)
  ui.tabs("tabs", ["1 Districts", "2 Areas", "3 Homes"], edit position, takes_focus: false)
  for at, digit in "123".char_list() {
    if ui.is_pressed(:char(digit)) { position = at }
  }

  app.selection.tab = Tab.all[position]
}

fn limits(sheet: Worksheet) -> Text {
  cap = if sheet.cap is some(cap) { "Cap {mills(cap.units, sheet.unit)}" } else { "No cap" }
  "{cap}, unit {mills(sheet.unit.units, sheet.unit)}, per $1,000"
}

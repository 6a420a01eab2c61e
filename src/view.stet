// The whole screen, and the keys that work anywhere on it.
import extra/term_ui as ui
import extra/tui { Style }
import ./amounts { mills }
import ./app { App }
import ./districts_view
import ./worksheet { Worksheet }

pub fn show(edit app: App) {
  ui.row(gap: 2, () => {
    ui.spacer()
    ui.label(limits(app.table.sheet), style: Style { bold: true })
  })

  districts_view.show(edit app)
  if ui.is_pressed(:char('q'), help: "quit") { ui.quit() }
  ui.key_help()
}

fn limits(sheet: Worksheet) -> Text {
  cap = if sheet.cap is some(cap) { "Cap {mills(cap.units, sheet.unit)}" } else { "No cap" }
  "{cap}, unit {mills(sheet.unit.units, sheet.unit)}, per $1,000"
}

// The key that exports the rates, and the question that it asks before replacing a file.
import file_details
import io
import extra/term_ui as ui
import ./app { App }
import ./cells
import ./rates_csv

// Call this from the view.
pub fn handle_keys(edit app: App, target: Path, worksheet_file: Path) {
  claim before export_rates(may_replace: replaces) {
    not replaces or last ui.is_pressed(key: :char('y')) returned true
  }

  if ui.is_pressed(:char('x'), help: "export") {
    export_rates(edit app, target, worksheet_file, may_replace: false)
  }

  if app.dialog is not :replace_export { return }

  ui.dialog("replace", "Replace the file?", width: :fixed(62), gap: 1, () => {
    ui.text("{target.display()} is already there.")
    ui.label("y replace  Esc keep", style: cells.muted_style)
    if ui.is_pressed(:escape) or ui.is_pressed(:char('n')) { app.dialog = :closed }
    if ui.is_pressed(:char('y')) {
      app.dialog = :closed
      export_rates(edit app, target, worksheet_file, may_replace: true)
    }
  })
}

fn export_rates(edit app: App, target: Path, worksheet_file: Path, may_replace: Bool = false) {
  claim never uses files except [files.read, io.save, io.save_new]
  claim before io.save(path, _, _) {
    may_replace and last io.is_same_file(path, worksheet_file) returned false
  }

  {
    if io.is_same_file(target, worksheet_file) or has_same_place(target, worksheet_file) {
      app.notice = "Not exported: {target.display()} is the worksheet itself."
      return
    }

    contents = rates_csv.encode(app.table)
    if may_replace { io.save(target, contents) } else { io.save_new(target, contents) }
    app.notice = "Exported the rates and shortfalls to {target.display()}."
  } catch e {
    if e.reason is :exists {
      app.dialog = :replace_export
    } else {
      app.notice = "Not exported: {e}"
    }
  }
}

// A new worksheet has no file yet, so it can only be recognized by where a save would put it.
fn has_same_place(target: Path, worksheet_file: Path) -> Bool {
  io.is_within(file_details.resolve_link(target), file_details.resolve_link(worksheet_file))
}

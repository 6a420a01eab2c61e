// The dialog in which a district's areas, or an area's districts, are checked off.
import extra/term_ui as ui
import ./app { App }
import ./cells

const max_rows = 14

pub fn show(edit app: App) {
  :checklist(shown) = app.dialog else return
  var list = copy shown
  table = app.table
  title = match list.side {
    :areas_of(district) => "Areas that {table.sheet.districts[district].name.text} covers"
    :districts_over(area) => "Districts that cover {table.sheet.areas[area].name.text}"
  }

  ui.dialog("coverage", title, width: :fixed(62), () => {
    height = ui.Length.fixed(min(list.checked.size, max_rows))
    list.selected = ui.list("items", list.checked.size, list.selected, height: height, at => {
      name = if list.side is :areas_of(_) {
        table.sheet.areas[at].name
      } else {
        table.sheet.districts[at].name
      }

      cells.name_label(name, mark: if list.checked[at] { "[x] " } else { "[ ] " })
    })

    ui.label("")
    ui.label("Space check  a all or none  Enter accept  Esc cancel", style: cells.muted_style)
    if ui.is_pressed(:char(' ')) { list.toggle() }
    if ui.is_pressed(:char('a')) { list.toggle_all() }
    app.dialog = :checklist(list)
    if ui.is_pressed(:enter) { app.submit_checklist() }
    if ui.is_pressed(:escape) { app.dialog = :closed }
  })
}

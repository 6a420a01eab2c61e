// The dialog in which a form is filled in.
import extra/term_ui as ui
import ./app { App }
import ./cells
import ./forms { Form, Subject }
import ./worksheet { Worksheet }

table captions(subject: Subject) -> (Str, List<Str>) {
  :district(none) => ("New district", ["Name", "Request, $"])
  :district(_)    => ("Change the district", ["Name", "Request, $"])
  :area(none)     => ("New area", ["Name", "Taxable value, $"])
  :area(_)        => ("Change the area", ["Name", "Taxable value, $"])
  :home(none)     => ("New sample home", ["Name", "Taxable value, $"])
  :home(_)        => ("Change the sample home", ["Name", "Taxable value, $"])
  :limits         => ("Limits, in dollars per $1,000 of value", ["Combined cap", "Round down to"])
  :protection(_)  => ("Protection, in dollars per $1,000 of value", ["Protected rate"])
}

const field_names = ["first", "second"]
const label_width = 18

pub fn show(edit app: App) {
  :form(shown) = app.dialog else return
  var form = copy shown
  (title, labels) = captions(form.subject)
  ui.dialog("form", title, width: :fixed(62), () => {
    is_done = fields(edit form, labels)
    finish_clearing(edit form)
    if form.subject is :home(_) { area_choice(edit form, app.table.sheet) }
    ui.text(form.problem, style: ui.theme().error)
    ui.label("Enter next or accept  Ctrl-U clear  Esc cancel", style: cells.muted_style)
    app.dialog = :form(form)
    if is_done and app.submit_form() is some(bad_field) { ui.focus(field_names[bad_field]) }
    if ui.is_pressed(:escape) { app.dialog = :closed }
  })
}

// Returns true when Enter is pressed in the last field.
fn fields(edit form: Form, labels: [Str]) -> Bool {
  var is_done = false
  for at, label in labels {
    ui.row(() => {
      ui.label(label, width: :fixed(label_width))
      if ui.text_input(field_names[at], edit form.fields[at]) {
        if at + 1 < labels.size { ui.focus(field_names[at + 1]) } else { is_done = true }
      }
    })
  }

  is_done
}

// An input's own Ctrl-U cuts only what's left of the cursor, so this empties the rest. It waits for
// the next pass, in which the input gets the key, or Ctrl-Y would have nothing to bring back.
fn finish_clearing(edit form: Form) {
  for at, edit field in form.fields {
    if form.is_clearing and ui.has_focus(field_names[at]) { field.clear() }
  }

  form.is_clearing = false
  ui.intercept_keys(event => {
    form.is_clearing = event is :key(:char('u'), :ctrl)
    false
  })
}

// The list takes no focus, so Up and Down choose the area from either field.
fn area_choice(edit form: Form, sheet: Worksheet) {
  ui.row(height: :fixed(min(sheet.areas.size, 6)), () => {
    ui.label("Area (Up, Down)", width: :fixed(label_width))
    form.area = ui.list("area", sheet.areas.size, form.area, takes_focus: false, at => {
      cells.name_label(sheet.areas[at].name, mark: if at == form.area { "(*) " } else { "( ) " })
    })
  })
}

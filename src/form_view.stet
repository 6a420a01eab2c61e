// The dialog in which a form is filled in.
import bytes { encode_to, try_decode }
import extra/term_ui as ui
import ./app { App }
import ./cells
import ./forms { Field, Form, Subject }
import ./worksheet { Worksheet }

table title(subject: Subject) -> Str {
  :district(none) => "New district"
  :district(_)    => "Change the district"
  :area(none)     => "New area"
  :area(_)        => "Change the area"
  :home(none)     => "New sample home"
  :home(_)        => "Change the sample home"
  :limits         => "Limits, in dollars per $1,000 of value"
  :protection(_)  => "Protection, in dollars per $1,000 of value"
}

table label(field: Field, subject: Subject) -> Str {
  :name           | _            => "Name"
  :amount         | :district(_) => "Request, $"
  :amount         | _            => "Taxable value, $"
  :cap            | _            => "Combined cap"
  :unit           | _            => "Round down to"
  :protected_rate | _            => "Protected rate"
}

const label_width = 18

pub fn show(edit app: App) {
  :form(shown) = app.dialog else return
  var form = copy shown
  ui.dialog("form", title(form.subject), width: :fixed(62), () => {
    is_done = fields(edit form)
    if form.subject is :home(_) { area_choice(edit form, app.table.sheet) }
    ui.text(form.problem, style: ui.theme().error)
    ui.label("Enter next or accept  Ctrl-U clear  Esc cancel", style: cells.muted_style)
    app.dialog = :form(form)
    if is_done and app.submit_form() is some(bad_field) { ui.focus(bad_field.name) }
    if ui.is_pressed(:escape) { app.dialog = :closed }
  })
}

// Returns true when Enter is pressed in the last field.
fn fields(edit form: Form) -> Bool {
  var is_done = false

  // Ctrl-U is seen a pass before the input gets it, and is remembered until then.
  ui.with_state("ctrl-u", "fields", false, try_decode<Bool>, encode_to<Bool>, (edit is_seen) => {
    is_done = inputs(edit form)
    if is_seen { finish_clearing(edit form) }
    is_seen = watch_for_ctrl_u()
  })

  is_done
}

fn inputs(edit form: Form) -> Bool {
  var is_done = false
  order = form.fields.keys()
  for at, field in order {
    ui.row(() => {
      ui.label(label(field, form.subject), width: :fixed(label_width))
      if ui.text_input(field.name, edit form.fields[field]) {
        if order.get(at + 1) is some(next) { ui.focus(next.name) } else { is_done = true }
      }
    })
  }

  is_done
}

// Returns true at Ctrl-U, which still goes on to the input.
fn watch_for_ctrl_u() -> Bool {
  var is_pressed = false
  ui.intercept_keys(event => {
    is_pressed = event is :key(:char('u'), :ctrl)
    false
  })

  is_pressed
}

// An input's own Ctrl-U cuts only what's left of the cursor, so this then empties the rest. At the
// end of a field that's nothing, and Ctrl-Y can bring back what the input cut. Anywhere else, the
// input finds its text changed and forgets the cut, so Ctrl-Y brings back nothing.
fn finish_clearing(edit form: Form) {
  for field, edit typed in form.fields {
    if ui.has_focus(field.name) { typed.clear() }
  }
}

// The list takes no focus, so Up and Down choose the area from either field.
fn area_choice(edit form: Form, sheet: Worksheet) {
  ui.row(height: :fixed(min(sheet.areas.size, 6)), () => {
    ui.label("Area (Up, Down)", width: :fixed(label_width))
    form.area = ui.list("area", sheet.areas.size, form.area, takes_focus: false, at => {
      cells.name_label(sheet.areas[at].name, mark: if at == form.area { "(*) " } else { "( ) " })
    })
  })
}

// Each area's combined rate against the cap, and the districts that make up the selected one's.
import extra/term_ui as ui
import ./amounts { dollars, mills }
import ./app { App }
import ./area_rates { AreaRates }
import ./cells { Row, name_column, number_column, word_column }
import ./levy_table { LevyTable }

pub const lower_list = "covering"

pub fn show(edit app: App) {
  table = app.table
  areas = table.sheet.areas
  ui.panel("Areas", height: :fill, () => {
    if areas.is_empty() { return cells.hint("No areas yet. Press a to add one.") }
    columns = [
      name_column("Area"),
      number_column("Taxable value"),
      number_column("Needed"),
      number_column("Combined"),
      number_column("Room"),
      word_column(""),
    ]
    app.selection.set_row(
      cells.table("areas", columns, areas.size, app.selection.row(), at => area_row(table, at))
    )
  })

  selected = app.selected_row() else return
  ui.panel("Districts that cover {areas[selected].name.text}", height: :fill, () => {
    covering = table.sheet.districts_over(selected)
    if covering.is_empty() { return cells.hint("None. Press Space to choose them.") }
    columns = [
      name_column("District"),
      number_column("Needed"),
      number_column("Rate"),
      name_column("Cut forced by"),
    ]
    app.selection.line = cells.table(
      lower_list,
      columns,
      covering.size,
      app.selection.line,
      line => district_row(table, covering[line], selected),
    )
  })
}

fn area_row(table: LevyTable, at: Size) -> Row {
  area = table.sheet.areas[at]
  unit = table.sheet.unit
  rates = AreaRates.of(table, at)
  Row {
    cells: [
      :name(area.name),
      :text(dollars(area.value.units)),
      :text(mills(rates.needed, unit)),
      :text(mills(rates.combined, unit)),
      :text(if rates.room is some(left) { mills(left, unit) } else { "" }),
      :text(if rates.is_at_cap { "AT CAP" } else { "" }),
    ],
    is_capped: rates.is_at_cap,
  }
}

fn district_row(table: LevyTable, district: Size, area: Size) -> Row {
  Row {
    cells: [
      :name(table.sheet.districts[district].name),
      :text(mills(table.needed_rates[district], table.sheet.unit)),
      :text(mills(table.rates[district], table.sheet.unit)),
      match table.forced_by[district] {
        none => :text("")
        some(tightest) if tightest == area => :text("this area")
        some(tightest) => :name(table.sheet.areas[tightest].name)
      },
    ],
    is_capped: table.forced_by[district] is not none,
  }
}

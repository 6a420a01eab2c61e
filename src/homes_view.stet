// What the cap saves each sample home, and the selected one's bill and installments.
import extra/term_ui as ui
import extra/tui { Style }
import ./amounts { Cents, dollars, mills }
import ./app { App }
import ./bills { Bill }
import ./cells { Row, name_column, number_column }
import ./installments { Installments }
import ./levy_table { LevyTable }

pub const lower_list = "bill"

pub fn show(edit app: App) {
  table = app.table
  homes = table.sheet.homes
  ui.panel("Sample homes", height: :weighted(2), () => {
    if homes.is_empty() {
      return cells.hint("No sample homes yet. Press a to add one.")
    }

    columns = [
      name_column("Home"),
      name_column("Area"),
      number_column("Value"),
      number_column("With no cap"),
      number_column("Bill"),
      number_column("Saves"),
    ]
    app.selection.set_row(
      cells.table("homes", columns, homes.size, app.selection.row(), at => home_row(table, at))
    )
  })

  selected = app.selected_row() else return
  home = homes[selected]
  bill = Bill.of(table, home)
  installments = Installments.of(bill)
  ui.panel("Bill for {home.name.text}", height: :weighted(3), () => {
    if bill.districts.is_empty() { return cells.hint("No district covers this home's area.") }
    columns = [
      name_column("District"),
      number_column("Needed"),
      number_column("Rate"),
      money_column("Tax", bill.taxes),
      money_column("1st half", installments.first_halves),
      money_column("2nd half", installments.second_halves),
    ]
    app.selection.line = cells.table(
      lower_list,
      columns,
      bill.districts.size,
      app.selection.line,
      line => bill_row(table, bill, installments, line),
    )
    ui.label(totals(bill, installments), style: Style { bold: true }, align: :right)
  })
}

// A number_column stays as wide as the widest cell that it has ever shown, so after a large bill
// three of them would crowd out the names. This one is never wider than these amounts need.
fn money_column(title: Str, amounts: [Cents]) -> ui.TableColumn {
  largest = amounts.max() else panic("a bill that's shown has a line")
  ui.TableColumn { ..number_column(title), width: :at_most(max(title.size, dollars(largest).size)) }
}

fn totals(bill: Bill, installments: Installments) -> Text {
  (first, second) = (dollars(installments.first), dollars(installments.second))
  "Total ${dollars(bill.total)}   1st half ${first}   2nd half ${second} "
}

fn home_row(table: LevyTable, at: Size) -> Row {
  home = table.sheet.homes[at]
  bill = Bill.of(table, home)
  Row {
    cells: [
      :name(home.name),
      :name(table.sheet.areas[home.area].name),
      :text(dollars(home.value.units)),
      :text(dollars(bill.total_without_cap)),
      :text(dollars(bill.total)),
      :text(dollars(bill.savings)),
    ],
    is_capped: bill.savings > 0,
  }
}

fn bill_row(table: LevyTable, bill: Bill, installments: Installments, line: Size) -> Row {
  district = bill.districts[line]
  Row {
    cells: [
      :name(table.sheet.districts[district].name),
      :text(mills(table.needed_rates[district], table.sheet.unit)),
      :text(mills(table.rates[district], table.sheet.unit)),
      :text(dollars(bill.taxes[line])),
      :text(dollars(installments.first_halves[line])),
      :text(dollars(installments.second_halves[line])),
    ],
    is_capped: table.forced_by[district] is not none,
  }
}

// The columns, cells and colors that the tables share.
import extra/term_ui as ui
import extra/tui { Style }

// For whatever the cap has changed. A word always says so too, for terminals with no color.
pub const capped_style = Style { color: :yellow }
pub const muted_style = Style { dim: true }

pub fn name_column(title: Str) -> ui.TableColumn { ui.TableColumn { title } }

pub fn word_column(title: Str) -> ui.TableColumn { ui.TableColumn { title, width: :fit } }

// It fits its numbers, so on a narrow screen it's the names that are cut short.
pub fn number_column(title: Str) -> ui.TableColumn {
  ui.TableColumn { title, width: :fit, align: :right }
}

// Draws a table whose rows are each given as their cells, and whether the cap affects them. Returns
// the selected row.
pub fn table(
  name: Str,
  columns: [ui.TableColumn],
  count: Size,
  selected: Size,
  row_at: fn(Size) -> Row,
) -> Size {
  ui.table_list(name, columns, count, selected, (at, column) => {
    row = row_at(at)
    ui.label(
      row.cells[column],
      style: if row.is_capped { capped_style } else { Style {} },
      align: columns[column].align,
    )
  })
}

pub data Row { cells: List<Text>, is_capped: Bool }

// Stands in for a table that has no rows.
pub fn hint(text: Str) {
  ui.text(text, style: muted_style)
  ui.spacer()
}

// The columns, cells and colors that the tables share.
import unicode
import extra/term_ui as ui
import extra/tui { Style }
import ./names { Name }

// For whatever the cap has changed. A word always says so too, for terminals with no color.
pub const capped_style = Style { color: :yellow }
pub const muted_style = Style { dim: true }

pub fn name_column(title: Str) -> ui.TableColumn { ui.TableColumn { title } }

pub fn word_column(title: Str) -> ui.TableColumn { ui.TableColumn { title, width: :fit } }

// It fits its numbers, so on a narrow screen it's the names that are cut short.
pub fn number_column(title: Str) -> ui.TableColumn {
  ui.TableColumn { title, width: :fit, align: :right }
}

// Draws a table whose rows are each given as their cells, and whether the cap affects them. Returns
// the selected row.
pub fn table(
  name: Str,
  columns: [ui.TableColumn],
  count: Size,
  selected: Size,
  row_at: fn(Size) -> Row,
) -> Size {
  ui.table_list(name, columns, count, selected, (at, column) => {
    row = row_at(at)
    style = if row.is_capped { capped_style } else { Style {} }
    match row.cells[column] {
      :name(shown) => name_label(shown, style: style)
      :text(shown) => ui.label(shown, style: style, align: columns[column].align)
    }
  })
}

pub data Row { cells: List<Cell>, is_capped: Bool }

// If it doesn't fit, a name loses its middle, and any other text its end.
pub type Cell = name(Name) | text(Text)

// Draws a name across the room that there is, after a mark such as a checkbox.
pub fn name_label(name: Name, mark: Str = "", style: Style = Style {}) {
  // With a width of `:fill`, large numbers could squeeze a column of names to nothing.
  ui.with_size(width: :auto, height: :fixed(1), (columns, _) => {
    ui.label(mark + shortened(name.text, columns - tui.display_width(mark)), style: style)
  })
}

// Of the cuts that leave no room for another character, it takes the most even, and in a tie the
// one with the wider start.
fn shortened(name: Str, columns: Int) -> Text {
  if tui.display_width(name) <= columns { return name }
  if columns < 1 { return "" }

  room = columns - 1
  start = unicode.graphemes(unicode.truncate(name, room, "")).list()
  end = unicode.graphemes(unicode.truncate_start(name, room, "")).list()
  (start_widths, end_widths) = (running_widths(start), running_widths(end.reversed()))

  // A cut is how many characters it keeps at each end.
  cuts = start_widths.map(share => {
    last = most_that_fit(end_widths, room - share)
    (most_that_fit(start_widths, room - end_widths[last]), last)
  })

  (first, last) = cuts.min_by(
    cut => ((start_widths[cut.0] - end_widths[cut.1]).abs(), end_widths[cut.1])
  ) else panic("there's a cut for an empty start")
  "{start.first_items(first).join("")}…{end.last_items(last).join("")}"
}

// Returns how many columns the first 0, 1, 2 and so on of these take.
fn running_widths(characters: [Str]) -> List<Int> {
  var widths: List<Int> = [0]
  for at, character in characters { widths.push(widths[at] + tui.display_width(character)) }
  widths
}

fn most_that_fit(widths: [Int], room: Int) -> Size {
  widths.partition_point(width => width <= room) - 1
}

// Stands in for a table that has no rows.
pub fn hint(text: Str) {
  ui.text(text, style: muted_style)
  ui.spacer()
}

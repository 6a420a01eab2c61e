// Where the clerk is on the screen.

pub type Tab = districts | areas | homes

pub type Selection {
  pub tab: Tab = :districts,
  // The position of the selected row in each tab's table. A tab keeps it while she's on another.
  rows: [Size; 3] = [0, 0, 0],
  // The position in the list of districts below an area or a home.
  pub line: Size = 0,
}

pub fn Selection.new() -> Selection { Selection {} }

pub fn Selection.row_on(self, tab: Tab) -> Size { @rows[Int(tab)] }

pub fn Selection.row(self) -> Size { @row_on(@tab) }

pub fn Selection.set_row(edit self, row: Size) { @rows[Int(@tab)] = row }

// Goes to an earlier selection's tab, and to its row and line there. The other tabs keep the rows
// that they have now.
pub fn Selection.return_to(edit self, earlier: Selection) {
  (@tab, @line) = (earlier.tab, earlier.line)
  @set_row(earlier.row())
}

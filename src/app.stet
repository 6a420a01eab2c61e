// The state of the interface, and what the clerk can do to it. Nothing here draws or uses files.
import ./levy_table { LevyTable }
import ./worksheet { Worksheet }

pub type Tab = districts | areas | homes

pub data App {
  // It's frozen because the event loop copies the state at every key.
  table: Frozen<LevyTable>,
  tab: Tab = :districts,
  // The selected row of each tab's table, and of the list of districts below an area or a home.
  district: Size = 0,
  area: Size = 0,
  home: Size = 0,
  line: Size = 0,
}

pub fn App.new(take sheet: Worksheet) -> App { App { table: Frozen.of(LevyTable.of(sheet)) } }

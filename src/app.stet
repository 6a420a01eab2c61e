// The state of the interface, and what the clerk can do to it. Nothing here draws or uses files.
import ./levy_table { LevyTable }
import ./worksheet { Worksheet }

pub data App {
  // It's frozen because the event loop copies the state at every key.
  table: Frozen<LevyTable>,
  district: Size = 0,
}

pub fn App.new(take sheet: Worksheet) -> App { App { table: Frozen.of(LevyTable.of(sheet)) } }

// Undo and redo, and the rows that they select.
import ./app { App, Change, Model }
import ./clerks { Clerk, clear, down, escape, select, shows, up }
import ./counties { Sketch, cedar_county, small_county }
import ./selection { Tab }
import ./worksheet { Worksheet }

// Some of these are whole entries, since single keys would seldom get through a form.
const key_choices = [
  "1",
  "2",
  "3",
  "a",
  "e",
  "d",
  "c",
  "u",
  "r",
  "[",
  "]",
  "s",
  "p",
  "p\x151.5\r",
  " ",
  "\r",
  "\t",
  up,
  down,
  escape,
  clear,
  "aNew\r5000\r",
  " a\r",
  "c\x159\r\r",
  "\x1b[F",
]

// A row of a tab's table to go to, and one of the list below it.
data Visit { tab: Tab, row: u8, line: u8 }

fn Clerk.go(edit self, visit: Visit) {
  _ = @press("{select(visit.tab, visit.row % 8)}\t{down.repeat(visit.line % 8)}\t")
}

// The worksheet, and where she is in it.
data Sight { sheet: Worksheet, tab: Tab, row: Size?, line: Size }

fn Sight.of(app: App) -> Sight {
  Sight {
    sheet: app.table.sheet,
    tab: app.selection.tab,
    row: app.selected_row(),
    line: app.selection.line,
  }
}

type Outings = List<(Change, Visit)> where it.size <= 6

test "undo goes to the tab where the change was made, and a new change ends redo" {
  var clerk = Clerk(small_county(16))
  expect shows(clerk.press("e\r\ru"), "There's nothing to undo.")
  expect shows(clerk.press("3d1u"), "Bill for Cottage")
  expect not shows(clerk.press("r"), "Cottage")
  expect shows(clerk.press("u1dr"), "There's nothing to redo.")
}

test "undo reaches back a hundred changes" {
  var clerk = Clerk(small_county(16))
  _ = clerk.press("3d1{"][".repeat(50)}")
  expect shows(clerk.press("u".repeat(100)), "Undone.")
  expect shows(clerk.press("u"), "There's nothing to undo.")
  expect clerk.app.table.sheet.homes.size == 1
}

test "whatever keys are pressed, undo leads back to the start and redo to the end" (
  choices: List<u8>,
) {
  var clerk = Clerk(small_county(16))
  for choice in choices.first_items(30) { _ = clerk.press(key_choices[choice % key_choices.size]) }
  _ = clerk.press(escape)
  ending = clerk.app.table
  steps = clerk.app.past.size
  _ = clerk.press("u".repeat(steps))
  expect clerk.app.table.sheet == small_county(16)
  _ = clerk.press("r".repeat(steps))
  expect clerk.app.table.sheet == ending.sheet
}

test "after a move is undone, d deletes the district that was moved" {
  var clerk = Clerk(cedar_county())
  expect shows(clerk.press("]ud"), "Deleted Library.")
}

test "undo and redo select the district that was moved, wherever she has gone since" {
  var clerk = Clerk(cedar_county())
  undone = clerk.press("]u")
  expect undone[3].starts_with("1 Library") and shows(undone, "╭ Library ─")
  redone = clerk.press("{down.repeat(6)}3r")
  expect redone[4].starts_with("2 Library") and shows(redone, "╭ Library ─")
}

test "undo selects the row that was deleted, or the one from before an addition" {
  var clerk = Clerk(cedar_county())
  expect shows(clerk.press("{down.repeat(6)}du"), "╭ County ─")
  expect shows(clerk.press("3{down}{down}aLoft\r900\ru"), "Bill for Farmhouse")
  expect shows(clerk.press("r"), "Bill for Loft")
}

test "undo and redo leave the other tabs' rows as she has them now" {
  var clerk = Clerk(cedar_county())
  expect shows(clerk.press("]3{down}{down}u3"), "Bill for Farmhouse")
  expect shows(clerk.press("{down}r3"), "Bill for Lake cabin")
}

test "undo selects what was selected before any change, and redo what was after it" (
  sketch: Sketch,
  outings: Outings,
) {
  var clerk = Clerk(sketch.worksheet()), made = List<(Sight, Sight, Visit)>()
  for (change, visit) in outings {
    var model = Model.of(clerk.app.table.sheet), keys = model.make(change)
    last_key = keys.pop() else continue
    _ = clerk.press(keys)
    before = Sight.of(clerk.app)
    _ = clerk.press("{last_key}")
    after = Sight.of(clerk.app)
    if after.sheet != before.sheet { made.push((before, after, visit)) }
    clerk.go(visit)
  }

  // The second time, it's the redone changes that are undone.
  for _ in 0..2 {
    for (before, _, visit) in reverse made {
      clerk.go(visit)
      _ = clerk.press("u")
      expect Sight.of(clerk.app) == before
    }

    for (_, after, visit) in made {
      clerk.go(visit)
      _ = clerk.press("r")
      expect Sight.of(clerk.app) == after
    }
  }
}

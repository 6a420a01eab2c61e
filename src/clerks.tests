// A clerk for the other tests. Her Session runs the view with no terminal.
import extra/term_ui as ui
import extra/tui
import ./app { App }
import ./selection { Tab }
import ./view
import ./worksheet { Worksheet }

pub const up = "\x1b[A"
pub const down = "\x1b[B"
pub const right = "\x1b[C"
pub const left = "\x1b[D"
pub const home_key = "\x1b[H"
pub const delete = "\x1b[3~"
pub const escape = "\x1b"
pub const clear = "\x15"  // Ctrl-U

// Returns the keys that go to a row of a tab's table.
pub fn select(tab: Tab, row: Int) -> Text { "{Int(tab) + 1}{home_key}{down.repeat(row)}" }

pub fn shows(screen: [Text], text: Str) -> Bool { screen.any(line => line.contains(text)) }

pub data Clerk { app: App, session: ui.Session }

pub fn Clerk.new(take sheet: Worksheet, screen_size: (Int, Int) = (80, 24)) -> Clerk {
  Clerk { app: App.new(sheet), session: ui.Session.new(screen_size) }
}

// Types the keys, and returns the screen's lines without their borders and padding.
pub fn Clerk.press(edit self, keys: Str) -> List<Text> {
  @session.send_keys(keys, uses_alt: false)
  @render().text().lines().map(line => line.replace("│", " ").words().list().join(" "))
}

// Returns the row that's drawn as the one she's on.
pub fn Clerk.highlighted(edit self) -> Text {
  text = ui.highlighted_text(@render())
  [_tab, row] = text.lines() else panic("a tab and one row are highlighted")
  row
}

fn Clerk.render(edit self) -> tui.Frame {
  @session.render((edit provider) => with ui.View = edit provider {
    view.show(edit @app, save_warning: none)
  })
}

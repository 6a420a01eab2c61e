// levy FILE
//
// Opens a county's worksheet on the terminal.
import cli
import io
import screen_io { ScreenIo }
import system
import terminal
import extra/term_ui as ui
import ./app { App }
import ./view
import ./worksheet_json

// Turns the budgets of overlapping districts into property tax rates under a combined cap.
data Options {
  file: cli.File,  // the worksheet
}

Options is cli.Cli { file as "FILE" }

// How long the program has to finish after a signal such as SIGTERM.
const time_to_stop = 5s

fn run_on_screen(edit app: App) -> ui.Ending {
  (ending, received) = terminal.full_screen(time_to_stop, screen => with ScreenIo = screen.io() {
    ui.run(edit app, (edit draft, edit provider) => with ui.View = edit provider {
      view.show(edit draft)
    })
  })

  // If a signal stopped the program, it exits by that signal once main has returned.
  if received is some(signal) { Signals.exit_with_signal(signal) }
  ending
}

fn main() -> u8 {
  options = cli.read<Options>("levy") catch e { return cli.report(e) }
  sheet = worksheet_json.decode(io.read(options.file.path())) catch e {
    return match e {
      io.Error(problem) => io.report(1, "levy: can't read {problem}")
      worksheet_json.Invalid(invalid) => io.report(
        1,
        "levy: {options.file} isn't a valid worksheet: {system.unquoted_line(invalid.reason)}",
      )
    }
  }

  var app = App.new(sheet)
  ending = run_on_screen(edit app) catch e {
    return io.report(1, "levy: can't use the terminal: {e}")
  }

  match ending {
    :quit => 0
    :interrupted => 130  // as a shell reports Ctrl-C
  }
}

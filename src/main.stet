// levy FILE [--export CSV]
//
// Opens a county's worksheet on the terminal, and saves each change to it.
import cli
import io
import screen_io { ScreenIo }
import sockets
import system
import terminal
import extra/term_ui as ui
import ./app { App }
import ./copies
import ./exporting
import ./saving { Saver }
import ./view
import ./worksheet_json

// Turns the budgets of overlapping districts into property tax rates under a combined cap.
data Options {
  file: cli.File,        // the worksheet, which is created if it's missing
  export_to: cli.File?,  // where x writes the rates, in place of levy-rates.csv
}

Options is cli.Cli { file as "FILE", export_to as "--export CSV" }

fn Options.export_path(self) -> Path {
  if @export_to is some(file) { file.path() } else { "levy-rates.csv" }
}

// Only a save, a copy or an export writes to a file.
claim never uses files except [files.read, saving.Saver.save, copies.keep, exporting.export_rates]

// How long the program has to finish after a signal such as SIGTERM. Any limit would let a slow
// disk or a silent terminal lose her changes.
const time_to_stop = forever

type State { app: App, saver: Saver }

type Failure { message: LogLine }

fn Failure.report(self) -> u8 { io.report(1, "levy: {@message}") }

fn open_worksheet(file: cli.File) -> State {
  notice = copies.notice(file.setting())
  (sheet, saver) = saving.load(file.path()) catch e {
    message: LogLine = match e {
      io.Error(problem) => "can't read {problem}"
      worksheet_json.Invalid(invalid) =>
        "{file} isn't a valid worksheet: {system.unquoted_line(invalid.reason)}"
    }

    // If the terminal was closed when a copy was kept, she hasn't heard of it yet.
    if not notice.is_empty() { Log.line("levy: {system.unquoted_line(notice)}") }
    fail Failure { message }
  }

  var app = App.new(sheet)
  app.notice = notice
  State { app, saver }
}

fn run_on_screen(edit state: State, options: Options) -> ui.Ending {
  (ending, received) = terminal.full_screen(time_to_stop, screen => with ScreenIo = screen.io() {
    ui.run(edit state, (edit draft, edit provider) => with ui.View = edit provider {
      view.show(edit draft.app, draft.saver.warning())
      exporting.handle_keys(edit draft.app, options.export_path(), options.file.path())
      draft.saver.autosave(options.file, edit draft.app)
    })
  })

  // If a signal stopped the program, it exits by that signal once main has returned.
  if received is some(signal) { Signals.exit_with_signal(signal) }
  ending
}

fn save_or_keep(edit state: State, file: cli.File) {
  // Quitting never writes over a change that was made elsewhere.
  claim before saving.Saver.save(replacing: replaced) { replaced is none }

  // Changes that aren't saved go in a copy, and are printed just if that fails too.
  claim succeeds == (saving.Saver.finish returned _)
  claim if fails { copies.keep returned _ or Console.print called }
  claim before copies.keep { saving.Saver.finish failed }
  claim before Console.print { copies.keep failed }

  state.saver.finish(file.path(), state.app) catch e {
    reason: LogLine = match e {
      saving.ChangedElsewhere(_) => "{file} was changed elsewhere"
      io.Error(problem) => "{problem}"
    }

    contents = worksheet_json.encode(state.app.table.sheet)
    kept = copies.keep(file.setting(), contents) catch problem {
      Console.print(contents)
      fail Failure {
        message: "the worksheet isn't saved, so it's printed above: {reason}. No copy could be kept either: {problem.reason}",
      }
    }

    fail Failure {
      message: "the worksheet isn't saved, so your version is kept in {kept}: {reason}",
    }
  }
}

fn run(edit state: State, options: Options) -> u8 {
  // However the screen closes, the last save comes after it.
  claim save_or_keep called
  claim before save_or_keep { run_on_screen returned _ or run_on_screen failed }

  ending = run_on_screen(edit state, options) catch e {
    save_or_keep(edit state, options.file)
    fail Failure { message: "can't use the terminal: {e}" }
  }

  save_or_keep(edit state, options.file)
  match ending {
    :quit => 0
    :interrupted => 130  // as a shell reports Ctrl-C
  }
}

fn main() -> u8 {
  options = cli.read<Options>("levy") catch e { return cli.report(e) }
  var state = open_worksheet(options.file) catch failure { return failure.report() }

  // The screen takes these signals while it's open. After that, one would cut the last save short.
  sockets.ignore_signals([:int, :term, :hup, :quit], () => {
    run(edit state, options) catch failure { failure.report() }
  })
}

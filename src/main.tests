// These tests run the real main on a simulated machine.
import extra/tui
import server/scenarios {
  HostProcess, becomes_true, read_file, run_command, start_command, write_file,
}
import ./counties { small_county }

// Runs a scene on a machine that has the small county in county.json.
fn with_county(scene: fn()) {
  saved = worksheet_json.encode(small_county(16)) catch _ { panic("the small county is valid") }
  scenarios.run(main, autostart: false, files: [("county.json", saved.bytes)], scene)
}

fn screen(levy: HostProcess) -> Text {
  var pane = tui.Pane.new(80, 24, 0)
  _ = pane.push(levy.terminal_output().bytes)
  pane.frame(0).text()
}

// Types the keys, and waits for the screen to show the text.
fn press(levy: HostProcess, keys: Str, expected: Str) {
  levy.type_text(keys)
  expect becomes_true(5s, () => screen(levy).contains(expected))
}

fn open(arguments: Str) -> HostProcess {
  levy = start_command(arguments, has_terminal: true)
  press(levy, "", "per $1,000")
  levy
}

test "q quits, and Ctrl-C isn't a success" with scenarios {
  with_county(() => {
    for (key, exit_code) in [("q", 0), ("\x03", 130)] {
      levy = open("county.json")
      expect screen(levy).contains("Cap 16.000")
      levy.type_text(key)
      expect levy.wait_for_exit(5s) == exit_code
    }
  })
}

test "it says so if there's no terminal" with scenarios {
  with_county(() => {
    outcome = run_command("county.json")
    expect outcome.exit_code == 1 and outcome.stderr.contains("can't use the terminal")
  })
}

test "a file that isn't a worksheet is left alone" with scenarios {
  with_county(() => {
    write_file("list.txt", "milk")
    outcome = run_command("list.txt")
    expect outcome.exit_code == 1 and outcome.stderr.contains("isn't a valid worksheet")
    expect read_file("list.txt") == "milk"
  })
}

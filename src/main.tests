// Opening a worksheet. The rest of a run is in saving.tests, overwriting.tests, exporting.tests and
// endings.tests.
import server/scenarios { read_file, remove_file, run_command, write_file }
import ./clerks { down }
import ./windows { open, press, screen, their_notes, with_cedar, with_county }

test "it says so if there's no terminal" with scenarios {
  with_county(() => {
    outcome = run_command("county.json")
    expect outcome.exit_code == 1 and outcome.stderr.contains("can't use the terminal")
  })
}

test "a file that isn't a worksheet is left alone" with scenarios {
  with_county(() => {
    write_file("list.txt", "milk")
    outcome = run_command("list.txt")
    expect outcome.exit_code == 1 and outcome.stderr.contains("isn't a valid worksheet")
    expect read_file("list.txt") == "milk"
  })
}

test "the notice of a copy stays until the first key, which works as usual" with scenarios {
  with_cedar(() => {
    write_file("cedar.json.unsaved-1", "hers")
    levy = open("cedar.json")
    expect screen(levy).contains("Unsaved work was kept beside this file, in cedar.json.unsaved-1")
    press(levy, down, "╭ Valley Fire ─")
    expect not screen(levy).contains("unsaved") and read_file("cedar.json.unsaved-1") == "hers"
  })
}

test "a copy is named even if the worksheet is gone, or can't be opened" with scenarios {
  with_county(() => {
    expect not screen(open("county.json")).contains("saved")
    write_file("county.json.unsaved-1", "hers")
    write_file("county.json", their_notes)
    outcome = run_command("county.json")
    expect outcome.exit_code == 1 and outcome.stderr.contains("isn't a valid worksheet")
    expect outcome.stderr.contains("county.json.unsaved-1")
    remove_file("county.json")
    expect screen(open("county.json")).contains("county.json.unsaved-1")
  })
}

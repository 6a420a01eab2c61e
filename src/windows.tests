// Helps the other tests to run the real main, in windows on a simulated machine.
import file_details
import extra/tui
import server/scenarios {
  HostProcess, becomes_true, main_host, read_file, read_file_bytes, start_command, write_file,
}
import ./counties { cedar_json, small_county }
import ./main
import ./worksheet_json

// What someone else puts in the worksheet's file.
pub const their_notes = "someone's notes"

// Runs a scene on a machine that has the small county in county.json.
pub fn with_county(scene: fn()) {
  saved = worksheet_json.encode(small_county(16)) catch _ { panic("the small county is valid") }
  scenarios.run(main.main, autostart: false, files: [("county.json", saved.bytes)], scene)
}

// The same, with the example in cedar.json.
pub fn with_cedar(scene: fn()) {
  scenarios.run(main.main, autostart: false, files: [("cedar.json", cedar_json)], scene)
}

// Windows

pub fn open(arguments: Str) -> HostProcess {
  levy = start_command(arguments, has_terminal: true)
  press(levy, "", "per $1,000")
  levy
}

// Types the keys, and waits for the screen to show the text.
pub fn press(levy: HostProcess, keys: Str, expected: Str) {
  levy.type_text(keys)
  expect becomes_true(5s, () => screen(levy).contains(expected))
}

pub fn screen(levy: HostProcess) -> Text {
  var pane = tui.Pane.new(80, 24, 0)
  _ = pane.push(levy.terminal_output().bytes)
  pane.frame(0).text()
}

// Returns the screen as one line, so that it doesn't matter where a sentence wraps.
pub fn screen_words(levy: HostProcess) -> Text { screen(levy).words().list().join(" ") }

pub fn printed(levy: HostProcess) -> Text { levy.terminal_output().replace("\r", "") }

pub fn wait_until_saved(levy: HostProcess) {
  expect becomes_true(5s, () => not screen(levy).contains("NOT SAVED"))
}

// Changes that can't be saved

// Opens county.json, replaces the file with their notes, and deletes Fire.
pub fn open_in_conflict() -> HostProcess {
  levy = open("county.json")
  write_file("county.json", their_notes)
  change_in_conflict(levy, "d")
  levy
}

// The same with a window for each name, which adds a district of that name.
pub fn open_several_in_conflict(names: [Str]) -> List<HostProcess> {
  runs = names.map(_ => open("county.json"))
  write_file("county.json", their_notes)
  for at, levy in runs { change_in_conflict(levy, "a{names[at]}\r1\r") }
  runs
}

// Types a change, and waits for the warning that offers w.
pub fn change_in_conflict(levy: HostProcess, keys: Str) {
  press(levy, keys, "NOT SAVED: the file was changed elsewhere. Press w to write over it")
}

// Files

// Returns what's saved once Fire has been deleted from the small county.
pub fn saved_without_fire() -> Text {
  var sheet = small_county(16)
  sheet.remove_district(0)
  worksheet_json.encode(sheet)
}

// Returns the names of the districts that a file has.
pub fn districts_in(path: Str) -> List<Text> {
  sheet = worksheet_json.decode(read_file(path) else return []) catch _ {
    panic("the file is damaged")
  }

  sheet.districts.map(district => district.name.text)
}

// Returns what the copies of county.json hold, in order.
pub fn copies_kept() -> List<List<u8>> {
  var found = List<List<u8>>()
  while read_file_bytes("county.json.unsaved-{found.size + 1}") is some(contents) {
    found.push(contents)
  }

  found
}

pub fn all_files() -> List<Text> { main_host().edit_disk(disk => disk.files.keys().sorted()) }

pub fn set_mode(path: Path, mode: Int) {
  main_host().edit_disk(disk => with Fs, Disk, FileInfo, FileControl = edit disk {
    file_details.chmod(path, mode) catch _ { panic("it's there") }
  })
}

pub fn link(name: Path, target: Path) {
  main_host().edit_disk(disk => with Fs, Disk, FileInfo, FileControl = edit disk {
    file_details.make_symlink(target, name) catch _ { panic("the name is free") }
  })
}

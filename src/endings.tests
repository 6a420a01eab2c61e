// The ways that a run can end, and what then becomes of her changes.
import unix
import server/scenarios {
  HostProcess, becomes_true, holds, read_file, remove_file, set_disk_fault, wait, write_file,
}
import ./counties { cedar_county, named, small_county }
import ./windows {
  all_files, change_in_conflict, copies_kept, districts_in, open, open_in_conflict,
  open_several_in_conflict, press, printed, saved_without_fire, screen, set_mode, their_notes,
  with_cedar, with_county,
}
import ./worksheet_json

// The ways that a run can end, and its exit code if her changes are saved and if they aren't.
table Stop  | saved_code: Int | unsaved_code: Int {
  q         | 0               | 1
  ctrl_c    | 130             | 1
  input_end | 130             | 1
  hangup    | 129             | 129
  sigterm   | 143             | 143
}

fn stop(levy: HostProcess, how: Stop) {
  match how {
    :q => levy.type_text("q")
    :ctrl_c => levy.type_text("\x03")
    :input_end => levy.close_input()
    :hangup => levy.signal(:hup)
    :sigterm => levy.signal(:term)
  }
}

// What can happen while a worksheet is open. The last three are someone else's doing.
type Event = add_district | pause | press_w | replace_file | restore_file | remove_file
type Events = List<Event> where it.size <= 6

// Whichever way it ends

test "however a run ends, her changes are in the file, or else in a copy, or else printed" (
  events: Events,
  how: Stop,
  is_disk_full: Bool,
) with scenarios {
  with_county(() => {
    original = read_file("county.json") else panic("the county is there")
    levy = open("county.json")
    var sheet = small_county(16), has_foreign_file = false, is_shared = false
    for at, event in events {
      match event {
        :add_district => {
          press(levy, "aPort {at}\r1\r", "╭ Port {at} ─")
          sheet.put_district(none, named("Port {at}"), 1)
        }
        :pause => wait(3s)
        :press_w => {
          levy.type_text("w")
          wait(1s)  // Or it could be read after the next event, and rightly write over that.
        }
        :replace_file => write_file("county.json", their_notes)
        :restore_file => write_file("county.json", original)
        :remove_file => remove_file("county.json")
      }

      if event is :replace_file | :restore_file | :remove_file { is_shared = true }
      if event is not :add_district and event is not :pause {
        has_foreign_file = event is :replace_file
      }
    }

    before = read_file("county.json")
    next_copy = "county.json.unsaved-{copies_kept().size + 1}"
    expect copies_kept().size <= events.count(event => event is :press_w)
    if is_disk_full { set_disk_fault(:full, optional: true) }
    stop(levy, how)
    exit_code = levy.wait_for_exit(10s)
    after = read_file("county.json")
    kept = read_file(next_copy)
    hers = worksheet_json.encode(sheet)
    output = printed(levy)
    is_printed = output.contains(hers)

    expect exit_code
      == if is_printed or kept is not none { how.unsaved_code } else { how.saved_code }
    expect output.contains(next_copy) == (kept is not none)
    if has_foreign_file { expect after == their_notes }
    if not events.has(:add_district) {
      expect after == before and kept is none and not is_printed
    } else if is_printed {
      expect is_disk_full and after == before and after != hers and kept is none
    } else if kept is not none {
      expect is_shared and after == before and after != hers and kept == hers
    } else {
      expect after == hers
    }
  })
}

test "no signal stops a run that's ending from keeping her changes" with scenarios {
  how = each(Stop.all)
  signal =
    each(unix.SignalKind.int, unix.SignalKind.term, unix.SignalKind.hup, unix.SignalKind.quit)
  is_replaced = each(false, true)
  with_county(() => {
    levy = open("county.json")
    press(levy, "d", "Deleted Fire")
    if is_replaced { write_file("county.json", their_notes) } else { remove_file("county.json") }

    set_disk_fault(:slow(1s))
    stop(levy, how)
    wait(300ms)
    levy.signal(signal)
    exit_code = levy.wait_for_exit(1m)

    name = if is_replaced { "county.json.unsaved-1" } else { "county.json" }
    expect districts_in(name) == ["Town", "School"]
    expect printed(levy).contains("county.json.unsaved-1") == is_replaced
    expect exit_code == if is_replaced { how.unsaved_code } else { how.saved_code }
  })
}

// Her changes are saved

test "q quits, and Ctrl-C isn't a success" with scenarios {
  with_county(() => {
    for (key, exit_code) in [("q", 0), ("\x03", 130)] {
      levy = open("county.json")
      expect screen(levy).contains("Cap 16.000")
      levy.type_text(key)
      expect levy.wait_for_exit(5s) == exit_code
    }
  })
}

test "the last change is saved at Ctrl-C or a signal" with scenarios {
  signal = each(none, some(unix.SignalKind.term), some(unix.SignalKind.hup))
  with_county(() => {
    levy = open("county.json")
    press(levy, "d", "Deleted Fire")
    if signal is some(kind) { levy.signal(kind) } else { levy.type_text("\x03") }
    expect levy.wait_for_exit(10s) is some(exit_code) and exit_code != 0
    expect districts_in("county.json") == ["Town", "School"]
  })
}

test "there's no copy if the last change can be saved, or if nothing was changed" with scenarios {
  with_cedar(() => {
    (changed, unchanged) = (open("cedar.json"), open("cedar.json"))
    press(changed, "]", "1 Valley Fire")
    changed.signal(:hup)
    expect changed.wait_for_exit(5s) == 129 and districts_in("cedar.json")[0] == "Valley Fire"
    unchanged.signal(:hup)
    expect unchanged.wait_for_exit(5s) == 129 and all_files() == ["cedar.json"]
  })
}

// They go in a copy

test "the closing message names the copy, which comes after those that are there" with scenarios {
  with_cedar(() => {
    write_file("cedar.json.unsaved-2", "an earlier copy")
    levy = open("cedar.json")
    levy.type_text("]")
    expect becomes_true(2s, () => districts_in("cedar.json")[0] == "Valley Fire")
    edited = (read_file("cedar.json") else "").replace("22.500000", "25")
    write_file("cedar.json", edited)
    levy.type_text("q")
    expect levy.wait_for_exit(5s) == 1

    output = printed(levy)
    expect output.contains("cedar.json.unsaved-3") and not output.contains(`"districts"`)
    expect districts_in("cedar.json.unsaved-3")[0] == "Valley Fire"
    expect holds(read_file("cedar.json.unsaved-3"), `"cap": 22.500000`)
    expect read_file("cedar.json") == edited
    expect read_file("cedar.json.unsaved-2") == "an earlier copy"

    reopened = screen(open("cedar.json"))
    expect reopened.contains("There are 2 copies") and reopened.contains("cedar.json.unsaved-3")
  })
}

test "quitting or closing the terminal keeps a copy of changes that another run has written over"
    with scenarios {
  how = each(Stop.q, Stop.hangup)
  with_cedar(() => {
    original = districts_in("cedar.json")
    (first, second) = (open("cedar.json"), open("cedar.json"))
    first.type_text("aPort\r50,000\r")
    expect becomes_true(2s, () => districts_in("cedar.json").has("Port"))
    change_in_conflict(second, "]aPark\r1\r")
    second.type_text("wq")
    expect second.wait_for_exit(5s) == 0
    stop(first, how)
    expect first.wait_for_exit(5s) == how.unsaved_code

    saved = districts_in("cedar.json")
    expect saved[..2] == ["Valley Fire", "Library"] and saved[2..] == original[2..] + ["Park"]
    expect districts_in("cedar.json.unsaved-2") == original + ["Port"]
    expect read_file("cedar.json.unsaved-1") == read_file("cedar.json.unsaved-2")
    expect screen(open("cedar.json.unsaved-2")).contains("8 Port")
    expect screen(open("cedar.json")).contains("The latest is\ncedar.json.unsaved-2")
  })
}

test "windows that end at once each keep a copy of their own" with scenarios {
  with_county(() => {
    names = ["Port", "Park", "Pier"]
    runs = open_several_in_conflict(names)
    simulate(only: [], () => {
      for levy in runs { levy.type_text("q") }
      for levy in runs { expect levy.wait_for_exit(1m) == 1 }
    })

    for number in 1..=3 {
      name = "county.json.unsaved-{number}"
      teller = runs.find_where(levy => printed(levy).contains(name))
      expect teller is some(at) and districts_in(name) == ["Fire", "Town", "School", names[at]]
    }

    expect all_files().size == 4 and read_file("county.json") == their_notes
  })
}

test "a second Ctrl-C doesn't stop the copy from being kept" with scenarios {
  with_county(() => {
    levy = open_in_conflict()
    set_disk_fault(:slow(1s))
    levy.type_text("\x03")
    wait(300ms)
    levy.signal(:int)  // The screen has closed, so the terminal turns this one into a signal.
    expect levy.wait_for_exit(1m) is not none
    expect districts_in("county.json.unsaved-1") == ["Town", "School"]
  })
}

// They're printed

test "quitting with a full disk prints the whole worksheet, and leaves the file" with scenarios {
  with_county(() => {
    levy = open("county.json")
    set_disk_fault(:full)
    levy.type_text("dq")
    expect levy.wait_for_exit(10s) == 1
    expect printed(levy).contains(saved_without_fire())
    expect districts_in("county.json") == ["Fire", "Town", "School"]
  })
}

test "if the folder can't be written, the worksheet is printed and no part of a copy is left"
    with scenarios {
  with_cedar(() => {
    set_mode(".", 0o555)
    levy = open("cedar.json")
    levy.type_text("]q")
    expect levy.wait_for_exit(10s) == 1

    var sheet = cedar_county()
    _ = sheet.move_district(0, :later)
    expect printed(levy).contains(worksheet_json.encode(sheet))
    expect all_files() == ["cedar.json"]
  })
}

test "whichever step of keeping a copy fails, her version is whole in it or is printed"
    with scenarios {
  with_county(() => {
    levy = open_in_conflict()
    write_file("county.json.unsaved-1", "an earlier copy")
    simulate(only: [:error, :slow], () => {
      levy.type_text("q")
      expect levy.wait_for_exit(10m) == 1
    })

    hers = saved_without_fire()
    output = printed(levy)
    kept = read_file("county.json.unsaved-2")
    expect kept is none or kept == hers
    expect output.contains(hers) or (kept == hers and output.contains("county.json.unsaved-2"))
    expect read_file("county.json") == their_notes
    expect read_file("county.json.unsaved-1") == "an earlier copy"
  })
}

// Pressing w to write over a file that was changed elsewhere.
import server/scenarios {
  becomes_true, read_file, read_file_bytes, remove_file, set_disk_fault, wait, write_file,
}
import ./counties { cedar_json, named, small_county }
import ./windows {
  all_files, change_in_conflict, copies_kept, districts_in, open, open_in_conflict,
  open_several_in_conflict, press, saved_without_fire, screen, screen_words, set_mode, their_notes,
  wait_until_saved, with_cedar, with_county,
}
import ./worksheet_json

// What has become of the file between the warning and the w.
type Found = any_bytes(List<u8>) | another_worksheet | own_version | missing
type Finds = List<Found> where it.size <= 4

test "a file that was changed elsewhere is written over only at w" with scenarios {
  with_county(() => {
    levy = open("county.json")
    write_file("county.json", their_notes)
    change_in_conflict(levy, "wd")
    expect screen(levy).contains("keep this version in a copy")
    press(levy, "aWwwow", "Wwwow")  // A w that's typed in a form is only a letter.
    levy.type_text("\x1b")
    wait(10s)
    expect read_file("county.json") == their_notes
    levy.type_text("w")
    wait_until_saved(levy)
    expect districts_in("county.json") == ["Town", "School"]
  })
}

test "w still works once a retry has failed for another reason" with scenarios {
  with_county(() => {
    levy = open_in_conflict()
    set_mode("county.json", 0)
    press(levy, "", "NOT SAVED, still trying")
    set_mode("county.json", 0o644)
    press(levy, "w", "county.json.unsaved-1")
    expect read_file("county.json") == saved_without_fire()
  })
}

test "w does nothing at a failed save until she has been told that the file was changed"
    with scenarios {
  with_county(() => {
    levy = open("county.json")
    set_disk_fault(:full)
    press(levy, "d", "NOT SAVED, still trying")
    set_disk_fault(:ok)
    write_file("county.json", their_notes)
    press(levy, "w", "Press w to write over it")
    expect read_file("county.json") == their_notes and copies_kept().is_empty()
  })
}

test "w keeps the work of a window that has closed" with scenarios {
  with_cedar(() => {
    (first, second) = (open("cedar.json"), open("cedar.json"))
    first.type_text("aPort\r50,000\rq")
    expect first.wait_for_exit(5s) == 0 and districts_in("cedar.json").has("Port")
    theirs = read_file("cedar.json")

    change_in_conflict(second, "]")
    warning = screen(second)
    second.type_text("w")
    wait_until_saved(second)
    saved = districts_in("cedar.json")
    expect saved[0] == "Valley Fire" and not saved.has("Port")
    expect read_file("cedar.json.unsaved-1") == theirs
    expect warning.contains("keeping a copy") and screen(second).contains("cedar.json.unsaved-1")

    second.type_text("]")
    expect becomes_true(2s, () => districts_in("cedar.json")[2] == "Library")
    second.type_text("q")
    expect second.wait_for_exit(5s) == 0 and all_files() == ["cedar.json", "cedar.json.unsaved-1"]
    expect screen(open("cedar.json")).contains("kept beside this file, in cedar.json.unsaved-1")
  })
}

test "each w keeps just what it writes over from elsewhere, byte for byte" (finds: Finds)
    with scenarios {
  with_county(() => {
    levy = open("county.json")
    var sheet = small_county(16), expected = List<List<u8>>()
    for at, found in finds {
      write_file("county.json", their_notes)
      change_in_conflict(levy, "aPort {at}\r1\r")
      sheet.put_district(none, named("Port {at}"), 1)
      hers = worksheet_json.encode(sheet)
      match found {
        :any_bytes(contents) => write_file("county.json", contents)
        :another_worksheet => write_file("county.json", cedar_json)
        :own_version => write_file("county.json", hers)
        :missing => remove_file("county.json")
      }

      theirs = if found is :own_version { none } else { read_file_bytes("county.json") }
      if theirs is some(contents) { expected.push(contents) }
      levy.type_text("w")
      wait_until_saved(levy)
      expect read_file("county.json") == hers and copies_kept() == expected
      expect screen(levy).contains("county.json.unsaved-{expected.size}") == (theirs is not none)
    }

    levy.type_text("q")
    expect levy.wait_for_exit(5s) == 0 and copies_kept() == expected
  })
}

test "w doesn't write over what arrives while it's keeping a copy" with scenarios {
  with_county(() => {
    levy = open_in_conflict()
    set_disk_fault(:slow(1s))
    levy.type_text("w")
    expect becomes_true(1m, () => copies_kept().size == 1)
    write_file("county.json", "later notes")
    set_disk_fault(:ok)
    wait(10s)
    expect read_file("county.json") == "later notes"
    expect screen(levy).contains("Press w") and screen(levy).contains("county.json.unsaved-1")
    press(levy, "w", "county.json.unsaved-2")
    expect read_file("county.json.unsaved-2") == "later notes"
    expect districts_in("county.json") == ["Town", "School"]
  })
}

test "windows that press w at once lose nothing that any of them has saved" with scenarios {
  with_county(() => {
    names = ["Port", "Park", "Pier"]
    runs = open_several_in_conflict(names)
    simulate(only: [], () => {
      for _ in runs {
        for levy in runs { levy.type_text("w") }
        wait(10s)
      }
    })

    kept = copies_kept()
    expect kept.has(copy their_notes.bytes)
    for name in names {
      expect districts_in("county.json").has(name) or kept.any(contents => contents.contains(name))
    }
  })
}

test "if w can't keep a copy, it says why, and leaves the file until the next w" with scenarios {
  // In the longer pause, the save is tried again by itself.
  pause = each(100ms, 10s)
  is_disk_full = each(false, true)
  with_cedar(() => {
    write_file("cedar.json.unsaved-2", "an earlier copy")
    levy = open("cedar.json")
    write_file("cedar.json", "not a worksheet")
    change_in_conflict(levy, "]")
    if is_disk_full { set_disk_fault(:full) } else { set_mode(".", 0o555) }
    wait(pause)
    levy.type_text("w")
    wait(pause)
    warning = screen_words(levy)
    expect warning.contains("NOT SAVED") and warning.contains("Press w to try again")
    expect warning.contains(if is_disk_full { "full" } else { "denied" })

    if is_disk_full { set_disk_fault(:ok) } else { set_mode(".", 0o755) }
    wait(pause)
    expect read_file("cedar.json") == "not a worksheet" and all_files().size == 2
    levy.type_text("w")
    wait_until_saved(levy)
    expect read_file("cedar.json.unsaved-3") == "not a worksheet"
    expect districts_in("cedar.json")[0] == "Valley Fire"
    expect read_file("cedar.json.unsaved-2") == "an earlier copy"
  })
}

test "whatever fails during a w, what was in the file is still there or is whole in a copy"
    with scenarios {
  with_county(() => {
    (first, second) = (open("county.json"), open("county.json"))
    first.type_text("aPort\r1\rq")
    expect first.wait_for_exit(5s) == 0
    theirs = read_file_bytes("county.json") else panic("it was saved")
    change_in_conflict(second, "d")
    simulate(() => {
      second.type_text("w")
      wait(1s)
    })

    scenarios.power_loss()

    // A run that's ended by a signal keeps its own version too.
    kept = copies_kept().filter(contents => contents != saved_without_fire().bytes)
    expect kept == [theirs] or (kept.is_empty() and read_file_bytes("county.json") == theirs)
  })
}

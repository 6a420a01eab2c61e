// Saving each change while the worksheet is open.
import server/scenarios { becomes_true, read_file, set_disk_fault, wait, write_file }
import ./counties { cedar_county, cedar_json }
import ./windows {
  districts_in, open, press, screen, screen_words, wait_until_saved, with_cedar, with_county,
}

test "a new file is created by the first change, and opens as it was left" with scenarios {
  with_county(() => {
    first = open("new.json")
    wait(1s)
    expect read_file("new.json") is none
    first.type_text("aPort\r75\rq")
    expect first.wait_for_exit(5s) == 0
    expect screen(open("new.json")).contains("Port")
  })
}

test "a change, or its undoing, is saved without being asked" with scenarios {
  with_county(() => {
    levy = open("county.json")
    press(levy, "d", "Deleted Fire")
    expect becomes_true(2s, () => districts_in("county.json") == ["Town", "School"])
    press(levy, "u", "Undone")
    expect becomes_true(2s, () => districts_in("county.json") == ["Fire", "Town", "School"])
  })
}

test "a shared rank and a protected rate are there when the file is opened again" with scenarios {
  with_cedar(() => {
    first = open("cedar.json")
    first.type_text("\x1b[Bs\x1b[Ap0.5\re\x15Reading Room\r\rq")
    expect first.wait_for_exit(5s) == 0
    shown = screen_words(open("cedar.json"))
    expect shown.contains("1 Reading Room 610,000.00 0.652 0.570 P")
    expect shown.contains("1 Valley Fire 835,000.00 1.904 0.876")
  })
}

test "a file may name an area in any case or order, or twice, and a save names it as it's listed"
    with scenarios {
  edited = cedar_json
    .replace(
      `["Millbrook", "Millbrook Flats", "Ashford", "Lakeshore"]`,
      `["LAKESHORE", "millbrook", "Millbrook", "Millbrook Flats", "Ashford"]`,
    )
    .replace(`"area": "Millbrook Flats"`, `"area": "MILLBROOK FLATS"`)
  expect edited.contains("LAKESHORE") and edited.contains("MILLBROOK FLATS")
  with_cedar(() => {
    write_file("edited.json", edited)
    levy = open("edited.json")
    expect screen(levy) == screen(open("cedar.json"))
    expect screen(levy).contains("$935,350,000.00 of value in 4 areas")
    levy.type_text("]q")
    expect levy.wait_for_exit(5s) == 0

    saved = (read_file("edited.json") else panic("it was saved")).words().list().join(" ")
    expect saved.contains(`"Millbrook", "Millbrook Flats", "Ashford", "Lakeshore"`)
    expect saved.contains(`"area": "Millbrook Flats"`)
    var sheet = cedar_county()
    _ = sheet.move_district(0, :later)
    expect read_file("edited.json") == worksheet_json.encode(sheet)
  })
}

test "a power cut at any moment leaves the old worksheet or the new" (delay_ms: u16)
    with scenarios {
  with_county(() => {
    levy = open("county.json")
    simulate(() => {
      levy.type_text("d")
      wait(1ms * (Int(delay_ms) % 400))
    })

    scenarios.power_loss()
    names = districts_in("county.json")
    expect names == ["Fire", "Town", "School"] or names == ["Town", "School"]
  })
}

test "a full disk is shown until the save goes through" with scenarios {
  with_county(() => {
    levy = open("county.json")
    set_disk_fault(:full)
    press(levy, "d", "NOT SAVED")
    expect screen(levy).contains("Press q to quit")
    expect districts_in("county.json") == ["Fire", "Town", "School"]
    set_disk_fault(:ok)
    wait_until_saved(levy)
    expect districts_in("county.json") == ["Town", "School"]
  })
}

test "a save that fails partway is never taken for someone else's change" with scenarios {
  with_county(() => {
    levy = open("county.json")
    simulate(except: [:crash, :power_loss], () => {
      levy.type_text("d")
      wait(1s)
    })

    levy.type_text("dq")
    expect levy.wait_for_exit(10s) == 0
    expect districts_in("county.json") == ["School"]
  })
}

test "a save that ends in a panic isn't taken for someone else's change" with scenarios {
  faults = "task_panic(Disk.sync_yielding, 2), task_panic(Disk.open, 1), task_panic(Disk.open_to_change, 1), order(3437763219)"
  with_county(() => {
    levy = open("county.json")
    simulate(replay: faults, () => {
      levy.type_text("d")
      wait(1s)
    })

    levy.type_text("dq")
    expect levy.wait_for_exit(10s) == 0
    expect districts_in("county.json") == ["School"]
  })
}

test "of two runs that change a file at once, one saves and the other says that it hasn't"
    with scenarios {
  with_county(() => {
    runs = [open("county.json"), open("county.json")]
    runs[0].type_text("aPort\r1\r")
    runs[1].type_text("aPark\r1\r")
    expect becomes_true(5s, () => runs.any(levy => screen(levy).contains("changed elsewhere")))
    saved = districts_in("county.json")
    (winner, loser, unsaved) = if saved.has("Port") {
      (runs[0], runs[1], "Park")
    } else {
      (runs[1], runs[0], "Port")
    }

    winner.type_text("q")
    loser.type_text("q")
    expect winner.wait_for_exit(5s) == 0 and loser.wait_for_exit(5s) == 1
    expect districts_in("county.json.unsaved-1") == ["Fire", "Town", "School", unsaved]
    expect saved.size == 4 and districts_in("county.json") == saved
  })
}

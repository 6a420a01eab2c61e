// Pressing x to export the rates.
import csv
import server/scenarios { holds, read_file, read_file_bytes, wait, write_file }
import ./counties { cedar_json }
import ./windows { districts_in, link, open, press, screen, with_cedar, with_county }

test "x exports the rates, and asks before it replaces a file" with scenarios {
  with_county(() => {
    levy = open("county.json")
    press(levy, "x", "Exported the rates and shortfalls to levy-rates.csv.")
    first = read_file("levy-rates.csv")
    expect holds(first, "1,Fire,4000000.00,8000.00,2.000,1.000,4000.00,4000.00,")
    press(levy, "]x", "Replace the file?")
    press(levy, "n2", "AT CAP")
    expect read_file("levy-rates.csv") == first
    press(levy, "xy", "Exported")
    expect holds(read_file("levy-rates.csv"), "2,Fire,4000000.00,8000.00,2.000,2.000,8000.00,0.00,")
  })
}

test "while it asks whether to replace a file, d and q do nothing" with scenarios {
  with_cedar(() => {
    write_file("levy-rates.csv", "old")
    levy = open("cedar.json")
    press(levy, "3x", "Replace the file?")
    question = screen(levy)
    levy.type_text("dq")
    expect levy.wait_for_exit(1s) is none and screen(levy) == question

    levy.type_text("\x1b")
    wait(1s)
    expect not screen(levy).contains("Replace the file?") and read_file("levy-rates.csv") == "old"
    expect read_file_bytes("cedar.json") == cedar_json
    for home in ["Bungalow", "Main Street house", "Farmhouse", "Lake cabin"] {
      expect screen(levy).contains(home)
    }

    press(levy, "xy", "Exported")
    rows = csv.rows(read_file("levy-rates.csv") else panic("it was exported"), ',')
    expect rows.size == 8 and rows[1..].map(row => row[1]) == districts_in("cedar.json")
  })
}

test "an export that fails says so, and none replaces the worksheet" with scenarios {
  with_county(() => {
    press(open("county.json --export nowhere/rates.csv"), "x", "Not exported")
    press(open("county.json --export ./county.json"), "x", "is the worksheet itself")
    expect districts_in("county.json") == ["Fire", "Town", "School"]
  })
}

test "an export doesn't take the place of a worksheet that isn't saved yet" with scenarios {
  with_county(() => {
    levy = open("new.json --export new.json")
    levy.type_text("aPort\r75\rxq")
    expect levy.wait_for_exit(5s) == 0
    expect districts_in("new.json") == ["Port"]
  })
}

test "links don't let an export take the place of a worksheet that isn't saved yet" with scenarios {
  worksheet = each("new.json", "link", "link-to-link")
  target = each("new.json", "link", "link-to-link", "other-link")
  with_county(() => {
    link("link", "new.json")
    link("link-to-link", "link")
    link("other-link", "./new.json")
    press(open("{worksheet} --export {target}"), "x", "is the worksheet itself")
    expect read_file("new.json") is none
  })
}

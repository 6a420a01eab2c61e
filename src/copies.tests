import file_details
import system { FakeDisk }
import tasks

with Fs, Disk, FileInfo, FileControl = FakeDisk.new()

// What may already be in the worksheet's folder. The number is none if it's not named like a copy.
table Neighbor | file_name: Str                      | number: Int? {
  first        | "county.json.unsaved-1"             | 1
  second       | "county.json.unsaved-2"             | 2
  padded       | "county.json.unsaved-007"           | 7
  ninth        | "county.json.unsaved-9"             | 9
  tenth        | "county.json.unsaved-10"            | 10
  unnumbered   | "county.json.unsaved-"              | none
  signed       | "county.json.unsaved-+50"           | none
  backup       | "county.json.unsaved-50.bak"        | none
  of_a_copy    | "county.json.unsaved-50.unsaved-50" | none
  of_another   | "old-county.json.unsaved-50"        | none
}

type Kind = file | folder | link | broken_link

// Makes the folder levies, with the first of each of these in it, and returns what it made.
fn fill_folder(neighbors: [(Neighbor, Kind)]) -> List<(Neighbor, Kind)> {
  var made = List<(Neighbor, Kind)>()
  io.make_folders("levies")
  io.save("levies/county.json", "someone's notes")
  for (neighbor, kind) in neighbors {
    path: Path = "levies/{neighbor.file_name}"
    if io.exists(path) { continue }
    made.push((neighbor, kind))
    match kind {
      :file => io.save(path, neighbor.name)
      :folder => io.make_folders(path)
      :link => file_details.make_symlink("county.json", path)
      :broken_link => file_details.make_symlink("nothing", path)
    }
  }

  made
}

test "a copy takes the number after the highest, and alters nothing that's there" (
  neighbors: List<(Neighbor, Kind)>,
) {
  highest = fill_folder(neighbors).filter_map(((neighbor, _)) => neighbor.number).max() else 0
  var expected = copy Fs.files
  expected["levies/county.json.unsaved-{highest + 1}"] = copy "hers".bytes
  expect keep("levies/county.json", "hers").display() == "levies/county.json.unsaved-{highest + 1}"
  expect Fs.files == expected
}

test "the notice names the highest-numbered copy, and counts them if there are several" (
  neighbors: List<(Neighbor, Kind)>,
) {
  made = fill_folder(neighbors)
  copies =
    Neighbor.all.filter(neighbor => neighbor.number is not none and made.has((neighbor, :file)))
  text = notice("levies/county.json")
  highest = copies.max_by(neighbor => neighbor.number else 0) else {
    expect text == ""
    return
  }

  expect text.ends_with(" {highest.file_name}")
  expect if copies.size == 1 {
    not text.contains("copies")
  } else {
    text.contains(" {copies.size} copies")
  }
}

test "a folder that's missing has no copies, but one that can't be listed may" {
  expect notice("levies/county.json") == ""
  _ = fill_folder([])
  file_details.chmod("levies", 0o333)
  expect notice("levies/county.json").starts_with("Can't look for copies")
}

test "copies that are kept at once take a number each" {
  paths = simulate(only: [], () => tasks.map_index(3, at => keep("county.json", "version {at}")))
  for at, path in paths { expect io.read_text(path) == "version {at}" }
  expect io.list_names(".") == [1, 2, 3].map(number => "county.json.unsaved-{number}")
}

test "no number is too large to follow" {
  (highest, next) =
    each(("9223372036854775807", "9223372036854775808"), ("9".repeat(40), "1" + "0".repeat(40)))
  io.save("county.json.unsaved-{highest}", "")
  _ = keep("county.json", "hers")
  expect io.read_text("county.json.unsaved-{next}") == "hers"
}

test "a folder that can't be listed still gets a copy, under a name that's free" {
  _ = fill_folder([(:first, each(Kind.all))])
  file_details.chmod("levies", 0o333)
  _ = keep("levies/county.json", "hers")
  expect io.read_text("levies/county.json.unsaved-2") == "hers"
  expect io.read_text("levies/county.json") == "someone's notes" and not io.exists("levies/nothing")
}

test "the copy of a worksheet that's named by a link goes beside that link" {
  _ = fill_folder([])
  file_details.make_symlink("levies/county.json", "current")
  _ = keep("current", "hers")
  expect io.read_text("current.unsaved-1") == "hers" and io.list_names("levies") == ["county.json"]
}

test "a copy that doesn't fit on the disk leaves nothing behind" {
  Fs.free_bytes = 2
  expect keep("county.json", "hers") fails io.Error { reason: :full, .. }
  expect io.list_names(".").is_empty()
}

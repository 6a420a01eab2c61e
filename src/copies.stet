// The copies that keep what would otherwise be lost: changes that couldn't be saved, and whatever w
// writes over. They're beside the worksheet, as FILE.unsaved-1, FILE.unsaved-2 and so on.
import big { Nat }
import io
import system { Setting }

// Anyone can name a file, so the number may be of any size.
data NumberedName { name: Text, number: Nat }

// Writes a new copy, and returns its path.
pub fn keep(file: Setting, contents: [u8]) -> Path {
  // It only ever asks for a name that's free, which a link's isn't.
  claim never uses files except [files.read, io.save_new]
  claim if succeeds { io.save_new(result, contents) returned _ }

  // A folder that can't be listed may still take a new file.
  taken = numbered_names(file) catch _ { List<NumberedName>() }
  var number = taken.last()?.number else Nat.zero()
  loop {
    number = number.add(Nat.from_u64(1))
    path = beside(file, prefix(file) + number.decimal())

    // Another window may have taken the name since the folder was listed.
    io.save_new(path, contents) catch io.Error { reason: :exists, .. } { continue }
    return path
  }
}

// What the clerk is told when she opens the worksheet. It's empty if there are no copies.
pub fn notice(file: Setting) -> Text {
  found = copy_names(file) catch e {
    return if e.reason is :missing { "" } else { "Can't look for copies of unsaved work: {e}" }
  }

  match found {
    [] => ""
    [only] => "Unsaved work was kept beside this file, in {only}"
    [.., latest] =>
      "There are {found.size} copies of unsaved work beside this file. The latest is {latest}"
  }
}

// A link or a folder takes up a number, but isn't a copy.
fn copy_names(file: Setting) -> List<Text> {
  numbered_names(file)
    .map(found => found.name)
    .filter(name => io.stat_no_follow(beside(file, name))?.kind == :file)
}

// Returns whatever is named like a copy, with the highest number last.
fn numbered_names(file: Setting) -> List<NumberedName> {
  start = prefix(file)
  var found = io.list_names("{file.parent_folder()}").filter_map(name => {
    NumberedName { name, number: try Nat.parse_decimal(try name.strip_prefix(start)) }
  })

  found.sort_with((first, second) => first.number.compare(second.number) < 0)
  found
}

// Returns a copy's name, up to its number.
fn prefix(file: Setting) -> Text { "{file_name("{file}")}.unsaved-" }

// Only a folder, such as `..`, can have no name.
pub fn file_name(path: Path) -> Text { path.name()?.text() else "" }

fn beside(file: Setting, name: Str) -> Path { "{file.parent_folder()}/{name}" }

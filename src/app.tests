// Makes generated changes with the keys, and compares the worksheet with a plain model after each.
import ./amounts { Cap, ProtectedRate, Unit, Usd }
import ./clerks { Clerk, clear, down, escape, select, up }
import ./counties { Sketch }
import ./selection { Tab }
import ./worksheet_json

// It refers to areas by name, so it has no positions to renumber.
pub data Model { cap: Cap?, unit: Unit, lists: [List<Entry>; 3] }

// A row of any tab. A district has any number of areas, a home has one, and an area has none.
// Only a district has a rank or a protected rate.
pub data Entry {
  name: Text,
  amount: Usd,
  areas: Set<Text> = Set(),
  rank: Int = 0,
  protected: ProtectedRate = 0,
}

const districts = 0
const areas = 1
const homes = 2

pub fn Model.of(sheet: Worksheet) -> Model {
  names = sheet.areas.map(area => area.name.text)
  ranks = sheet.ranks()
  Model {
    cap: sheet.cap,
    unit: sheet.unit,
    lists: [
      List.filled_by(ranks.size, at => Entry {
        name: sheet.districts[at].name.text,
        amount: sheet.districts[at].request,
        areas: Set.of(sheet.districts[at].areas.map(area => names[area])),
        rank: ranks[at],
        protected: sheet.districts[at].protected_rate,
      }),
      sheet.areas.map(area => Entry { name: area.name.text, amount: area.value }),
      sheet.homes.map(home => Entry {
        name: home.name.text,
        amount: home.value,
        areas: Set.of([names[home.area]]),
      }),
    ],
  }
}

// There are few, so that they often clash.
pub table TypedName | text: Str {
  port              | "Port"
  shouted           | "PORT"
  area              | "area 1"
  district          | "district 1"
  shortcuts         | "quarry road"
}

// A row is counted round its list, so any number will do.
pub type Change =
  | add(Tab, TypedName, Usd, area: u8)
  | amend(Tab, row: u8, TypedName, Usd, area: u8)
  | delete(Tab, row: u8)
  | toggle(district: u8, area: u8, is_from_area: Bool)
  | move(district: u8, is_later: Bool)
  | share(district: u8)
  | protect(district: u8, ProtectedRate?)
  | set_limits(Cap?, Unit)

type Step = change(Change) | undo | redo
type Steps = List<Step> where it.size <= 12

// Makes the change in the model, and returns the keys that ask the program for it.
pub fn Model.make(edit self, change: Change) -> Text {
  match change {
    :add(tab, name, amount, area) =>
      "{Int(tab) + 1}a" + @enter(Int(tab), none, name.text, amount, area)
    :amend(tab, row, name, amount, area) => {
      at = @row(Int(tab), row) else return ""
      "{select(tab, at)}e" + @enter(Int(tab), at, name.text, amount, area)
    }
    :delete(tab, row) => {
      at = @row(Int(tab), row) else return ""
      @delete(Int(tab), at)
      "{select(tab, at)}d"
    }
    :toggle(district_row, area_row, is_from_area) => {
      district = @row(districts, district_row) else return ""
      area = @row(areas, area_row) else return ""
      name = copy @lists[areas][area].name
      edit covered = @lists[districts][district].areas
      if covered.has(name) { covered.swap_remove(name) } else { covered.add(name) }
      if is_from_area { return "{select(:areas, area)} {down.repeat(district)} \r" }
      "{select(:districts, district)} {down.repeat(area)} \r"
    }
    :move(row, is_later) => {
      at = @row(districts, row) else return ""
      @move(at, if is_later { 1 } else { -1 })
      select(:districts, at) + if is_later { "]" } else { "[" }
    }
    :share(row) => {
      at = @row(districts, row) else return ""
      if at > 0 {
        is_shared = @lists[districts][at].rank == @lists[districts][at - 1].rank
        for edit entry in @lists[districts][at..] {
          entry.rank += if is_shared { 1 } else { -1 }
        }
      }

      "{select(:districts, at)}s"
    }
    :protect(row, rate) => {
      at = @row(districts, row) else return ""
      @lists[districts][at].protected = rate else 0
      "{select(:districts, at)}p{clear}{rate?.text() else ""}\r"
    }
    :set_limits(cap, unit) => {
      (@cap, @unit) = (cap, unit)
      "c{clear}{cap?.text() else ""}\r{clear}{unit.text()}\r"
    }
  }
}

// Gives the district a rank halfway between two others.
fn Model.move(edit self, at: Size, step: Int) {
  rank = @lists[districts][at].rank
  is_alone = @lists[districts].count(entry => entry.rank == rank) == 1
  for edit entry in @lists[districts] { entry.rank *= 2 }
  @lists[districts][at].rank += if is_alone { 3 * step } else { step }
  @renumber()
}

fn Model.renumber(edit self) {
  @lists[districts].sort_by(entry => entry.rank)
  in_use = Set.of(@lists[districts].map(entry => entry.rank))
  for edit entry in @lists[districts] { entry.rank = in_use.count(rank => rank <= entry.rank) }
}

fn Model.row(self, list: Size, choice: u8) -> Size? {
  if @lists[list].is_empty() { none } else { Int(choice) % @lists[list].size }
}

// Fills in the form for a row, or with none for a new one, and returns the keys for that.
fn Model.enter(edit self, list: Size, row: Size?, name: Str, amount: Usd, area_row: u8) -> Text {
  var entry = Entry { name, amount }, keys = "{clear}{name}\r{clear}{amount.text()}"
  if list == homes {
    area = @row(areas, area_row) else return ""
    entry.areas.add(@lists[areas][area].name)
    keys.add(up.repeat(@lists[areas].size) + down.repeat(area))
  } else if any at, other in @lists[list] {
    at != row and other.name.lower_ascii() == name.lower_ascii()
  } {
    return "{keys}\r{escape}"
  }

  if row is some(at) {
    was = copy @lists[list][at]
    if list == districts { entry = Entry { ..was, name, amount } }
    if list == areas { @replace_area(was.name, name) }
    @lists[list][at] = entry
  } else {
    if list == districts { entry.rank = (@lists[list].last()?.rank else 0) + 1 }
    @lists[list].push(entry)
  }

  "{keys}\r"
}

fn Model.delete(edit self, list: Size, at: Size) {
  name = copy @lists[list][at].name
  if list == areas {
    if @lists[homes].any(home => home.areas.has(name)) { return }
    @replace_area(name, none)
  }

  @lists[list].remove(at)
  @renumber()
}

fn Model.replace_area(edit self, name: Str, new_name: Str?) {
  for edit list in @lists {
    for edit entry in list {
      if not entry.areas.has(name) { continue }
      entry.areas.swap_remove(name)
      if new_name is some(renamed) { entry.areas.add(renamed) }
    }
  }
}

fn follow(take sheet: Worksheet, steps: [Step]) {
  var versions: List<Model> = [Model.of(sheet)], current = 0, clerk = Clerk(sheet)
  for step in steps {
    match step {
      :change(change) => {
        var model = copy versions[current]
        _ = clerk.press(model.make(change))
        if model != versions[current] {
          current += 1
          versions.truncate(current)
          versions.push(model)
        }
      }
      :undo => {
        _ = clerk.press("u")
        current = max(current - 1, 0)
      }
      :redo => {
        _ = clerk.press("r")
        current = min(current + 1, versions.size - 1)
      }
    }

    expect clerk.app.dialog is :closed and Model.of(clerk.app.table.sheet) == versions[current]
  }

  expect Model.of(worksheet_json.decode(worksheet_json.encode(clerk.app.table.sheet)))
    == versions[current]
}

test "each change, undo and redo does just what was asked, and the result can be saved" (
  sketch: Sketch,
  steps: Steps,
) {
  follow(sketch.worksheet(), steps)
}

test "a worksheet that starts empty follows the model too" (steps: Steps) {
  follow(Worksheet.new(), steps)
}

test "any row's form or checklist opens with what it has, so accepting it changes nothing" (
  sketch: Sketch,
) {
  sheet = sketch.worksheet()
  var clerk = Clerk(sheet)
  _ = clerk.press("c\r\r")
  for list, entries in Model.of(sheet).lists {
    for row in 0..entries.size {
      _ = clerk.press("{select(Tab.all[list], row)}e\r\r")
      if list == districts { _ = clerk.press("p\r") }

      // With no districts there's no checklist, and the Enter would open a form.
      if list != homes and not sheet.districts.is_empty() { _ = clerk.press(" \r") }
    }
  }

  expect clerk.app.dialog is :closed and clerk.app.revision == 0
}

// Keeps the worksheet's file up to date, without writing over what someone else has put there.
import io
import sha256
import extra/term_ui as ui
import ./app { App }
import ./copies
import ./worksheet { Worksheet }
import ./worksheet_json

const save_delay = 250ms
const retry_delay = 2s
const wait_for_other_save = 2s

pub type Saver {
  // The hashes of what the file may hold, if nobody else has changed it. A save that failed may
  // still have been written, so there can be several.
  own_versions: List<[u8; 32]> = [],
  // This is zero if the file has none of this run's changes.
  saved_revision: Int = 0,
  has_conflict: Bool = false,
}

pub data ChangedElsewhere {}

// A missing file is an empty worksheet, and is created by the first change.
pub fn load(path: Path) -> (Worksheet, Saver) {
  contents = io.read(path) catch io.Error { reason: :missing, .. } {
    return (Worksheet.new(), Saver {})
  }

  (worksheet_json.decode(contents), Saver { own_versions: [sha256.sha256(contents)] })
}

// Saves the worksheet if it has changed since it was last saved. It's private, so that `overwrites`
// can only come from the two callers below, which claims cover.
fn Saver.save(edit self, path: Path, app: App, overwrites: Bool = false) {
  // A revision counts as saved only once it has been written.
  claim @saved_revision == if succeeds { app.revision } else { old @saved_revision }
  claim if succeeds and app.revision != old @saved_revision { io.update returned _ }
  claim never uses files except [io.update]

  if app.revision == @saved_revision { return }
  contents = worksheet_json.encode(app.table.sheet)
  version = sha256.sha256(contents)
  @own_versions.push_unique(version)
  io.update(path, wait: wait_for_other_save, found => {
    if found is some(bytes) and not @is_own(bytes) and not overwrites { fail ChangedElsewhere {} }
    copy contents.bytes
  })

  self = Saver { own_versions: [version], saved_revision: app.revision }
}

// Call this at the end, since the file may have been replaced or removed after the last save, and
// then this run has the only copy of her changes.
pub fn Saver.finish(edit self, path: Path, app: App) {
  if @saved_revision > 0 and not @is_intact(path) { @saved_revision = 0 }
  @save(path, app)
}

fn Saver.is_intact(self, path: Path) -> Bool {
  @is_own(io.read(path) catch io.Error { reason: :missing, .. } { return false })
}

fn Saver.is_own(self, contents: [u8]) -> Bool { @own_versions.has(sha256.sha256(contents)) }

// Call this from the view. After a failure, the clerk is told and the save is tried again.
pub fn Saver.autosave(edit self, path: Path, edit app: App) {
  claim before Saver.save(overwrites: replaces) {
    not replaces or (old @has_conflict and last ui.is_pressed(key: :char('w')) returned true)
  }

  // What was put there from elsewhere is kept before it's written over.
  claim before Saver.save(overwrites: replaces) { not replaces or copies.keep returned _ }

  // A panic puts this record back as it was before the event, but not the file. So a version has to
  // be known as our own before the event that writes it.
  if ui.has_changed("revision", "{app.revision}") {
    @own_versions.push_unique(sha256.sha256(worksheet_json.encode(app.table.sheet)))
  }

  if app.revision == @saved_revision { return }
  is_due = if app.save_problem.is_empty() {
    ui.every("save", save_delay)
  } else {
    ui.every("retry", retry_delay)
  }

  overwrites = @has_conflict and ui.is_pressed(:char('w'))
  if not (is_due or overwrites) { return }

  app.save_problem.clear()
  @save(path, app, overwrites) catch e {
    @has_conflict = e is ChangedElsewhere(_)
    app.save_problem = match e {
      ChangedElsewhere(_) => "NOT SAVED: the file was changed elsewhere. Press w to write over it, or q to leave it alone, keep this version in a copy beside it and quit."
      io.Error(problem) => "NOT SAVED, still trying: {problem}. Press q to quit and keep this version in a copy, or print it if that fails too."
    }
  }
}

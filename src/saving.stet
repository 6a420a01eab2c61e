// Keeps the worksheet's file up to date, without losing what someone else has put there.
import cli
import io
import sha256
import extra/term_ui as ui
import ./app { App }
import ./copies
import ./save_problems { SaveProblem }
import ./worksheet { Worksheet }
import ./worksheet_json

const save_delay = 250ms
const retry_delay = 2s
const wait_for_other_save = 2s

pub type Saver {
  // The hashes of what the file may hold, if nobody else has changed it. A save that failed may
  // still have been written, so there can be several.
  own_versions: List<[u8; 32]> = [],
  // This is zero until one of this run's changes has been saved.
  saved_revision: Int = 0,
  // This stays until a save goes through.
  problem: SaveProblem? = none,
}

pub data ChangedElsewhere { contents: List<u8> }

// A missing file is an empty worksheet, and is created by the first change.
pub fn load(path: Path) -> (Worksheet, Saver) {
  contents = io.read(path) catch io.Error { reason: :missing, .. } {
    return (Worksheet.new(), Saver {})
  }

  (worksheet_json.decode(contents), Saver { own_versions: [sha256.sha256(contents)] })
}

pub fn Saver.warning(self) -> Text? { @problem?.warning() }

// `replacing` is the one version from elsewhere that this may write over. It's private, so that
// claims cover all of its callers.
fn Saver.save(edit self, path: Path, app: App, replacing: [u8]? = none) {
  // A revision counts as saved only once it has been written.
  claim @saved_revision == if succeeds { app.revision } else { old @saved_revision }
  claim if succeeds { io.update returned _ }
  claim never uses files except [io.update]

  contents = worksheet_json.encode(app.table.sheet)
  version = sha256.sha256(contents)
  @own_versions.push_unique(version)
  io.update(path, wait: wait_for_other_save, found => {
    if found is some(bytes) and not @is_own(bytes) and replacing != bytes {
      fail ChangedElsewhere { contents: bytes }
    }

    copy contents.bytes
  })

  self = Saver { own_versions: [version], saved_revision: app.revision }
}

// Call this at the end, since the file may have been replaced or removed after the last save, and
// then this run has the only copy of her changes.
pub fn Saver.finish(edit self, path: Path, app: App) {
  claim @saved_revision == if succeeds { app.revision } else { old @saved_revision }
  claim if succeeds and app.revision != old @saved_revision { io.update returned _ }

  has_lost_a_save = @saved_revision > 0 and not @is_intact(path)
  if has_lost_a_save or app.revision != @saved_revision { @save(path, app) }
}

fn Saver.is_intact(self, path: Path) -> Bool {
  @is_own(io.read(path) catch io.Error { reason: :missing, .. } { return false })
}

fn Saver.is_own(self, contents: [u8]) -> Bool { @own_versions.has(sha256.sha256(contents)) }

// Call this from the view. After a failure, the clerk is told and the save is tried again.
pub fn Saver.autosave(edit self, file: cli.File, edit app: App) {
  claim before Saver.save(replacing: replaced) {
    replaced is none
      or (old @problem is some(:conflict(_)) and last ui.is_pressed(key: :char('w')) returned true)
  }

  // What was put there from elsewhere is kept before it's written over.
  claim before Saver.save(replacing: replaced) {
    if replaced is some(theirs) { copies.keep(contents: theirs) returned _ }
  }

  @record_version(app)
  if app.revision == @saved_revision { return }

  is_due = @run_timer()
  if @has_conflict() and ui.is_pressed(:char('w')) {
    @try_overwrite(file, edit app)
  } else if is_due {
    @try_save(file.path(), app)
  }
}

// A panic puts the Saver back as it was before the event, but not the file. So a version has to be
// known as our own before the event that writes it.
fn Saver.record_version(edit self, app: App) {
  if ui.has_changed("revision", "{app.revision}") {
    @own_versions.push_unique(sha256.sha256(worksheet_json.encode(app.table.sheet)))
  }
}

// Returns true when it's time to save, or to try again. The timer runs only while this is called.
fn Saver.run_timer(self) -> Bool {
  if @problem is none { ui.every("save", save_delay) } else { ui.every("retry", retry_delay) }
}

fn Saver.has_conflict(self) -> Bool { @problem is some(:conflict(_)) }

fn Saver.try_save(edit self, path: Path, app: App) {
  @save(path, app) catch e {
    // A retry mustn't take away the reason that w failed.
    if @problem is some(:conflict(:overwrite_failed(_))) { return }
    @problem = match e {
      ChangedElsewhere(_) => :conflict(:noticed)
      io.Error(cause) if @has_conflict() => :conflict(:retry_failed(cause))
      io.Error(cause) => :failed(cause)
    }
  }
}

fn Saver.try_overwrite(edit self, file: cli.File, edit app: App) {
  @overwrite(file, edit app) catch e {
    @problem = match e {
      ChangedElsewhere(_) => :conflict(:noticed)
      io.Error(cause) => :conflict(:overwrite_failed(cause))
    }
  }
}

// Keeps a copy of what was put in the file from elsewhere, and then saves over just that.
fn Saver.overwrite(edit self, file: cli.File, edit app: App) {
  @save(file.path(), app) catch ChangedElsewhere(theirs) {
    kept = copies.keep(file.setting(), theirs.contents)
    app.notice = "The other version is kept beside this file, in {copies.file_name(kept)}"
    @save(file.path(), app, replacing: theirs.contents)
  }
}

// Why the worksheet isn't saved, and what the clerk is told about that.
import io

// In a conflict, the file was found to have been changed elsewhere, so w may write over it.
pub type SaveProblem = failed(io.Error) | conflict(Conflict)

// What has come of a conflict so far.
pub type Conflict = noticed | retry_failed(io.Error) | overwrite_failed(io.Error)

pub fn SaveProblem.warning(self) -> Text {
  match self {
    :failed(cause) | :conflict(:retry_failed(cause)) => "NOT SAVED, still trying: {cause}. Press q to quit and keep this version in a copy, or print it if that fails too."
    :conflict(:noticed) => "NOT SAVED: the file was changed elsewhere. Press w to write over it, after keeping a copy of it, or q to leave it alone, keep this version in a copy beside it and quit."
    :conflict(:overwrite_failed(cause)) => "NOT SAVED: {cause}. Press w to try again to keep a copy of the file and write over it, or q to quit and keep this version in a copy, or print it if that fails too."
  }
}

// Reads the snapshot that the command line names.
import io
import ./listing
import ./model { Snapshot }

pub type Failure = unreadable(io.Error) | bad_list(listing.Problem)

pub fn Failure.message(self) -> Text {
  match self {
    :unreadable(error) => "{error}"
    :bad_list(problem) => "the snapshot: {problem.message()}"
  }
}

pub fn read(path: Path) -> Snapshot {
  text = io.read_text(path) catch e { fail Failure.unreadable(e) }
  state = listing.parse_snapshot(text) catch e { fail Failure.bad_list(e) }
  Snapshot { state }
}

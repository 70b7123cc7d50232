// Reads the snapshot that the command line names.
import cli
import io
import ./listing
import ./model { Snapshot }
import ./tables
import ./ties { Ties }

pub type Source = own_format(Path) | mountinfo(List<cli.File>)

pub fn Source.paths(self) -> List<Path> {
  match self {
    :own_format(path) => [path]
    :mountinfo(files) => files.map(file => file.path())
  }
}

pub type Failure = unreadable(io.Error) | bad_list(listing.Problem) | bad_tables(tables.Problem)

pub fn Failure.message(self) -> Text {
  match self {
    :unreadable(error) => "{error}"
    :bad_list(problem) => "the snapshot: {problem.message()}"
    :bad_tables(problem) => problem.message()
  }
}

pub fn read(source: Source) -> Snapshot {
  claim if succeeds { listing.is_good_snapshot(result) }

  // A file in the program's own format is read, and the snapshot is what it says.
  claim if source is :own_format(path) { io.read_text(path, _) called }
  claim if source is :own_format(path) and succeeds {
    last io.read_text(from, _) returned text
      and from == path
      and listing.is_good_list(text, result.state, Ties.empty())
      and identical(result.ties, Ties.empty())
  }

  // The kernel's tables are read, and the snapshot is what they say.
  claim if source is :mountinfo(names) and succeeds {
    last read_tables(given) returned files
      and identical(given, names)
      and tables.is_snapshot_of(files, result)
  }

  // A good file in the program's own format is never turned down.
  claim every state: model.State {
    succeeds
      or not (last io.read_text returned text and listing.is_good_list(text, state, Ties.empty()))
  }

  match source {
    :own_format(path) => {
      text = io.read_text(path) catch e { fail Failure.unreadable(e) }
      state = listing.parse_snapshot(text) catch e { fail Failure.bad_list(e) }
      Snapshot { state }
    }
    :mountinfo(names) => {
      files = read_tables(names) catch e { fail Failure.unreadable(e) }
      tables.combine(files) catch e { fail Failure.bad_tables(e) }
    }
  }
}

fn read_tables(names: [cli.File]) -> List<tables.File> {
  claim if succeeds {
    result.size == names.size and every i in 0..names.size {
      result[i].path == names[i].text() and any io.read(from, _) returned contents {
        from == names[i].path() and result[i].contents == contents
      }
    }
  }

  var files = List<tables.File>()
  for name in names {
    files.push(tables.File { path: name.text(), contents: io.read(name.path()) })
  }

  files
}

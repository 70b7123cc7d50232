// Keeps what the administrator typed on the disk, until it has been turned into steps. The file
// calls run as cleanups, so that they still work after a signal has canceled the run.
import file_changes
import io

type Backup = file(Path) | failed(io.Error)

// A list that the editor saved.
pub type Draft { pub readonly text: Text, backup: Backup }

pub fn Draft.save(text: Str) -> Draft {
  claim result.text == text

  path = as_cleanup(() => write_new_file(text)) catch e {
    return Draft { text, backup: :failed(e) }
  }

  Draft { text, backup: :file(path) }
}

// Takes over the file that a failed editor left, and may not have synced.
pub fn Draft.adopt(path: Path) -> Draft {
  text = as_cleanup(() => io.read(path)).utf8_lossy()
  as_cleanup(() => {
    io.sync(path)
    io.sync_parent(path)
  }) catch e {
    return Draft { text, backup: :failed(e) }
  }

  Draft { text, backup: :file(path) }
}

// Says where the list is, or else prints it. A mistake in it comes after that, to stay in sight.
pub fn Draft.hand_back(self, mistake: Text? = none) {
  if @backup is :failed(e) {
    io.print_error("Your list couldn't be saved ({e}), so here it is:\n{@text}")
  }

  if mistake is some(message) { io.print_error("Mistake: {message}") }
  if @backup is :file(path) { io.print_error("Your list is in {path}") }
}

pub fn Draft.discard(self) {
  :file(path) = @backup else return
  io.remove(path) catch e {
    io.print_error("A copy of your list couldn't be removed: {e}")
  }
}

// The user will be told that their list is in this file, so it has to be on the disk, and whole.
fn write_new_file(text: Str) -> Path {
  folder = io.temp_folder()
  (name, file) = file_changes.create_temp(folder)
  path: Path = "{folder}/{name}"
  {
    file.add(text)
    file.sync()
    io.sync_parent(path)
  } catch e {
    io.remove(path) catch _ {}  // The first failure is the one to report.
    fail e
  }

  path
}

// Gets the desired state from the administrator, by way of their editor.
import file_changes
import io
import system
import terminal
import user
import ./listing
import ./model { State }
import ./wording

pub type Failure = no_editor | editor_failed(draft: Path?) | io_failed(io.Error) | gave_up

pub fn Failure.message(self) -> Text {
  match self {
    :no_editor => "set VISUAL or EDITOR to your editor"
    :editor_failed(none) => "the editor failed, so there are no steps"
    :editor_failed(some(draft)) =>
      "the editor failed, so there are no steps. Your list is in {draft}"
    :io_failed(error) => "the list couldn't be edited: {error}"
    :gave_up => "the list has a mistake, so there are no steps"
  }
}

// Opens the editor until the list has no mistake, or the administrator gives up.
pub fn ask_for_desired(snapshot: State) -> State {
  proved require wording.has_good_names(snapshot)

  // The editor starts with the snapshot's mounts as they are.
  claim before user.any_editor(opened, _, _) {
    user.any_editor called or wording.lists(opened, snapshot)
  }

  // The result is what it saved last, and a good list is never turned down.
  claim every state: State {
    if last user.any_editor returned :saved(saved)
        and listing.is_good_edit(saved, snapshot, state) {
      succeeds and result == state
    }
  }

  claim if succeeds {
    last user.any_editor returned :saved(saved) and listing.is_good_edit(saved, snapshot, result)
  }

  editable = listing.format_editable(snapshot)
  io.print_error(editable.trim_end())

  var text = run_editor(editable)
  loop {
    invariant last user.any_editor returned :saved(saved) and saved == text

    return listing.parse_desired(text, snapshot) catch problem {
      text = offer_another_try(text, problem)
      continue
    }
  }
}

// The rejected list stays on disk until the editor has returned a newer one, so that it survives a
// Ctrl-C at the question or a failure of the editor.
fn offer_another_try(rejected: Str, problem: listing.Problem) -> Text {
  draft: Path? = save_draft(rejected) catch e {
    io.print_error("Your list couldn't be saved ({e}), so here it is:\n{rejected}")
    none
  }

  io.print_error("Mistake: {problem.message()}")
  if draft is some(path) { io.print_error("Your list is in {path}") }
  if not wants_another_try() { fail Failure.gave_up }

  edited = run_editor(rejected)
  if draft is some(path) {
    io.remove(path) catch e { io.print_error("The earlier list couldn't be removed: {e}") }
  }

  edited
}

// The user will be told that their list is in this file, so it has to be on the disk, and whole.
fn save_draft(text: Str) -> Path {
  folder = io.temp_folder()
  (name, file) = file_changes.create_temp(folder)
  path = draft_path(folder, name)
  {
    file.add(text)
    file.sync()
    io.sync_parent(path)
  } catch e {
    io.remove(path) catch _ {}  // The first failure is the one to report.
    fail e
  }

  path
}

pub fn draft_path(folder: Path, name: Str) -> Path { "{folder}/{name}" }

// The end of the input counts as no, so a run with nobody at the keyboard ends.
fn wants_another_try() -> Bool {
  loop {
    io.print_error("Edit it again? [Y/n]")
    line = io.read_stdin_line(system.no_limit) catch e { fail Failure.io_failed(e) }
    answer = line else return false
    match answer.utf8_lossy().trim().lower_ascii() {
      "" | "y" | "yes" => return true
      "n" | "no" => return false
      else => {}
    }
  }
}

fn run_editor(text: Str) -> Text {
  outcome = on_terminal(() => user.any_editor(text, io.temp_folder(), ".mounts")) catch e {
    fail Failure.io_failed(e)
  }

  match outcome {
    :saved(edited) => edited
    :no_editor => fail Failure.no_editor
    :failed(_) => fail Failure.editor_failed(none)
    :draft_left(draft, _) => fail Failure.editor_failed(draft)
  }
}

// After `> plan.txt`, the editor still has to draw on the screen, and not into the plan.
fn on_terminal(run: fn() -> user.EditResult fails io.Error) -> user.EditResult {
  terminal.take_over_output(run) catch terminal.NoTerminal(_) { run() }
}

// Gets the desired state from the administrator, by way of their editor.
import io
import system
import terminal
import user
import ./drafts { Draft }
import ./hanging_up
import ./listing
import ./model { Snapshot, State }
import ./wording

pub type Failure = no_editor | editor_failed | io_failed(io.Error) | gave_up

pub fn Failure.message(self) -> Text {
  match self {
    :no_editor => "set VISUAL or EDITOR to your editor"
    :editor_failed => "the editor failed, so there are no steps"
    :io_failed(error) => "the list couldn't be edited: {error}"
    :gave_up => "the list has a mistake, so there are no steps"
  }
}

// Opens the editor until the list has no mistake, or the administrator gives up. The caller
// discards the draft once the steps are written.
pub fn ask_for_desired(snapshot: Snapshot) -> (State, Draft) {
  proved require listing.is_good_snapshot(snapshot)

  // The editor starts with the snapshot's mounts as they are.
  claim before user.any_editor(opened, _, _) {
    user.any_editor called or wording.lists(opened, snapshot.state)
  }

  // The result is what it saved last, and a good list is never turned down.
  claim every state: State {
    if last user.any_editor returned :saved(saved)
        and listing.is_good_edit(saved, snapshot, state) {
      succeeds and result.0 == state
    }
  }

  claim if succeeds {
    last user.any_editor returned :saved(saved) and listing.is_good_edit(saved, snapshot, result.0)
  }

  editable = listing.format_editable(snapshot)
  io.print_error(editable.trim_end())

  var draft = Draft.save(run_editor(editable))
  loop {
    invariant last user.any_editor returned :saved(saved) and saved == draft.text

    desired = listing.parse_desired(draft.text, snapshot) catch problem {
      draft = offer_another_try(draft, problem)
      continue
    }

    return (desired, draft)
  }
}

// The rejected list stays on disk until the editor has returned a newer one, so that it survives a
// Ctrl-C at the question or a failure of the editor.
fn offer_another_try(rejected: Draft, problem: listing.Problem) -> Draft {
  rejected.hand_back(mistake: problem.message())
  if not wants_another_try() { fail Failure.gave_up }

  edited = Draft.save(run_editor(rejected.text))
  rejected.discard()
  edited
}

// The end of the input counts as no, so a run with nobody at the keyboard ends.
fn wants_another_try() -> Bool {
  loop {
    io.print_error("Edit it again? [Y/n]")
    line = io.read_stdin_line(system.no_limit) catch e { fail Failure.io_failed(e) }
    answer = line else return false
    match answer.utf8_lossy().trim().lower_ascii() {
      "" | "y" | "yes" => return true
      "n" | "no" => return false
      else => {}
    }
  }
}

const extension: Literal = ".mounts"

fn run_editor(text: Str) -> Text {
  outcome = on_terminal(() => {
    hanging_up.on_cancel(extension, () => user.any_editor(text, io.temp_folder(), extension))
  }) catch e {
    fail Failure.io_failed(e)
  }

  match outcome {
    :saved(edited) => edited
    :no_editor => fail Failure.no_editor
    :failed(_) => fail Failure.editor_failed
    :draft_left(path, _) => {
      draft = Draft.adopt(path) catch e { fail Failure.io_failed(e) }
      draft.hand_back()
      fail Failure.editor_failed
    }
  }
}

// After `> plan.txt`, the editor still has to draw on the screen, and not into the plan.
fn on_terminal(run: fn() -> user.EditResult fails io.Error) -> user.EditResult {
  terminal.take_over_output(run) catch terminal.NoTerminal(_) { run() }
}

// A snapshot that came from standard input has used it up, so the keys have to come from the
// terminal. Any other input is left alone, for scripts to type with, and so is one that can't
// be looked at.
pub fn find_keyboard(sources: [Path]) {
  was_input = sources.any(source => io.is_same_file(source, "/dev/stdin") catch _ { false })
  if not was_input { return }

  // Not every editor needs keys, so the run goes on without them.
  _ = terminal.take_over_input() catch e {
    if e is not terminal.NoTerminal(_) { io.print_error("The terminal can't be read: {e}") }
    return
  }
}

// propagation-planner SNAPSHOT [--to FILE]
//
// Only the steps go to standard output, so that they can be saved or piped.
import cli
import exec { Exec }
import file_changes
import io
import sockets
import system
import tasks
import terminal
import user
import ./editing
import ./listing
import ./model { Snapshot, State, Step }
import ./planner
import ./snapshots
import ./ties { Ties }
import ./wording

// It runs nothing but the editor.
claim never uses programs except [user.any_editor, terminal.take_over_input]
claim never uses Exec.spawn except [user.any_editor]
claim never uses Exec.replace

// It writes no file but the editor's and new temporary ones, and removes only those. So the
// snapshot is left alone even in /tmp, where the limits in package.stet would allow a write.
claim never uses files except [
  files.read,
  user.any_editor,
  file_changes.create_temp,
  io.File.add,
  io.File.sync,
  io.sync,
  io.sync_parent,
  io.remove,
]

claim before io.remove(path, _) {
  any file_changes.create_temp(folder) returned created { path == path_in(folder, created.0) }
}

// Only the claim calls this, so that a slip in the code's own path can't change both.
fn path_in(folder: Path, name: Str) -> Path { "{folder}/{name}" }

// Opens the propagation of each mount in your editor ($VISUAL or $EDITOR), and then prints the
// shortest list of share, slave and private steps that gets there. It runs none of them.
data Options {
  // a file with a line for each mount: MOUNT shared GROUP, MOUNT slave GROUP or MOUNT private
  snapshot: cli.File,
  to: cli.File?,  // take this file as the saved list, and open no editor
}

Options is cli.Cli { snapshot as "SNAPSHOT", to as "--to FILE" }

fn report(exit_code: u8, message: Str) -> u8 {
  io.report(exit_code, "propagation-planner: {system.unquoted_line(message)}")
}

fn main() -> u8 {
  options = cli.read<Options>("propagation-planner") catch e { return cli.report(e) }

  // A signal cancels the run, which then has a moment to give back the administrator's list.
  (exit_code, received) = sockets.until_signal([:int, :term, :hup, :quit], 5s, () => {
    if options.to is some(list) {
      run_prepared(options.snapshot.path(), list.path())
    } else {
      run(options.snapshot.path())
    }
  })

  if received is some(signal) { Signals.exit_with_signal(signal) }
  exit_code
}

// True if neither list has a mistake, and the printed lines are a shortest way from the snapshot's
// lines to the saved ones.
spec fn is_plan(snapshot: [u8], saved: [u8], printed: [u8]) -> Bool {
  any start: State, goal: State, steps: List<Step> {
    listing.is_good_list(snapshot, start, Ties.empty())
      and listing.is_good_edit(saved, Snapshot { state: start }, goal)
      and wording.spells(printed, steps)
      and model.leads_to(SpecMap.of(start), steps, SpecMap.of(goal), Ties.empty())
      and model.takes_at_least(start, goal, steps.size, Ties.empty())
      and model.spares_bystanders(start, goal, steps)
  }
}

fn run(path: Path) -> u8 {
  // All that's printed is a plan from the file's text to the last text that the editor saved.
  claim if result == 0 {
    last io.read_text(from, _) returned text
      and from == path
      and last user.any_editor returned :saved(saved)
      and io.printed() is some(printed)
      and is_plan(text, saved, printed)
  }

  // The file is read, and a good snapshot is opened in the editor.
  claim io.read_text(path, _) called
  claim every start: State {
    user.any_editor called
      or not (last io.read_text returned text and listing.is_good_list(text, start, Ties.empty()))
  }

  // The editor starts with what the file says.
  claim before user.any_editor(opened, _, _) {
    user.any_editor called
      or (last io.read_text returned text
        and wording.rows(wording.lines_of(opened)) == wording.rows(wording.lines_of(text)))
  }

  // A good edit of a good snapshot gets its plan, unless that can't be written.
  claim every start: State, goal: State {
    result == 0
      or io.write_stdout failed _
      or not (last io.read_text returned text and listing.is_good_list(text, start, Ties.empty()))
      or not (last user.any_editor returned :saved(saved)
        and listing.is_good_edit(saved, Snapshot { state: start }, goal))
  }

  // Lines that say what the snapshot's do get no steps.
  claim if last io.read_text returned text and last user.any_editor returned :saved(saved) {
    if wording.rows(wording.lines_of(saved)) == wording.rows(wording.lines_of(text)) {
      result == 0 and io.printed() == ""
    }
  }

  // Nor does a run that's refused.
  claim result == 0 or io.write_stdout failed _ or io.printed() == ""

  snapshot = snapshots.read(path) catch e { return report(2, e.message()) }
  editing.find_keyboard(path)
  (desired, draft) = editing.ask_for_desired(snapshot) catch e {
    if tasks.is_canceled() { return report(1, "interrupted, so there are no steps") }
    return report(1, e.message())
  }

  steps = planner.plan(snapshot.state, desired, snapshot.ties)
  if steps.is_empty() {
    draft.discard()
    return report(0, "nothing to change")
  }

  io.write_stdout(listing.format_steps(steps)) catch e {
    draft.hand_back()
    return report(3, "the steps are incomplete: {e.text()}")
  }

  draft.discard()
  0
}

fn run_prepared(path: Path, list: Path) -> u8 {
  // No editor opens, nothing is asked, and no file is written.
  claim never uses programs
  claim never uses Stdin
  claim never uses files except [files.read]

  snapshot = snapshots.read(path) catch e { return report(2, e.message()) }
  saved = io.read(list) catch e { return report(2, "{e}") }

  // The editor's list is decoded in the same way, so a list that was kept means what it did then.
  desired = listing.parse_desired(saved.utf8_lossy(), snapshot) catch e {
    return report(1, "the prepared list: {e.message()}")
  }

  steps = planner.plan(snapshot.state, desired, snapshot.ties)
  if steps.is_empty() { return report(0, "nothing to change") }
  io.write_stdout(listing.format_steps(steps)) catch e {
    return report(3, "the steps are incomplete: {e.text()}")
  }

  0
}

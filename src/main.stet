// propagation-planner SNAPSHOT [--to FILE]
// propagation-planner --mountinfo FILE... [--to FILE] [--by-table]
//
// Only the steps go to standard output, so that they can be saved or piped.
import cli
import exec { Exec }
import file_changes
import io
import sockets
import system
import tasks
import terminal
import unix { ProcessControl }
import user
import ./editing
import ./listing
import ./model { Snapshot, State, Step }
import ./planner
import ./snapshots { Source }
import ./wording

// It runs nothing but the editor. The signals are for hanging that up.
claim never uses programs except [
  user.any_editor,
  terminal.take_over_input,
  ProcessControl.signal_exact,
]

claim never uses Exec.spawn except [user.any_editor]
claim never uses Exec.replace

// It writes no file but the editor's and new temporary ones, and removes only those. So the
// snapshot, the tables and a prepared list are left alone even in /tmp, where the limits in
// package.stet would allow a write.
claim never uses files except [
  files.read,
  user.any_editor,
  file_changes.create_temp,
  io.File.add,
  io.File.sync,
  io.sync,
  io.sync_parent,
  io.remove,
]

claim before io.remove(path, _) {
  any file_changes.create_temp(folder) returned created { path == path_in(folder, created.0) }
}

// Only the claim calls this, so that a slip in the code's own path can't change both.
fn path_in(folder: Path, name: Str) -> Path { "{folder}/{name}" }

// Opens the propagation of each mount in your editor ($VISUAL or $EDITOR), and then prints the
// shortest list of share, slave and private steps that gets there. It runs none of them.
data Options {
  // a file with a line for each mount: MOUNT shared GROUP, MOUNT slave GROUP or MOUNT private
  snapshot: cli.File,
  more: List<cli.File>,  // with --mountinfo, any further tables
  mountinfo: Bool,       // take the snapshot from tables in the format of /proc/PID/mountinfo
  to: cli.File?,         // take this file as the saved list, and open no editor
  by_table: Bool,        // with --mountinfo, gather each table's steps under a heading, where legal
}
  where mountinfo or not by_table, "--by-table needs --mountinfo",
    mountinfo or more.is_empty(), "too many arguments for SNAPSHOT: expected 1"

Options is cli.Cli { snapshot as "SNAPSHOT", more as "TABLE", to as "--to FILE" }

fn Options.source(self) -> Source {
  if @mountinfo { :mountinfo([@snapshot] + @more) } else { :own_format(@snapshot.path()) }
}

fn report(exit_code: u8, message: Str) -> u8 {
  claim result == exit_code

  io.report(exit_code, "propagation-planner: {system.unquoted_line(message)}")
}

fn main() -> u8 {
  options = cli.read<Options>("propagation-planner") catch e { return cli.report(e) }

  // A signal cancels the run, which then has a moment to give back the administrator's list.
  (exit_code, received) = sockets.until_signal([:int, :term, :hup, :quit], 5s, () => {
    if options.to is some(list) {
      run_prepared(options.source(), list.path(), options.by_table)
    } else {
      run(options.source(), options.by_table)
    }
  })

  if received is some(signal) { Signals.exit_with_signal(signal) }
  exit_code
}

// True if the saved list has no mistake, and the printed lines are a shortest way to it from the
// snapshot. snapshots.stet says what the snapshot has to do with the files.
spec fn is_plan(snapshot: Snapshot, saved: [u8], printed: [u8], by_table: Bool) -> Bool {
  any goal: State, steps: List<Step> {
    listing.is_good_edit(saved, snapshot, goal)
      and is_printout(printed, steps, by_table)
      and model.is_best_way(snapshot, steps, goal)
  }
}

spec fn is_printout(printed: [u8], steps: [Step], by_table: Bool) -> Bool {
  wording.spells(printed, steps) and (not by_table or printed == wording.headed(steps))
}

fn run(source: Source, by_table: Bool) -> u8 {
  // All that's printed is a plan from the snapshot to the last text that the editor saved.
  claim if result == 0 {
    last snapshots.read returned snapshot
      and last user.any_editor returned :saved(saved)
      and io.printed() is some(printed)
      and is_plan(snapshot, saved, printed, by_table)
  }

  // The source is read, and a good snapshot is opened in the editor.
  claim snapshots.read called
  claim before snapshots.read(from) { identical(from, source) }
  claim user.any_editor called or snapshots.read failed _

  // The editor starts with what the snapshot says.
  claim before user.any_editor(opened, _, _) {
    user.any_editor called
      or (last snapshots.read returned snapshot and wording.lists(opened, snapshot.state))
  }

  // A good edit of a good snapshot gets its plan, unless that can't be written.
  claim every goal: State {
    result == 0
      or io.write_stdout failed _
      or not (last snapshots.read returned snapshot
        and last user.any_editor returned :saved(saved)
        and listing.is_good_edit(saved, snapshot, goal))
  }

  // Lines that say what the snapshot does get no steps.
  claim if last snapshots.read returned snapshot and last user.any_editor returned :saved(saved) {
    if wording.lists(saved, snapshot.state) { result == 0 and io.printed() == "" }
  }

  // Nor does a run that's refused.
  claim result == 0 or io.write_stdout failed _ or io.printed() == ""

  snapshot = snapshots.read(source) catch e { return report(2, e.message()) }
  proof listing.is_good_unedited(snapshot)
  editing.find_keyboard(source.paths())
  (desired, draft) = editing.ask_for_desired(snapshot) catch e {
    if tasks.is_canceled() { return report(1, "interrupted, so there are no steps") }
    return report(1, e.message())
  }

  prove if last user.any_editor returned :saved(saved) and wording.lists(saved, snapshot.state) {
    listing.is_good_edit(saved, snapshot, snapshot.state) and desired == snapshot.state
  }

  outcome = print_plan(snapshot, desired, by_table)
  prove if desired == snapshot.state { outcome is :nothing_to_change and io.printed() == "" }
  if outcome is :incomplete(_) { draft.hand_back() } else { draft.discard() }
  outcome.report()
}

fn run_prepared(source: Source, list: Path, by_table: Bool) -> u8 {
  // All that's printed is a plan from the snapshot to what the list's file holds.
  claim if result == 0 {
    last snapshots.read returned snapshot
      and last io.read(from, _) returned saved
      and from == list
      and io.printed() is some(printed)
      and is_plan(snapshot, saved.utf8_lossy(), printed, by_table)
  }

  claim snapshots.read called
  claim before snapshots.read(from) { identical(from, source) }

  // A good list gets its plan, unless a file is refused or the steps can't be written.
  claim every goal: State {
    result == 0
      or snapshots.read failed _
      or io.read failed _
      or io.write_stdout failed _
      or (last snapshots.read returned snapshot
        and last io.read returned saved
        and not listing.is_good_edit(saved.utf8_lossy(), snapshot, goal))
  }

  // A run that's refused prints no steps.
  claim result == 0 or io.write_stdout failed _ or io.printed() == ""

  // No editor opens, nothing is asked, and no file is written.
  claim never uses programs
  claim never uses Stdin
  claim never uses files except [files.read]

  snapshot = snapshots.read(source) catch e { return report(2, e.message()) }
  saved = io.read(list) catch e { return report(2, "{e}") }

  // The editor's list is decoded in the same way, so a list that was kept means what it did then.
  desired = listing.parse_desired(saved.utf8_lossy(), snapshot) catch e {
    return report(1, "the prepared list: {e.message()}")
  }

  print_plan(snapshot, desired, by_table).report()
}

type Outcome = printed | nothing_to_change | incomplete(io.Error)

// Says what there is to say, and returns the exit code.
fn Outcome.report(self) -> u8 {
  claim (result != 0) == (self is :incomplete(_))

  match self {
    :printed => 0
    :nothing_to_change => report(0, "nothing to change")
    :incomplete(e) => report(3, "the steps are incomplete: {e.text()}")
  }
}

fn print_plan(snapshot: Snapshot, goal: State, by_table: Bool) -> Outcome {
  proved require listing.is_good_snapshot(snapshot), wording.has_good_names(goal)
  proved require model.is_sound(SpecMap.of(goal), snapshot.ties)
  proved require model.have_same_mounts(snapshot.state, goal)
  proved require model.respects_feeds(snapshot.state, goal, snapshot.ties)

  // It prints the planner's steps as they are, unless the output fails.
  spec planned = planner.ordered_steps(snapshot, goal, by_table)
  claim if result is :incomplete(_) {
    io.write_stdout failed _
  } else {
    io.printed() is some(printed)
      and is_printout(printed, planned, by_table)
      and model.is_best_way(snapshot, planned, goal)
      and every saved: [u8] {
        if listing.is_good_edit(saved, snapshot, goal) {
          is_plan(snapshot, saved, printed, by_table)
        }
      }
  }

  claim if snapshot.state == goal { result is :nothing_to_change and io.printed() == "" }

  steps = planner.ordered_steps(snapshot, goal, by_table)
  if steps.is_empty() { return :nothing_to_change }
  io.write_stdout(format_plan(steps, by_table)) catch e { return :incomplete(e) }
  :printed
}

fn format_plan(steps: [Step], by_table: Bool) -> Text {
  proved require every step in steps { wording.is_good_step(step) }
  claim is_printout(result, steps, by_table)
  claim never panics

  if by_table { listing.format_steps_by_table(steps) } else { listing.format_steps(steps) }
}

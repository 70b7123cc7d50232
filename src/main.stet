// propagation-planner SNAPSHOT
//
// Only the steps go to standard output, so that they can be saved or piped.
import cli
import io
import system
import user
import ./editing
import ./listing
import ./planner

// It runs nothing but the editor.
claim never uses programs except [user.any_editor]

// Opens the propagation of each mount in your editor ($VISUAL or $EDITOR), and then prints the
// shortest list of share, slave and private steps that gets there. It runs none of them.
data Options {
  // a file with a line for each mount: MOUNT shared GROUP, MOUNT slave GROUP or MOUNT private
  snapshot: cli.File,
}

Options is cli.Cli { snapshot as "SNAPSHOT" }

fn report(exit_code: u8, message: Str) -> u8 {
  io.report(exit_code, "propagation-planner: {system.unquoted_line(message)}")
}

fn main() -> u8 {
  options = cli.read<Options>("propagation-planner") catch e { return cli.report(e) }
  text = io.read_text(options.snapshot.path()) catch e { return report(2, "{e}") }
  snapshot = listing.parse_snapshot(text) catch e {
    return report(2, "the snapshot: {e.message()}")
  }

  desired = editing.ask_for_desired(snapshot) catch e { return report(1, e.message()) }

  steps = planner.plan(snapshot, desired)
  if steps.is_empty() { return report(0, "nothing to change") }
  io.write_stdout(listing.format_steps(steps)) catch e {
    return report(3, "the steps are incomplete: {e.text()}")
  }

  0
}

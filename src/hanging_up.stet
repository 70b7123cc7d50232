// Hangs up an editor that a shell or a script started.
//
// When it's canceled, std/user hangs up only the process that it started, and looks at the file as
// soon as that has gone. The editor can't have a process group of its own to be signaled by, since
// it has to share the terminal's Ctrl-C and Ctrl-Z with this program. So it's looked for in /proc.
//
// Two guesses go into finding it, `Running.mentions` and `looks_like_shell`. README.md's limits say
// what they can miss, and what else they can catch.
import graph
import io
import tasks
import unix { Machine, Process, ProcessControl, SignalKind }

// As in std/user.
const time_to_rescue = 1s

// `start_time` tells a process from a later one with the same ID.
data Running { pid: Pid, start_time: Int, parent: Int, is_shell: Bool }
type Pid = Int where it > 1

// Runs an editor on a file whose name ends with `extension`. If this is canceled, `run` only hears
// of it once the processes below its own have been hung up.
pub fn on_cancel<R, E>(extension: Str, run: fn() -> R fails E) -> R fails E {
  // A shell may have left this program some children, as it does for `2> >(tee log)`.
  inherited = own_children(list_processes())
  if tasks.is_canceled() { return run() }

  // A cancel has to be held back from `run`, or std/user would end its child at once, and the
  // processes below it could no longer be traced to this program. So `run` is shielded, and a
  // second task waits beside it. If `run` ends first, it wakes that task, which has nothing to do.
  // If the cancel comes first, it cuts that task's wait short. The task then hangs up the editor,
  // and only afterward passes the cancel on to `run`.
  may_cancel_run = tasks.Notify.new()
  run_ended = tasks.Notify.new()
  (result, _) = tasks.all(
    () => {
      result = tasks.uncanceled(forever, () => tasks.cancel_on_wake(may_cancel_run, run))
      run_ended.wake_all()
      result
    },
    () => {
      if run_ended.wait() is :woke { return }
      as_cleanup(() => hang_up(inherited, extension))
      may_cancel_run.wake_all()
    },
  )

  result
}

// Hangs up what's below std/user's child. The child itself is left to std/user, so there's nothing
// to do if it's the editor.
fn hang_up(inherited: [Running], extension: Str) {
  processes = list_processes()
  for child in own_children(processes) {
    if inherited.any(each => each.pid == child.pid) { continue }
    family = with_descendants(child, processes)
    mentioning = family.filter(process => process.mentions(extension))
    below = find_editor(family, mentioning)
    if below.is_empty() { continue }

    // The child is stopped meanwhile, so that it neither ends nor goes on to its next command. It's
    // still stopped when this returns. std/user ends it once `run` is canceled: it sends SIGHUP and
    // SIGCONT, and kills the child if it's still there a second later.
    child.send(:stop)
    for process in below {
      process.send(:hup)
      process.send(:cont)  // One that Ctrl-Z has stopped couldn't act on the hang-up.
    }

    wait_for_all(below)
    stubborn = mentioning.filter(process => process != child)
    for process in stubborn { process.send(:kill) }
    wait_for_all(stubborn)
  }
}

// Returns the processes on the way down from the family's first to those that mention the
// extension, parents first. That leaves out whatever else an editor or a script has started on the
// side. But if the way ends at a shell, the editor is among its children, so they're all included.
fn find_editor(family: [Running], mentioning: [Running]) -> List<Running> {
  var above_mention = Set<Int>()
  for process in reverse family {
    if mentioning.has(process) or above_mention.has(process.pid) {
      above_mention.add(process.parent)
    }
  }

  var found = copy family.first_items(1)
  for process in family {
    parent = found.first_where(each => each.pid == process.parent) else continue
    is_on_the_way = mentioning.has(process) or above_mention.has(process.pid)
    if is_on_the_way or (parent.is_shell and not above_mention.has(parent.pid)) {
      found.push(process)
    }
  }

  found.filter(process => process != family[0])
}

// Parents come first.
fn with_descendants(top: Running, processes: [Running]) -> List<Running> {
  graph.reachable([top], parent => processes.filter(each => each.parent == parent.pid)).keys()
}

fn own_children(processes: [Running]) -> List<Running> {
  processes.filter(process => process.parent == Process.pid())
}

// Leaves out those that end meanwhile or are hidden, and finds none on a system with no /proc.
fn list_processes() -> List<Running> {
  names = io.list_names("/proc") catch _ { return [] }
  names.filter_map(name => {
    pid = try Pid.of(try name.to_int())
    :ok(info) = Machine.process(pid) else return none
    is_shell = looks_like_shell(info.name)
    Running { pid, start_time: try info.start_time, parent: info.parent, is_shell }
  })
}

// Nothing in /proc marks a shell, but sh, dash, bash, ksh, zsh and fish all end in the same way. So
// does ssh, which is taken for one too. That only matters if the way to the editor ends there, and
// then its children are hung up with it.
fn looks_like_shell(name: Str) -> Bool { name.ends_with("sh") }

// True if the extension is anywhere on the command line. std/user picks the file's name and doesn't
// tell it while the editor runs, so this stands in for "was given the list's file". It's also true
// of a process that has another such file, like `tail -f host.mounts`.
fn Running.mentions(self, extension: Str) -> Bool {
  command_line = io.read("/proc/{@pid}/cmdline") catch _ { return false }
  command_line.contains(extension)
}

// Nothing can be done about a process that has gone, or belongs to another user.
fn Running.send(self, signal: SignalKind) {
  _ = ProcessControl.signal_exact(@pid, @start_time, signal)
}

fn wait_for_all(processes: [Running]) {
  tasks.limit_waits(time_to_rescue, () => {
    for process in processes {
      _ = ProcessControl.wait_for_exit(process.pid, process.start_time)
    }
  })
}

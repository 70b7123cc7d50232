// These tests run the real main on a simulated machine. Other modules' tests do too, with the
// helpers that come first here.
import io
import tasks
import server/scenarios { CommandResult, main_host, read_file, run_command, write_file }
import ./model { Propagation, State }
import ./plain

const snapshot = "/a shared g\n/b slave g\n/c private\n"

pub const shown = listing.format_editable(Snapshot {
  state: listing.parse_snapshot(snapshot) catch _ { panic("invalid") },
})

pub const mistaken = "/a private\n/b slave g\n/c private\n"
pub const corrected = "/a private\n/b slave g\n/c shared g\n"

pub const host_srv = "31 22 8:2 / /srv rw shared:5 - ext4 /dev/sda2 rw\n"
pub const svc_srv = "211 200 8:2 / /srv rw shared:6 master:5 - ext4 /dev/sda2 rw\n"

// Stands in for the editor. The file `edits` has what it saves each time that it's opened, with a
// line of dashes after each but the last. It exits with 1 if it has none left, or has saved
// "abort".
fn fake_editor(_program: Str) -> u8 {
  edit_once() catch _ { 1 }
}

fn edit_once() -> u8 {
  file = Env.get("APP_FILE") else panic("std/user passes the file to the shell in APP_FILE")
  io.append_lines("opened", io.read("{file}"))
  edits = io.read_text("edits")
  (edited, rest) = edits.cut_text("---\n")
  if rest is some(later) { io.save("edits", later) } else { io.remove("edits") }
  io.save("{file}", edited, durable: false)  // Many editors don't sync.
  _ = tasks.sleep(2s)                        // A test can harm the disk in this time.
  if edited == "abort" { 1 } else { 0 }
}

pub fn with_tool(scene: fn()) {
  scenarios.run(
    main,
    autostart: false,
    settings: ["EDITOR=fake", "TMPDIR=drafts"],
    files: [("snapshot", snapshot), ("drafts/other", "")],
    other_programs: fake_editor,
    scene,
  )
}

pub fn run_with_edits(edits: [Str], input: Str = "") -> CommandResult {
  write_file("edits", edits.join("---\n"))
  run_command("snapshot", input: input)
}

pub fn run_with_list(list: [u8]) -> CommandResult {
  write_file("want.txt", list)
  run_command("snapshot --to want.txt", input: "y\n")
}

// Plans from tables, each a path and its contents, and checks that the files are only read.
pub fn run_on_tables(files: [(Str, Str)], list: Str, options: Str = "") -> CommandResult {
  for (path, contents) in files { write_file(path, contents) }
  write_file("want.txt", list)
  paths = files.map(file => file.0).join(" ")
  outcome = run_command("--mountinfo {paths} --to want.txt {options}")
  expect files.all(((path, contents)) => read_file(path) == contents)
  expect read_file("want.txt") == list and draft_names().is_empty()
  outcome
}

// Returns what a run would print, with no machine to run it on.
pub fn printout_for(start: Snapshot, goal: State, by_table: Bool) -> Text {
  format_plan(planner.ordered_steps(start, goal, by_table), by_table)
}

pub fn draft_names() -> List<Text> {
  var names = List<Text>()
  main_host().edit_disk(disk => { names = disk.files.keys() })
  names.filter(name => name.contains("drafts/") and not name.ends_with("/other"))
}

// Returns the contents of the file that the last message about the list's whereabouts names.
pub fn draft_of(outcome: CommandResult) -> Text? {
  line = try outcome.stderr.lines().last_where(each => each.contains("Your list is in "))
  read_file(try line.words().last())
}

// A run with the editor.

test "the list is printed and opened, and the edit becomes steps" with scenarios {
  with_tool(() => {
    expect run_with_edits(["/a slave g\n/b slave g\n/c shared g\n"])
      == CommandResult { stdout: "share /c g\nslave /a\n", stderr: shown }
    expect read_file("opened") == shown
    expect read_file("snapshot") == snapshot
    expect draft_names().is_empty()
  })
}

test "an unchanged list prints no steps" with scenarios {
  with_tool(() => {
    expect run_with_edits([shown])
      == CommandResult { stderr: "{shown}propagation-planner: nothing to change\n" }
    expect draft_names().is_empty()
  })
}

// The names look like keywords, like comments and like one another.
const mount_names: List<Text> = ["private", "/a", "/a/", `/my\040café#1`]
const group_names: List<Text> = ["slave", "/a"]

type Layout = bare | indented | commented | windows

fn line_for(mount: Str, propagation: Propagation, layout: Layout) -> Text {
  setting = match propagation {
    :shared(group) => "shared {group}"
    :slave(group) => "slave {group}"
    :private => "private"
  }

  match layout {
    :bare => "{mount} {setting}\n"
    :indented => "\n \t{mount}\t {setting} \n"
    :commented => "# {mount} private\n{mount} {setting} #shared slave\n"
    :windows => "{mount} {setting}\r\n"
  }
}

// Writes the state as a person might, in the order of `ranks`.
fn typed(state: State, ranks: [u8], layouts: [Layout]) -> Text {
  order = List.filled_by(state.size, at => at).sorted_by(at => ranks[at])
  order.map(at => line_for(state.key_at(at), state.value_at(at), layouts[at])).join("")
}

test "the printed lines lead from the snapshot to what was saved, by the shortest way" (
  picks: (u16, u16),
  ranks: [u8; 8],
  layouts: [Layout; 8],
) with scenarios {
  states = plain.every_state(mount_names, group_names)
  (from, to) = (Int(picks.0) % states.size, Int(picks.1) % states.size)
  neighbors = plain.neighbors(states, plain.every_step(mount_names, group_names))
  with_tool(() => {
    write_file("snapshot", typed(states[from], ranks[..4], layouts[..4]))
    outcome = run_with_edits([typed(states[to], ranks[4..], layouts[4..])])
    expect outcome.exit_code == 0
    steps = plain.steps_of(outcome.stdout) else panic("a line isn't a step: {outcome.stdout}")
    expect plain.after_all(states[from], steps) == states[to]
    expect steps.size == plain.distances(neighbors, from)[to]
  })
}

// A run with a prepared list.

test "a prepared list is planned with no editor, and is only read" with scenarios {
  with_tool(() => {
    expect run_with_list(corrected) == CommandResult { stdout: "share /c g\nprivate /a\n" }
    expect read_file("opened") is none and draft_names().is_empty()
    expect read_file("snapshot") == snapshot and read_file("want.txt") == corrected
    expect run_with_list(shown)
      == CommandResult { stderr: "propagation-planner: nothing to change\n" }
  })
}

test "README.md's first snapshot can be planned from a prepared list" with scenarios {
  with_tool(() => {
    write_file("snapshot", "host:/srv shared data\nbox1:/srv slave data\nbox2:/srv private\n")
    expect run_with_list("host:/srv slave data\nbox1:/srv slave data\nbox2:/srv shared data\n")
      == CommandResult { stdout: "share box2:/srv data\nslave host:/srv\n" }
  })
}

test "a mistake in a prepared list gives no steps, no question and no draft" with scenarios {
  with_tool(() => {
    expect run_with_list(mistaken) == CommandResult {
      exit_code: 1,
      stderr: "propagation-planner: the prepared list: "
        + "line 2: /b is a slave of a group that has no shared mount\n",
    }

    expect read_file("opened") is none and draft_names().is_empty()
  })
}

test "a prepared list that leaves out a mount is a mistake that names it" with scenarios {
  with_tool(() => {
    write_file("snapshot", "/srv shared data\n/vault private\n")
    expect run_with_list("/srv private\n") == CommandResult {
      exit_code: 1,
      stderr: "propagation-planner: the prepared list: /vault is in the snapshot, but has no line\n",
    }
  })
}

test "a list that cuts a feed is a mistake that names both groups" with scenarios {
  host = "31 22 8:2 / /srv rw shared:517 - ext4 /dev/sda2 rw\n"
  svc = "211 200 8:2 / /srv rw shared:640 master:517 - ext4 /dev/sda2 rw\n"
  with_tool(() => {
    expect run_on_tables([("host", host), ("svc", svc)], "host:/srv private\nsvc:/srv shared 640\n")
      == CommandResult {
        exit_code: 1,
        stderr: "propagation-planner: the prepared list: line 2: group 640 is still in the list "
          + "and 517 feeds it, so each has to keep one of its shared mounts unedited\n",
      }
  })
}

test "in a prepared list, bytes that aren't UTF-8 are a mistake only in a name" with scenarios {
  with_tool(() => {
    latin1: List<u8> = ['c', 'a', 'f', 0xe9]
    expect run_with_list(concat([corrected, "# ", latin1])).stdout == "share /c g\nprivate /a\n"
    expect run_with_list(concat(["/a shared ", latin1])) == CommandResult {
      exit_code: 1,
      stderr: "propagation-planner: the prepared list: line 1: a name isn't valid UTF-8\n",
    }
  })
}

test "a prepared list that can't be read gives no steps" with scenarios {
  with_tool(() => {
    expect run_command("snapshot --to x") == CommandResult {
      exit_code: 2,
      stderr: "propagation-planner: \"x\": no such file or folder\n",
    }
  })
}

// The command line.

test "several files, or a kernel's table, need --mountinfo" with scenarios {
  with_tool(() => {
    expect run_command("snapshot snapshot") == CommandResult {
      exit_code: 2,
      stderr: "propagation-planner: too many arguments for SNAPSHOT: expected 1 (see --help)\n",
    }

    write_file("host", host_srv)
    expect run_command("host").exit_code == 2
    expect run_command("--mountinfo").exit_code == 2
  })
}

test "--by-table needs --mountinfo" with scenarios {
  with_tool(() => {
    write_file("mounts.txt", "host:/srv shared data\n")
    write_file("want.txt", "host:/srv private\n")
    expect run_command("mounts.txt --by-table {each("--to want.txt", "", "snapshot")}")
      == CommandResult {
        exit_code: 2,
        stderr: "propagation-planner: --by-table needs --mountinfo (see --help)\n",
      }

    expect read_file("opened") is none
  })
}

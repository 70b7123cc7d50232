// A list that gets no plan is given back, however the run ends. These tests run the real main, with
// the helpers in main.tests.
import system { FakeDisk }
import tasks
import unix
import server/scenarios {
  CommandResult, becomes_true, main_host, power_loss, read_file, run_command, start_command,
  write_file,
}
import ./main { corrected, draft_names, draft_of, mistaken, run_with_edits, shown, with_tool }

test "what a failed editor saved is kept, but not planned" with scenarios {
  with_tool(() => {
    outcome = run_with_edits(["abort"])
    expect outcome.exit_code == 1 and outcome.stdout == ""
    expect draft_of(outcome) == "abort"
  })
}

test "what a failed editor saved is kept through a power cut" with scenarios {
  with_tool(() => {
    outcome = run_with_edits(["abort"])
    power_loss()
    expect draft_of(outcome) == "abort"
  })
}

test "the rejected list is kept if the editor then fails" with scenarios {
  with_tool(() => {
    outcome = run_with_edits([mistaken], input: "y\n")
    expect outcome.exit_code == 1 and outcome.stdout == ""
    expect draft_of(outcome) == mistaken
  })
}

test "the rejected list is kept after Ctrl-C at the question" with scenarios {
  with_tool(() => {
    write_file("edits", mistaken)
    process = start_command("snapshot", has_terminal: true)
    expect becomes_true(1m, () => process.terminal_output().contains("[Y/n]"))
    process.signal(:int)
    expect process.wait_for_exit(1m) == 130
    expect draft_names().map(name => read_file(name)) == [some(mistaken)]
  })
}

test "the rejected list is kept through a power cut" with scenarios {
  with_tool(() => {
    outcome = run_with_edits([mistaken])
    power_loss()
    expect draft_of(outcome) == mistaken
  })
}

test "a good list is kept if its steps can't be written" with scenarios {
  with_tool(() => {
    write_file("edits", corrected)
    process = start_command("snapshot")
    process.close_output()
    expect process.wait_for_exit(1m) == 3
    expect draft_of(CommandResult { stderr: process.stderr() }) == corrected
  })
}

test "a list that was kept can be resumed, and stays where it is" with scenarios {
  with_tool(() => {
    write_file("edits", corrected)
    process = start_command("snapshot")
    process.close_output()
    expect process.wait_for_exit(1m) == 3

    kept = draft_names()[0]
    expect run_command("snapshot --to {kept}")
      == CommandResult { stdout: "share /c g\nprivate /a\n" }
    expect read_file(kept) == corrected
  })
}

// Harms the disk just before the editor exits for the first time, or with `is_retry` the second.
fn run_on_bad_disk(
  edits: [Str],
  input: Str,
  harm: nonblocking fn(edit FakeDisk),
  is_retry: Bool = false,
  is_output_closed: Bool = false,
) -> CommandResult {
  write_file("edits", edits.join("---\n"))
  process = start_command("snapshot")
  if is_output_closed { process.close_output() }
  process.type_text(input)
  process.close_input()
  _ = tasks.sleep(if is_retry { 3s } else { 1s })
  main_host().edit_disk(harm)
  exit_code = process.wait_for_exit(1m) else panic("the tool didn't end")
  CommandResult { exit_code, stdout: process.stdout(), stderr: process.stderr() }
}

test "a list that there's no room for is printed, and no part of it is left" with scenarios {
  with_tool(() => {
    outcome = run_on_bad_disk([mistaken], "", disk => { disk.max_file_size = 5 })
    expect outcome.exit_code == 1 and outcome.stdout == ""
    expect outcome.stderr.contains("so here it is:\n{mistaken}\nMistake: line 2: ")
    expect not outcome.stderr.contains("Your list is in")
    expect draft_names().is_empty()
  })
}

test "a draft that can't be synced isn't passed off as saved" with scenarios {
  with_tool(() => {
    outcome = run_on_bad_disk([mistaken], "", disk => { disk.failing_syncs = 1 })
    expect outcome.stderr.contains("so here it is:\n{mistaken}")
    expect draft_names().is_empty()
  })
}

test "a list that couldn't be saved can still be edited again" with scenarios {
  with_tool(() => {
    outcome = run_on_bad_disk([mistaken, corrected], "y\n", disk => { disk.failing_syncs = 1 })
    expect outcome.stderr.contains("so here it is:")
    expect outcome.exit_code == 0 and outcome.stdout == "share /c g\nprivate /a\n"
    expect read_file("opened") == "{shown}{mistaken}"
  })
}

test "a good list that couldn't be saved still gets its plan" with scenarios {
  with_tool(() => {
    expect run_on_bad_disk([corrected], "", disk => { disk.failing_syncs = 1 })
      == CommandResult { stdout: "share /c g\nprivate /a\n", stderr: shown }
    expect draft_names().is_empty()
  })
}

// The ways for a run to end without a plan, once the editor has saved a list.
type Ending = given_up | editor_fails | editor_fails_next | output_closed

fn Ending.list(self) -> Str {
  match self {
    :given_up | :editor_fails_next => mistaken
    :editor_fails => "abort"
    :output_closed => corrected
  }
}

// Harms the disk just after the last list is saved. With `is_retry`, another was rejected first.
fn run_to(ending: Ending, is_retry: Bool, harm: nonblocking fn(edit FakeDisk)) -> CommandResult {
  edits: List<Str> = if is_retry { ["oops\n", ending.list()] } else { [ending.list()] }
  answers = "y\n".repeat(Int(is_retry) + Int(ending is :editor_fails_next))
  run_on_bad_disk(edits, answers, harm, is_retry, is_output_closed: ending is :output_closed)
}

// True if the messages have the list, or name a file that has it.
fn can_get_back(list: Str, stderr: Str) -> Bool {
  stderr.contains(list)
    or draft_names().any(name => stderr.contains(name) and read_file(name) == list)
}

const most_disk_calls = 80

test "a run that ends without a plan gives back the last list, whichever disk call fails"
    with scenarios {
  set_time_limit(120s)
  with_tool(() => {
    ending = each(Ending.all)
    good_calls = each(0..=most_disk_calls)
    outcome = run_to(ending, each(false, true), disk => { disk.failing_calls = [good_calls] })

    // The last run has no call left to fail, which shows that the others covered them all.
    unused = main_host().edit_disk(disk => replace(edit disk.failing_calls, []))
    expect good_calls < most_disk_calls or not unused.is_empty()

    was_planned = ending is :output_closed and not outcome.stderr.contains("couldn't be edited")
    expect outcome.exit_code == (if was_planned { 3 } else { 1 }) and outcome.stdout == ""
    expect can_get_back(ending.list(), outcome.stderr)
  })
}

test "a list that was given back outlasts a power cut, even if a sync failed" with scenarios {
  with_tool(() => {
    ending = each(Ending.all)
    good_syncs: Int? = each(none, 0, 1)
    outcome = run_to(ending, each(false, true), disk => { disk.syncs_before_failure = good_syncs })
    power_loss()
    expect can_get_back(ending.list(), outcome.stderr)
  })
}

type Stage = in_editor | reading_it_back | at_question

test "a signal ends the run and gives back the last list, whenever it comes" with scenarios {
  with_tool(() => {
    stage = each(Stage.all)
    signal: unix.SignalKind = each(:int, :term, :hup, :quit)
    is_retry = each(false, true)
    write_file("edits", if is_retry { "oops\n---\n{mistaken}" } else { mistaken })
    process = start_command("snapshot")
    if is_retry { process.type_text("y\n") }
    _ = tasks.sleep(if is_retry { 3s } else { 1s })
    if stage is :reading_it_back { expect main_host().edit_disk(disk => disk.stall("drafts")) }
    if stage is not :in_editor { _ = tasks.sleep(2s) }

    process.signal(signal)
    _ = tasks.sleep(100ms)
    _ = main_host().edit_disk(disk => disk.stall(none))
    _ = tasks.sleep(2s)
    process.close_input()

    // While the editor is open, Ctrl-C and Ctrl-\ are for it alone.
    is_for_editor = signal is :int | :quit and stage is :in_editor
    expect process.wait_for_exit(1m) == if is_for_editor { 1 } else { Int(signal.exit_code()) }
    expect process.stdout() == "" and can_get_back(mistaken, process.stderr())
    expect is_for_editor or process.stderr().ends_with(": interrupted, so there are no steps\n")
  })
}

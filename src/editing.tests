// These tests run the real main, with the helpers in main.tests.
import server/scenarios { CommandResult, read_file, run_command, write_file }
import ./main {
  corrected, draft_names, draft_of, host_srv, mistaken, run_with_edits, shown, svc_srv, with_tool,
}

test "an editor that's missing or fails gives no steps" with scenarios {
  with_tool(() => {
    expect run_command("EDITOR= snapshot") == CommandResult {
      exit_code: 1,
      stderr: "{shown}propagation-planner: set VISUAL or EDITOR to your editor\n",
    }

    expect run_command("snapshot") == CommandResult {
      exit_code: 1,
      stderr: "{shown}propagation-planner: the editor failed, so there are no steps\n",
    }
  })
}

test "a mistake in the list gives no steps, and the list is kept" with scenarios {
  with_tool(() => {
    outcome = run_with_edits([mistaken, corrected], input: each("", "n\n", " No \n"))
    expect outcome == CommandResult {
      exit_code: 1,
      stderr: "{shown}Mistake: line 2: /b is a slave of a group that has no shared mount\n"
        + "Your list is in {draft_names()[0]}\nEdit it again? [Y/n]\n"
        + "propagation-planner: the list has a mistake, so there are no steps\n",
    }

    expect draft_of(outcome) == mistaken
  })
}

test "another try starts from the rejected list, and leaves no draft" with scenarios {
  with_tool(() => {
    outcome = run_with_edits([mistaken, "oops\n", corrected], input: "\nwhat?\nY\n")
    expect outcome.exit_code == 0 and outcome.stdout == "share /c g\nprivate /a\n"
    expect read_file("opened") == "{shown}{mistaken}oops\n"
    expect draft_names().is_empty()
  })
}

test "tables are opened in the editor with comments, and a cut feed can be mended" with scenarios {
  with_tool(() => {
    write_file("host", host_srv + "32 22 8:3 / /vault rw unbindable - ext4 /dev/sda3 rw\n")
    write_file("svc", svc_srv)
    cut = "host:/srv private\nhost:/vault private\nsvc:/srv shared 6\n"
    write_file("edits", "{cut}---\n{cut.replace("shared 6", "private")}")

    outcome = run_command("--mountinfo host svc", input: "y\n")
    expect outcome.exit_code == 0 and outcome.stdout == "private svc:/srv\nprivate host:/srv\n"
    expect outcome.stderr.contains("Mistake: line 3: group 6 is still in the list and 5 feeds it")
    opened = read_file("opened") else panic("the editor wasn't opened")
    expect opened.ends_with("""
      host:/srv    shared 5  # 5 feeds 6
      host:/vault  private  # unbindable
      svc:/srv     shared 6  # 6 is fed by 5
      {cut}
      """)
  })
}

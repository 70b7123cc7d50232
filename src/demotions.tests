import server/scenarios { CommandResult, write_file }
import ./gathering
import ./main { host_srv, printout_for, run_on_tables, run_with_list, with_tool }
import ./model { Snapshot }
import ./plain
import ./shortest

test "a mount that's only to receive is demoted as soon as it has joined" with scenarios {
  files: List<(Str, Str)> = [
    ("host", host_srv),
    ("box1", "27 1 8:2 / /srv rw - ext4 /dev/sda2 rw\n"),
    ("box2", "28 1 8:2 / /srv rw - ext4 /dev/sda2 rw\n"),
  ]
  with_tool(() => {
    expect run_on_tables(files, "host:/srv shared 5\nbox1:/srv slave 5\nbox2:/srv slave 5\n")
      == CommandResult {
        stdout: "share box1:/srv 5\nslave box1:/srv\nshare box2:/srv 5\nslave box2:/srv\n",
      }
  })
}

test "its demotion waits if the group has no peer yet that stays" with scenarios {
  with_tool(() => {
    write_file("snapshot", "a shared old\nb slave old\n")
    expect run_with_list("a shared new\nb slave new\n")
      == CommandResult { stdout: "share b new\nshare a new\nslave b\n" }
  })
}

test "in a new group, only a slave that joins after the peer is demoted at once" with scenarios {
  with_tool(() => {
    write_file("snapshot", "a private\nb private\nc private\nd private\n")
    expect run_with_list("a slave g\nb shared g\nc slave g\nd shared h\n")
      == CommandResult { stdout: "share a g\nshare b g\nshare c g\nslave c\nshare d h\nslave a\n" }
  })
}

test "in every plan, just the demotions that needn't wait come straight after their joins" {
  set_time_limit(120s)
  (text, tied) = each(
    ("A:a=g A:b B:c B:d=h C:e<g", ""),
    ("A:a=g A:b<g B:c=h B:d<h C:e", ""),
    ("A:a A:b=g B:c<h B:d=g C:e", "h"),
  )
  (start, ties, by_table) = (plain.state_of(text), plain.ties_of(tied), each(false, true))
  for goal in plain.every_state(start.keys(), ["g", "h", "i"], ties) {
    plan = shortest.plan(start, goal, ties)
    printout = printout_for(Snapshot { state: start, ties }, goal, by_table)
    lines = printout.lines().filter(line => not line.starts_with("#"))
    printed = plain.steps_of(lines.join("\n")) else panic("a line isn't a step: {printout}")
    expect plain.after_all(start, printed, ties) == goal
    expect plain.keeps_groups(start, printed, goal, ties)

    prompt = plain.demotable_at_once(start, printed, goal, ties)
      .map(mount => Step { mount, action: :slave })
    for demotion in prompt {
      expect printed.find(demotion) is some(at) and printed[at - 1].mount == demotion.mount
    }

    order = if by_table { gathering.gather(start, plan, goal, ties) } else { copy plan.steps }
    expect printed.filter(step => not prompt.has(step))
      == order.filter(step => not prompt.has(step))
  }
}

// The order of the printed steps, after all the stages. These tests run the real main, with the
// helpers in main.tests.
import server/scenarios { CommandResult, write_file }
import ./main { host_srv, run_on_tables, run_with_list, svc_srv, with_tool }

test "a chain of feeds is taken apart from its far end" with scenarios {
  box = "411 400 8:2 / /srv rw master:6 - ext4 /dev/sda2 rw\n"
  list = "host:/srv private\nsvc:/srv private\nbox:/srv private\n"
  with_tool(() => {
    expect run_on_tables([("host", host_srv), ("svc", svc_srv), ("box", box)], list)
      == CommandResult { stdout: "private box:/srv\nprivate svc:/srv\nprivate host:/srv\n" }
  })
}

test "a fed group's peer can be demoted while another stays" with scenarios {
  svc = svc_srv + "212 200 8:2 / /export rw shared:6 master:5 - ext4 /dev/sda2 rw\n"
  list = "host:/srv shared 5\nsvc:/srv slave 6\nsvc:/export shared 6\n"
  with_tool(() => {
    expect run_on_tables([("host", host_srv), ("svc", svc)], list)
      == CommandResult { stdout: "slave svc:/srv\n" }
  })
}

test "a group's last peer waits for its new one, even if the group has no slave" with scenarios {
  host = """
    21 1 8:2 / /a rw shared:5 - ext4 /dev/sda2 rw
    22 1 8:2 / /b rw shared:6 - ext4 /dev/sda2 rw
    """
  with_tool(() => {
    expect run_on_tables([("host", host)], "host:/a private\nhost:/b shared 5\n")
      == CommandResult { stdout: "share host:/b 5\nprivate host:/a\n" }

    write_file("snapshot", "a shared g\nb shared h\nc shared k\n")
    expect run_with_list("a private\nb shared g\nc shared h\n")
      == CommandResult { stdout: "share c h\nshare b g\nprivate a\n" }
  })
}

test "two groups with no slaves swap their only peers with no extra step" with scenarios {
  with_tool(() => {
    write_file("snapshot", "a shared g\nb shared h\n")
    expect run_with_list("a shared h\nb shared g\n")
      == CommandResult { stdout: "share a h\nshare b g\n" }
  })
}

test "in a ring with one slave, the group that has none is the one to be emptied" with scenarios {
  with_tool(() => {
    write_file("snapshot", "a shared g\ns slave g\nb shared h\n")
    expect run_with_list("a shared h\ns slave g\nb shared g\n")
      == CommandResult { stdout: "share b g\nshare a h\n" }
  })
}

test "a mount that moves anyway stands in for a ring whose groups all keep a slave" with scenarios {
  with_tool(() => {
    write_file("snapshot", "a shared g\ns slave g\nb shared h\nt slave h\nx private\n")
    expect run_with_list("a shared h\ns slave g\nb shared g\nt slave h\nx shared k\n")
      == CommandResult { stdout: "share x g\nshare a h\nshare b g\nshare x k\n" }
  })
}

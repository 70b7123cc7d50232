// These tests run the real main, with the helpers in main.tests.
import server/scenarios { CommandResult, read_file, run_command, write_file }
import ./main { host_srv, run_on_tables, run_with_list, with_tool }

test "a bad snapshot is refused before the editor opens" with scenarios {
  with_tool(() => {
    write_file("bad", "/a shared\n")
    expect run_command("bad") == CommandResult {
      exit_code: 2,
      stderr: "propagation-planner: the snapshot: line 1: "
        + "expected MOUNT shared GROUP, MOUNT slave GROUP or MOUNT private\n",
    }

    expect run_command("x") == CommandResult {
      exit_code: 2,
      stderr: "propagation-planner: \"x\": no such file or folder\n",
    }

    expect read_file("opened") is none
  })
}

test "a snapshot in the program's own format may have no mounts" with scenarios {
  with_tool(() => {
    write_file("snapshot", "")
    expect run_with_list("") == CommandResult { stderr: "propagation-planner: nothing to change\n" }
  })
}

test "the files may come from another system, with comments and blank lines" with scenarios {
  with_tool(() => {
    write_file(
      "snapshot",
      "\u{feff}# saved on another system\r\n\r\n"
        + "/srv\tshared data # the host\r\n/mnt#1  shared data\r\n",
    )
    expect run_with_list("/mnt#1 slave data #only receives\n\n  /srv shared data")
      == CommandResult { stdout: "slave /mnt#1\n" }
  })
}

test "a container's mount becomes a slave of the host's" with scenarios {
  host = """
    22 1 8:1 / / rw,relatime shared:1 - ext4 /dev/sda1 rw
    31 22 8:2 / /srv rw,relatime shared:5 - ext4 /dev/sda2 rw
    32 22 8:3 / /vault rw unbindable - ext4 /dev/sda3 rw
    """
  box = """
    410 400 0:52 / / rw,relatime - tmpfs shared:7 rw
    411 410 8:2 / /data rw,relatime - ext4 /dev/sda2 rw
    412 410 8:1 /var/log /log ro future:9 master:1 - ext4 /dev/sda1 rw
    """
  list = "host:/ shared 1\nhost:/srv shared 5\nhost:/vault private\n"
    + "4312:/ private\n4312:/data slave 5\n4312:/log slave 1\n"
  with_tool(() => {
    expect run_on_tables([("host", host), ("proc/4312/mountinfo", box)], list)
      == CommandResult { stdout: "share 4312:/data 5\nslave 4312:/data\n" }
  })
}

test "a container's table can be planned without the host's" with scenarios {
  box = """
    410 400 0:52 / / rw - overlay overlay rw
    411 410 8:2 / /data rw shared:200 master:5 - ext4 /dev/sda2 rw
    412 410 8:1 /var/log /log ro master:1 - ext4 /dev/sda1 rw
    """
  with_tool(() => {
    expect run_on_tables([("box", box)], "box:/ private\nbox:/data slave 5\nbox:/log slave 1\n")
      == CommandResult { stdout: "share box:/data 5\nslave box:/data\n" }
  })
}

test "stacked mounts and odd points can be named in the list" with scenarios {
  host = """
    22 1 8:1 / / rw shared:1 - ext4 /dev/sda1 rw
    40 22 0:40 / /mnt/my\\040disk rw shared:8 - autofs systemd-1 rw
    57 40 8:17 / /mnt/my\\040disk rw shared:9 - ext4 /dev/sdb1 rw

    58 22 0:41 / /mnt/a\u{1b}#b rw - tmpfs # rw
    """
  list = """
    host:/ shared 1
    host:40:/mnt/my\\040disk shared 8
    host:57:/mnt/my\\040disk private
    host:/mnt/a\\033#b private
    """
  with_tool(() => {
    expect run_on_tables([("host", host)], list)
      == CommandResult { stdout: "private host:57:/mnt/my\\040disk\n" }
  })
}

test "a table that can't be read is refused before the editor opens" with scenarios {
  with_tool(() => {
    write_file("host", host_srv)
    expect run_command("--mountinfo host x") == CommandResult {
      exit_code: 2,
      stderr: "propagation-planner: \"x\": no such file or folder\n",
    }

    expect read_file("opened") is none
  })
}

test "a table with no mounts is refused before the editor opens" with scenarios {
  with_tool(() => {
    write_file("host", host_srv)
    write_file("box", "")
    write_file("want.txt", "host:/srv private\n")
    write_file("edits", "host:/srv private\n")
    expect run_command("--mountinfo host box {each("--to want.txt", "")}") == CommandResult {
      exit_code: 2,
      stderr: "propagation-planner: box: the table has no mounts\n",
    }

    expect read_file("opened") is none
  })
}

test "two processes of one namespace are refused" with scenarios {
  root = "410 400 0:52 / / rw - overlay overlay rw\n"
  files = [("proc/4312/mountinfo", root), ("proc/4377/mountinfo", root)]
  with_tool(() => {
    expect run_on_tables(files, "4312:/ private\n4377:/ private\n") == CommandResult {
      exit_code: 2,
      stderr: "propagation-planner: proc/4377/mountinfo: line 1: the mount's ID was already seen "
        + "(proc/4312/mountinfo: line 1), so one namespace may have been given twice\n",
    }
  })
}

test "tables whose feeds form a circle are refused" with scenarios {
  host = "31 1 8:2 / /a rw shared:5 master:6 - ext4 /dev/sda2 rw\n"
  box = "41 1 8:2 / /a rw shared:6 master:5 - ext4 /dev/sda2 rw\n"
  with_tool(() => {
    expect run_on_tables([("host", host), ("box", box)], "host:/a private\nbox:/a private\n")
      == CommandResult {
        exit_code: 2,
        stderr: "propagation-planner: host: line 1: the feeds of group 5 form a circle\n",
      }
  })
}

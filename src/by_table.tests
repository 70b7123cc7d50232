// What --by-table prints. These tests run the real main, with the helpers in main.tests, and
// gathering.tests tries the gathering by itself.
import server/scenarios { CommandResult, run_command, write_file }
import ./main { host_srv, run_on_tables, svc_srv, with_tool }

const host_root = "22 1 8:2 / / rw shared:1 - ext4 /dev/sda2 rw\n"

test "--by-table gathers steps that would otherwise hop between the tables" with scenarios {
  box0 = """
    110 1 8:2 / / rw shared:1 - ext4 /dev/sda2 rw
    111 1 8:2 / /srv rw shared:5 - ext4 /dev/sda2 rw
    """
  box1 = """
    210 1 8:2 / / rw shared:1 - ext4 /dev/sda2 rw
    211 1 8:2 / /srv rw shared:5 - ext4 /dev/sda2 rw
    """
  host = host_root + host_srv
  files: List<(Str, Str)> = [("host", host), ("box0", box0), ("box1", box1)]
  list = "host:/ shared 1\nhost:/srv shared 5\n"
    + "box0:/ slave 1\nbox0:/srv private\nbox1:/ slave 1\nbox1:/srv private\n"
  with_tool(() => {
    expect run_on_tables(files, list) == CommandResult {
      stdout: "private box0:/srv\nprivate box1:/srv\nslave box0:/\nslave box1:/\n",
    }

    expect run_on_tables(files, list, "--by-table") == CommandResult {
      stdout: "# box0\nprivate box0:/srv\nslave box0:/\n# box1\nprivate box1:/srv\nslave box1:/\n",
    }
  })
}

test "the tables come as on the command line, not by name or as in the list" with scenarios {
  with_tool(() => {
    write_file("web2", "110 1 8:2 / /data rw - ext4 /dev/sda2 rw\n")
    write_file(
      "proc/4312/mountinfo",
      """
        410 1 8:2 / /data rw - ext4 /dev/sda2 rw
        411 1 8:2 / /cache rw master:9 - ext4 /dev/sda2 rw
        """,
    )
    write_file("web", "210 1 8:2 / /data rw master:5 - ext4 /dev/sda2 rw\n")
    list = "web:/data private\n4312:/cache private\n4312:/data slave 5\nweb2:/data slave 9\n"
    write_file("want.txt", list)
    write_file("edits", list)

    source = each("--to want.txt", "")
    outcome = run_command("--by-table --mountinfo web2 proc/4312/mountinfo web {source}")
    expect outcome.exit_code == 0 and outcome.stdout == """
      # web2
      share web2:/data 9
      slave web2:/data
      # 4312
      share 4312:/data 5
      slave 4312:/data
      private 4312:/cache
      # web
      private web:/data

      """
  })
}

test "neither an ID nor a colon in a point is taken for a label" with scenarios {
  host = host_root + """
    40 1 8:2 / /mnt/a:b rw shared:8 - ext4 /dev/sda2 rw
    57 1 8:2 / /mnt/a:b rw shared:8 - ext4 /dev/sda2 rw
    """
  box = "310 1 8:2 / /log rw master:1 - ext4 /dev/sda2 rw\n"
  list = "host:/ shared 1\nhost:40:/mnt/a:b shared 8\nhost:57:/mnt/a:b slave 8\n57:/log private\n"
  with_tool(() => {
    expect run_on_tables([("host", host), ("57", box)], list, "--by-table")
      == CommandResult { stdout: "# host\nslave host:57:/mnt/a:b\n# 57\nprivate 57:/log\n" }
  })
}

test "a lone table gets a heading, but an empty plan or a mistake gets none" with scenarios {
  host = host_root + host_srv
  files: List<(Str, Str)> = [("host", host)]
  with_tool(() => {
    expect run_on_tables(files, "host:/ shared 1\nhost:/srv private\n", "--by-table")
      == CommandResult { stdout: "# host\nprivate host:/srv\n" }
    expect run_on_tables(files, "host:/ shared 1\nhost:/srv shared 5\n", "--by-table")
      == CommandResult { stderr: "propagation-planner: nothing to change\n" }
    expect run_on_tables(files, "host:/ private\nhost:/srv slave 77\n", "--by-table")
      == CommandResult {
        exit_code: 1,
        stderr: "propagation-planner: the prepared list: "
          + "line 2: host:/srv is a slave of a group that has no shared mount\n",
      }
  })
}

test "the order of the tables gives way to a slave or a fed group" with scenarios {
  box = each("211 200 8:2 / /srv rw master:5 - ext4 /dev/sda2 rw\n", svc_srv)
  list = "host:/srv private\nbox:/srv private\n"
  with_tool(() => {
    expect run_on_tables([("host", host_srv), ("box", box)], list, "--by-table")
      == CommandResult { stdout: "# box\nprivate box:/srv\n# host\nprivate host:/srv\n" }
  })
}

test "the order of the tables gives way to a group that's to last" with scenarios {
  box = "24 1 8:2 / /srv rw - ext4 /dev/sda2 rw\n"
  list = "host:/srv private\nbox:/srv shared 5\n"
  with_tool(() => {
    expect run_on_tables([("host", host_srv), ("box", box)], list, "--by-table")
      == CommandResult { stdout: "# box\nshare box:/srv 5\n# host\nprivate host:/srv\n" }
  })
}

test "a table comes later if that spares another a second visit" with scenarios {
  boxes = List.filled_by(12, at => "box{at + 1}")
  tags: List<(Text, List<Text>)> = [
    ("host", ["shared:1", "shared:2"]),
    ("web", ["shared:1", "master:2"]),
    ("db", ["master:1", "shared:2"]),
  ] + boxes.map(box => (box, ["master:1"]))
  with_tool(() => {
    var list = "", id = 28
    for (label, own) in tags {
      var table = ""
      for at, tag in own {
        point = if at == 0 { "/a" } else { "/b" }
        id += 1
        table.add("{id} 1 8:2 / {point} rw {tag} - ext4 /dev/sda2 rw\n")
        list.add("{label}:{point} private\n")
      }

      write_file(label, table)
    }

    write_file("want.txt", list)
    expect run_command("--mountinfo host web db {boxes.join(" ")} --to want.txt --by-table")
      == CommandResult {
        stdout: "# web\nprivate web:/b\nprivate web:/a\n# db\nprivate db:/a\nprivate db:/b\n"
          + boxes.map(box => "# {box}\nprivate {box}:/a\n").join("")
          + "# host\nprivate host:/a\nprivate host:/b\n",
      }
  })
}

test "of two tables that receive from each other, the first gets a second heading" with scenarios {
  host = """
    31 1 8:2 / /a rw shared:5 - ext4 /dev/sda2 rw
    32 1 8:2 / /b rw master:6 - ext4 /dev/sda2 rw
    """
  box = """
    41 1 8:2 / /a rw shared:6 - ext4 /dev/sda2 rw
    42 1 8:2 / /b rw master:5 - ext4 /dev/sda2 rw
    """
  list = "host:/a private\nhost:/b private\nbox:/a private\nbox:/b private\n"
  with_tool(() => {
    expect run_on_tables([("host", host), ("box", box)], list, "--by-table") == CommandResult {
      stdout: "# host\nprivate host:/b\n# box\nprivate box:/b\nprivate box:/a\n"
        + "# host\nprivate host:/a\n",
    }
  })
}

test "a stand-in's table gets a second heading, for its way back" with scenarios {
  host = """
    31 1 8:2 / /a rw shared:5 - ext4 /dev/sda2 rw
    32 1 8:2 / /s rw master:5 - ext4 /dev/sda2 rw
    """
  box = """
    41 1 8:2 / /a rw shared:6 - ext4 /dev/sda2 rw
    42 1 8:2 / /s rw master:6 - ext4 /dev/sda2 rw
    """
  list = "host:/a shared 6\nhost:/s slave 5\nbox:/a shared 5\nbox:/s slave 6\n"
  with_tool(() => {
    expect run_on_tables([("host", host), ("box", box)], list, "--by-table") == CommandResult {
      stdout: "# host\nshare host:/s 5\nshare host:/a 6\n# box\nshare box:/a 5\n"
        + "# host\nslave host:/s\n",
    }
  })
}

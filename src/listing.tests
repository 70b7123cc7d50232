import ./plain { state_of, ties_of }

test "a snapshot may have comments, blank lines, tabs, CR LF and a byte-order mark" {
  text = "\u{feff}# host\r\n\r\n  a\tshared g # root\r\nb#1 slave g\nc private"
  expect parse_snapshot(text) == state_of("a=g b#1<g c")
  expect parse_snapshot("").is_empty()
}

test "a malformed line is refused" {
  line = each("a", "a shared", "a slave", "a private g", "a shared g h", "a Shared g", "a slave #g")
  expect parse_snapshot("z shared g\n{line}\n") fails Problem.malformed(2)
}

test "a snapshot can't repeat a mount, orphan a slave or hide a control character" {
  expect parse_snapshot("a private\n\na private") fails Problem.repeated(3, "a")
  expect parse_snapshot("a shared g\nb slave h") fails Problem.orphan(2, "b")
  expect parse_snapshot("a shared g\u{1b}[2J") fails Problem.unprintable(1)
}

test "a name that wasn't UTF-8 is refused, but a comment may be anything" {
  expect parse_desired("a shared caf\u{fffd}", Snapshot {
    state: state_of("a"),
  }) fails Problem.garbled(1)

  expect parse_desired("a shared café # caf\u{fffd}", Snapshot { state: state_of("a") })
    == state_of("a=café")
}

test "an edited list has the snapshot's mounts, in any order" {
  snapshot = Snapshot { state: state_of("a=g b<g") }
  expect parse_desired("b shared h\na private", snapshot) == state_of("a b=h")
  expect parse_desired("a shared g", snapshot) fails Problem.missing("b")
  expect parse_desired("", snapshot) fails Problem.missing("a")
  expect parse_desired("a shared g\nB private", snapshot) fails Problem.unknown(2, "B")
  expect parse_desired("a private\nb slave g", snapshot) fails Problem.orphan(2, "b")
}

test "a slave of an outside group needs no shared mount" {
  snapshot = Snapshot { state: state_of("a<g b"), ties: ties_of("g") }
  expect parse_desired("a private\nb slave g", snapshot) == state_of("a b<g")
  expect parse_desired("a slave g\nb slave h", snapshot) fails Problem.orphan(2, "b")
}

fn parse_edit(start: Str, goal: Str, ties: Str) -> State {
  snapshot = Snapshot { state: state_of(start), ties: ties_of(ties) }
  parse_desired(
    state_of(goal).map((mount, each) => format_mount(mount, each, 0)).join("\n"),
    snapshot,
  )
}

test "a fed group that stays keeps a peer unedited, and so does its feeder" {
  expect parse_edit("a=g b=f c=f", "a=g b<f c=f", "f<g") == state_of("a=g b<f c=f")
  expect parse_edit(
    "a=g b=f c",
    each("a b=f c", "a b=f c=g", "a=g b<f c=f"),
    "f<g",
  ) fails Problem.cut_off(2, "f", "g")
}

test "a fed group that goes asks nothing of its feeder, and an outside feeder always has a peer" {
  expect parse_edit("a=g b=f", "a b=g", "f<g") == state_of("a b=g")
  expect parse_edit("a=f b<o", "a=f b", "o f<o") == state_of("a=f b")
}

test "a broken feed is reported ahead of the orphans that it leaves" {
  expect parse_edit("a=g b=f c<f", "a=g b c<f", "f<g") fails Problem.cut_off(3, "f", "g")
  expect parse_edit("a=g b<g c=f", "a b<g c=f", "f<g") fails Problem.cut_off(3, "f", "g")
}

test "an edit is accepted just if the plain model says that it respects the feeds" {
  snapshot = Snapshot { state: state_of("a=g b=f c=f d=e"), ties: ties_of("o g<o f<g e<f") }
  for goal in plain.every_state(["a", "b", "c", "d"], ["o", "g", "f", "e"], snapshot.ties) {
    parsed: State? = parse_desired(
      format_editable(Snapshot { ..snapshot, state: goal }),
      snapshot,
    ) catch _ {
      none
    }

    expect (parsed == goal) == plain.respects_feeds(snapshot.state, goal, snapshot.ties)
  }
}

test "the editable list lines up all but very long names" {
  long = "/x".repeat(30)
  expect format_editable(Snapshot { state: state_of("/=g /café<g {long}") })
    == "{instructions}\n/      shared g\n/café  slave g\n{long}  private\n"
}

test "comments point out feeds, outside groups and unbindable mounts" {
  snapshot = Snapshot {
    state: state_of("a=1 b=2 c=3 d=4 e<4 f<9 g h"),
    ties: ties_of("8 9 1<8 2<1 3<1 4<3"),
    unbindable: Set.of(["g"]),
  }

  expect format_editable(snapshot) == """
    {instructions}
    {instructions_for_ties}
    a  shared 1  # 1 is fed by outside group 8  # 1 feeds 2 and 1 more
    b  shared 2  # 2 is fed by 1
    c  shared 3  # 3 is fed by 1  # 3 feeds 4
    d  shared 4  # 4 is fed by 3
    e  slave 4
    f  slave 9  # 9 is an outside group
    g  private  # unbindable
    h  private

    """
  expect parse_desired(format_editable(snapshot), snapshot) == snapshot.state
}

test "the editable list reads back as it was, even if names look like keywords" {
  for state in plain.every_state(["private", `/my\040disk`, "é#"], ["shared", "slave"]) {
    expect parse_desired(format_editable(Snapshot { state }), Snapshot { state }) == state
  }
}

test "a damaged snapshot is refused, or else survives the editor" (position: u16, damage: Char?) {
  var chars = "# c\n/ shared g\n/a slave g # d\n/b private\n".char_list()
  index = Int(position) % chars.size
  if damage is some(c) { chars[index] = c } else { chars.truncate(index) }
  state = parse_snapshot(chars.map(c => "{c}").join("")) catch _ { return }
  expect parse_desired(format_editable(Snapshot { state }), Snapshot { state }) == state
}

test "each step is a line" {
  steps = [
    Step { mount: "/a", action: :share("g") },
    Step { mount: "/a", action: :slave },
    Step { mount: "/b", action: :private },
  ]
  expect format_steps(steps) == "share /a g\nslave /a\nprivate /b\n"
}

import ./shortest
import ./plain { state_of }

// Makes a table from lines such as "31 /srv shared:5", which have just an ID, a point and any tags.
fn file(path: Str, lines: [Str]) -> File {
  full = lines.map(line => {
    words = line.words().list()
    tags = words[2..].map(tag => "{tag} ").join("")
    "{words[0]} 1 8:1 / {words[1]} rw {tags}- ext4 /dev/sda1 rw\n"
  })

  File { path, contents: copy full.join("").bytes }
}

fn refusal(files: [File]) -> Text? {
  _ = combine(files) catch problem { return problem.message() }
  none
}

test "mounts are listed in the order read, and groups are common to all tables" {
  snapshot =
    combine([file("z", ["9 /b shared:5", "8 /a"]), file("a", ["1 /b master:5", "2 /c shared:5"])])

  expect snapshot.state.entry_list() == state_of("z:/b=5 z:/a a:/b<5 a:/c=5").entry_list()
}

test "a label is the base name, or the folder of a file called mountinfo" {
  expect label_of(each("host", "/tmp/host", "host/mountinfo", "/proc/host//mountinfo")) == "host"
  expect label_of(each("mountinfo", "/mountinfo", "mountinfo/mountinfo")) == "mountinfo"
  expect label_of("a/host.mountinfo") == "host.mountinfo"
  expect label_of("./mountinfo") == "."
}

test "each of the mounts that would share a name has its ID in it" {
  snapshot = combine([
    file("a", ["1 /m", "2 /n", "3 /m", "4 /m", `5 /\033`, "6 /\u{1b}"]),
    file("b", ["7 /m"]),
  ])

  expect snapshot.state.keys()
    == ["a:1:/m", "a:/n", "a:3:/m", "a:4:/m", `a:5:/\033`, `a:6:/\033`, "b:/m"]
}

test "a label that's odd or repeated is refused, even if its table is empty" {
  expect refusal([file("my tables/A-z_0.9", ["1 /"])]) is none
  label = each("a:b", "a b", "#a", "café")
  expect refusal([file("{label}/mountinfo", [])])
    == "{label}/mountinfo: its label, \"{label}\", may only have ASCII letters, digits, ., _ and -"
  expect refusal([file("x/a", []), file("b", []), file("a/mountinfo", [])])
    == "a/mountinfo: its label, a, is also that of x/a"
}

test "a table with no mounts is refused, even if it has empty lines" {
  contents = copy each("", "\n", "\r\n\n").bytes
  expect refusal([file("a", ["1 /"]), File { path: "x/b", contents }])
    == "x/b: the table has no mounts"
}

test "empty lines are skipped, but count toward a flawed line's number" {
  contents = concat(["\n1 0 0:1 / / rw -\r\n\r\n", each("#", " ")])
  expect refusal([file("a", ["2 /"]), File { path: "x/b", contents }])
    == "x/b: line 4: expected six fields, any tags, and then a lone -"
}

test "an ID that's seen twice is refused, in one table or in two" {
  advice = "so one namespace may have been given twice"
  expect refusal([file("a", ["1 /", "2 /b", "1 /c"])])
    == "a: line 3: the mount's ID was already seen (a: line 1), {advice}"
  expect refusal([file("a", ["1 /", "2 /b"]), file("b", ["2 /b"])])
    == "b: line 1: the mount's ID was already seen (a: line 2), {advice}"
}

test "a master is outside unless some table has a peer of it, and feeds any shared mount's group" {
  snapshot = combine([
    file("a", ["1 /a master:1", "2 /b master:2 propagate_from:9", "3 /c shared:3 master:4"]),
    file("b", ["4 /a shared:1 master:3", "5 /b shared:3 master:4", "6 /c shared:5"]),
  ])

  expect snapshot.state == state_of("a:/a<1 a:/b<2 a:/c=3 b:/a=1 b:/b=3 b:/c=5")
  expect snapshot.ties.outside == Set.of(["2", "4"])
  expect snapshot.ties.feeders == plain.ties_of("3<4 1<3").feeders
}

test "peers that disagree about their master are refused" {
  (first, second) = each(("master:1", "master:2"), ("master:1", ""), ("", "master:1"))
  expect refusal([
    file("a", ["1 /", "2 /b shared:6 {first}"]),
    file("b", ["3 / shared:6 {second}"]),
  ]) == "b: line 1: this peer of group 6 and an earlier one (a: line 2) disagree about their master"
}

test "feeds that form a circle are refused at a line that's in it" {
  expect refusal([file("a", ["1 / shared:1 master:1"])])
    == "a: line 1: the feeds of group 1 form a circle"
  expect refusal([
    file("a", ["1 / shared:1 master:2"]),
    file("b", ["2 / shared:2 master:3", "3 /c shared:3 master:2"]),
  ]) == "b: line 1: the feeds of group 2 form a circle"
}

type Number = Int where 1 <= it <= 4
data Drawn { is_in_b: Bool, point: Number, shared: Number?, master: Number? }
type Drawing = List<Drawn> where it.size <= 8

fn drawn_file(path: Str, mounts: [Drawn], first_id: Int) -> File {
  var lines = List<Text>()
  for index, mount in mounts {
    shared = if mount.shared is some(group) { "shared:{group}" } else { "" }
    master = if mount.master is some(group) { "master:{group}" } else { "" }
    lines.push("{first_id + index} /{mount.point} {shared} {master}")
  }

  file(path, lines.map(line => line[..]))
}

fn peers_disagree(mounts: [Drawn]) -> Bool {
  mounts.any(
    a => mounts.any(b => a.shared is not none and a.shared == b.shared and a.master != b.master)
  )
}

// Among four groups, a chain of five feeds has to go round a circle.
fn feeds_circle(mounts: [Drawn]) -> Bool {
  var fed = mounts.filter(mount => mount.shared is not none and mount.master is not none)
  for _ in 0..4 {
    fed = fed.filter(mount => fed.any(feeder => feeder.shared == mount.master))
  }

  not fed.is_empty()
}

test "tables are refused only for a reason, and otherwise can be listed and taken apart" (
  mounts: Drawing,
) {
  in_a = mounts.filter(mount => not mount.is_in_b)
  in_b = mounts.filter(mount => mount.is_in_b)
  both = [drawn_file("a", in_a, 0), drawn_file("b", in_b, in_a.size)]
  if in_a.is_empty() or in_b.is_empty() { expect refusal(both) is not none }

  files = both.filter(table => not table.contents.is_empty())
  expect (refusal(files) is not none) == (peers_disagree(mounts) or feeds_circle(mounts))

  snapshot = combine(files) catch _ { return }
  expect snapshot.state.size == mounts.size
  expect listing.parse_desired(listing.format_editable(snapshot), snapshot) == snapshot.state

  goal = state_of(snapshot.state.keys().join(" "))
  steps = shortest.plan(snapshot.state, goal, snapshot.ties).steps
  expect plain.after_all(snapshot.state, steps, snapshot.ties) == goal
}

// Makes one snapshot of several of the kernel's mount tables.
import ./model { Snapshot, State }
import ./mountinfo { Entry }
import ./ties { Ties }

pub data File { path: Text, contents: List<u8> }

pub data Place { path: Text, line: Int }

pub type Problem =
  | bad_label(path: Text)
  | repeated_label(path: Text, earlier: Text)
  | flawed(at: Place, flaw: mountinfo.Flaw)
  | repeated_id(at: Place, earlier: Place)
  | masters_differ(at: Place, earlier: Place, group: Text)
  | circle(at: Place, group: Text)

pub fn Problem.message(self) -> Text {
  match self {
    :bad_label(path) =>
      "{path}: its label, \"{label_of(path)}\", may only have ASCII letters, digits, ., _ and -"
    :repeated_label(path, earlier) =>
      "{path}: its label, {label_of(path)}, is also that of {earlier}"
    :flawed(at, flaw) => "{at.describe()}: {flaw.message}"
    :repeated_id(at, earlier) =>
      "{at.describe()}: the mount's ID was already seen ({earlier.describe()}), "
        + "so one namespace may have been given twice"
    :masters_differ(at, earlier, group) =>
      "{at.describe()}: this peer of group {group} and an earlier one ({earlier.describe()}) "
        + "disagree about their master"
    :circle(at, group) => "{at.describe()}: the feeds of group {group} form a circle"
  }
}

fn Place.describe(self) -> Text { "{@path}: line {@line}" }

type Mount { path: Str, line: Int, label: Str, entry: Entry }

fn Mount.place(self) -> Place { Place { path: @path, line: @line } }

pub fn combine(files: [File]) -> Snapshot {
  reject_bad_labels(files)
  mounts = files.flat_map(file => mounts_in(file))
  reject_repeated_ids(mounts)
  state = name_mounts(mounts)
  var unbindable = Set<Text>()
  for position, mount in mounts {
    if mount.entry.is_unbindable { unbindable.add(state.key_at(position)) }
  }

  Snapshot { state, ties: find_ties(mounts), unbindable }
}

fn label_of(path: Str) -> Str {
  (folders, name) = path.cut_last('/')
  base = name else return path
  if base != "mountinfo" { return base }
  folders.split('/').list().last_where(folder => not folder.is_empty()) else base
}

fn is_label(label: Str) -> Bool {
  not label.is_empty()
    and label.bytes.all(byte => byte.is_letter() or byte.is_digit() or byte is '.' | '_' | '-')
}

fn reject_bad_labels(files: [File]) {
  var paths = Map<Text, Text>()
  for file in files {
    label = label_of(file.path)
    if not is_label(label) { fail Problem.bad_label(file.path) }
    if paths.get(label) is some(earlier) { fail Problem.repeated_label(file.path, earlier) }
    paths[label] = file.path
  }
}

fn mounts_in(file: File) -> List<Mount> {
  label = label_of(file.path)
  var mounts = List<Mount>()
  for index, line in file.contents.lines() {
    if line.is_empty() { continue }
    entry = mountinfo.parse_line(line) catch flaw {
      fail Problem.flawed(Place { path: file.path, line: index + 1 }, flaw)
    }

    mounts.push(Mount { path: file.path, line: index + 1, label, entry })
  }

  mounts
}

fn reject_repeated_ids(mounts: [Mount]) {
  var positions = Map<Text, Int>()
  for position, mount in mounts {
    if positions.get(mount.entry.id) is some(earlier) {
      fail Problem.repeated_id(mount.place(), mounts[earlier].place())
    }

    positions[mount.entry.id] = position
  }
}

// No two names are the same, since a label has no colon, a point starts with a slash, and each
// mount has an ID of its own.
fn name_mounts(mounts: [Mount]) -> State {
  var counts = Map<Text, Int>()
  for mount in mounts { counts.increment(mount.short_name()) }

  var state = State()
  for mount in mounts {
    short = mount.short_name()
    name = if counts[short] == 1 { short } else { mount.long_name() }
    state[name] = mount.entry.propagation()
  }

  state
}

fn Mount.short_name(self) -> Text { "{@label}:{@entry.point}" }

fn Mount.long_name(self) -> Text { "{@label}:{@entry.id}:{@entry.point}" }

fn find_ties(mounts: [Mount]) -> Ties {
  first_peers = find_first_peers(mounts)
  var outside = Set<Text>(), feeders = Map<Text, Text>()
  for mount in mounts {
    master = mount.entry.master else continue
    if not first_peers.has(master) { outside.add(master) }
    if mount.entry.shared is some(group) { feeders[group] = master }
  }

  Ties.of(outside, feeders) catch circle {
    fail Problem.circle(mounts[first_peers[circle.group]].place(), circle.group)
  }
}

// Returns the position of each group's first peer, with which the others have to agree.
fn find_first_peers(mounts: [Mount]) -> Map<Text, Int> {
  var first_peers = Map<Text, Int>()
  for position, mount in mounts {
    group = mount.entry.shared else continue
    first = mounts[first_peers.get_or_insert(group, position)]
    if first.entry.master != mount.entry.master {
      fail Problem.masters_differ(mount.place(), first.place(), group)
    }
  }

  first_peers
}

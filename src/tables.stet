// Makes one snapshot of several of the kernel's mount tables.
import ./listing
import ./model { Propagation, Snapshot, State }
import ./mountinfo { Entry }
import ./ties { Ties }
import ./wording

pub data File { path: Text, contents: List<u8> }

pub data Place { path: Text, line: Int }

pub type Problem =
  | bad_label(path: Text)
  | repeated_label(path: Text, earlier: Text)
  | empty(path: Text)
  | flawed(at: Place, flaw: mountinfo.Flaw)
  | repeated_id(at: Place, earlier: Place)
  | masters_differ(at: Place, earlier: Place, group: Text)
  | circle(at: Place, group: Text)

pub fn Problem.message(self) -> Text {
  match self {
    :bad_label(path) =>
      "{path}: its label, \"{label_of(path)}\", may only have ASCII letters, digits, ., _ and -"
    :repeated_label(path, earlier) =>
      "{path}: its label, {label_of(path)}, is also that of {earlier}"
    :empty(path) => "{path}: the table has no mounts"
    :flawed(at, flaw) => "{at.describe()}: {flaw.message}"
    :repeated_id(at, earlier) =>
      "{at.describe()}: the mount's ID was already seen ({earlier.describe()}), "
        + "so one namespace may have been given twice"
    :masters_differ(at, earlier, group) =>
      "{at.describe()}: this peer of group {group} and an earlier one ({earlier.describe()}) "
        + "disagree about their master"
    :circle(at, group) => "{at.describe()}: the feeds of group {group} form a circle"
  }
}

fn Place.describe(self) -> Text { "{@path}: line {@line}" }

// `text` is the line that the entry came from. Only the claims look at it.
type Mount { path: Str, line: Int, text: [u8], label: Str, entry: Entry }
  claim mountinfo.says(@text, @entry), @entry.is_well_formed()
  claim @label == label_of(@path), is_label(@label)

fn Mount.place(self) -> Place { Place { path: @path, line: @line } }

// True if the snapshot has a mount for each line that isn't empty, in order, and is what they say.
// The claims on Mount tie each entry to its line.
pub spec fn is_snapshot_of(files: [File], snapshot: Snapshot) -> Bool {
  any mounts: List<Mount> {
    mounts.map(mount => mount.row()) == files.flat_map(file => rows_in(file))
      and are_listed(mounts, snapshot.state)
      and are_tied(mounts, snapshot.ties)
  }
}

spec data Row { path: [u8], text: [u8] }

spec fn Mount.row(self) -> Row { Row { path: @path, text: @text } }

spec fn rows_in(file: File) -> [Row] {
  file.contents.line_list().filter(text => text.size > 0).map(text => Row { path: file.path, text })
}

// A State has no name twice, so this gives each mount a name of its own.
spec fn are_listed(mounts: [Mount], state: State) -> Bool {
  state.size == mounts.size and every i in 0..mounts.size {
    state.key_at(i) == name_of(mounts, mounts[i]) and is_given(mounts[i].entry, state.value_at(i))
  }
}

spec fn name_of(mounts: [Mount], mount: Mount) -> [u8] {
  if mounts.count(other => short_form(other) == short_form(mount)) == 1 {
    short_form(mount)
  } else {
    long_form(mount)
  }
}

spec fn short_form(mount: Mount) -> [u8] { mount.label.bytes + ":" + mount.entry.point }

spec fn long_form(mount: Mount) -> [u8] {
  mount.label.bytes + ":" + mount.entry.id + ":" + mount.entry.point
}

spec fn is_given(entry: Entry, propagation: Propagation) -> Bool {
  match propagation {
    :shared(group) => entry.shared == group
    :slave(group) => entry.shared is none and entry.master == group
    :private => entry.shared is none and entry.master is none
  }
}

// True if the masters with no peer are the outside groups, and each peer's master is its feeder.
spec fn are_tied(mounts: [Mount], ties: Ties) -> Bool {
  (every mount in mounts {
    if mount.entry.shared is some(group) { ties.feeders.get(group) == mount.entry.master }
  })
    and every group: Text {
      ties.outside.has(group) == (is_master(mounts, group) and not has_peer(mounts, group))
        and (has_peer(mounts, group) or not ties.feeders.has(group))
    }
}

spec fn is_master(mounts: [Mount], group: Text) -> Bool {
  any mount in mounts { mount.entry.master == group }
}

spec fn has_peer(mounts: [Mount], group: Text) -> Bool {
  any mount in mounts { mount.entry.shared == group }
}

pub fn combine(files: [File]) -> Snapshot {
  claim if succeeds {
    is_snapshot_of(files, result) and listing.is_good_snapshot(result)
  }

  // Every namespace has a mount, so a table that shows none isn't the whole of one.
  claim if succeeds {
    every file in files { not rows_in(file).is_empty() }
  }

  claim never panics

  reject_bad_labels(files)
  var mounts = List<Mount>()
  for done, file in files {
    invariant mounts.map(mount => mount.row()) == files[..done].flat_map(each => rows_in(each))

    mounts.append(mounts_in(file))
  }

  reject_repeated_ids(mounts)
  state = name_mounts(mounts)
  var unbindable = Set<Text>()
  for position, mount in mounts {
    if mount.entry.is_unbindable { unbindable.add(state.key_at(position)) }
  }

  ties = find_ties(mounts)
  proof is_sound(mounts, state, ties)
  Snapshot { state, ties, unbindable }
}

fn label_of(path: Str) -> Str {
  (folders, name) = path.cut_last('/')
  base = name else return path
  if base != "mountinfo" { return base }
  folders.split('/').list().last_where(folder => not folder.is_empty()) else base
}

fn is_label(label: Str) -> Bool {
  not label.is_empty()
    and label.bytes.all(byte => byte.is_letter() or byte.is_digit() or byte is '.' | '_' | '-')
}

fn reject_bad_labels(files: [File]) {
  claim if succeeds {
    every file in files { is_label(label_of(file.path)) }
  }

  var paths = Map<Text, Text>()
  for file in files {
    label = label_of(file.path)
    if not is_label(label) { fail Problem.bad_label(file.path) }
    if paths.get(label) is some(earlier) { fail Problem.repeated_label(file.path, earlier) }
    paths[label] = file.path
  }
}

fn mounts_in(file: File) -> List<Mount> {
  proved require is_label(label_of(file.path))
  claim if succeeds {
    result.map(mount => mount.row()) == rows_in(file) and not result.is_empty()
  }

  label = label_of(file.path)
  var mounts = List<Mount>()
  for index, line in file.contents.lines() {
    if line.is_empty() { continue }
    entry = mountinfo.parse_line(line) catch flaw {
      fail Problem.flawed(Place { path: file.path, line: index + 1 }, flaw)
    }

    mounts.push(Mount { path: file.path, line: index + 1, text: line, label, entry })
  }

  if mounts.is_empty() { fail Problem.empty(file.path) }
  mounts
}

fn reject_repeated_ids(mounts: [Mount]) {
  claim if succeeds { have_own_ids(mounts) }

  var positions = Map<Text, Int>()
  for position, mount in mounts {
    invariant every _, earlier in positions { 0 <= earlier < position }

    if positions.get(mount.entry.id) is some(earlier) {
      fail Problem.repeated_id(mount.place(), mounts[earlier].place())
    }

    positions[mount.entry.id] = position
  }
}

// No two names are the same, since a label has no colon, a point starts with a slash, and each
// mount has an ID of its own.
fn name_mounts(mounts: [Mount]) -> State {
  proved require have_own_ids(mounts)
  claim are_listed(mounts, result), wording.has_good_names(result)

  var counts = Map<Text, Int>()
  for done, mount in mounts {
    invariant every name: Text {
      (counts.get(name) else 0) == mounts[..done].count(other => short_form(other) == name)
    }

    counts.increment(mount.short_name())
  }

  var state = State()
  for done, mount in mounts {
    invariant state.size == done, wording.has_good_names(state)
    invariant every i in 0..done {
      state.key_at(i) == name_of(mounts, mounts[i]) and is_given(mounts[i].entry, state.value_at(i))
    }

    short = mount.short_name()
    name = if counts[short] == 1 { short } else { mount.long_name() }
    prove name == name_of(mounts, mount)
    prove every i in 0..done { state.key_at(i) != name } by { names_differ(mounts, i, done) }
    proof is_good_entry(mount, name, mount.entry.propagation())
    state[name] = mount.entry.propagation()
  }

  state
}

fn Mount.short_name(self) -> Text { "{@label}:{@entry.point}" }

fn Mount.long_name(self) -> Text { "{@label}:{@entry.id}:{@entry.point}" }

fn find_ties(mounts: [Mount]) -> Ties {
  claim if succeeds { are_tied(mounts, result) }

  first_peers = find_first_peers(mounts)
  var outside = Set<Text>(), feeders = Map<Text, Text>()
  for done, mount in mounts {
    invariant every group: Text {
      outside.has(group) == (is_master(mounts[..done], group) and not first_peers.has(group))
    }

    invariant every group: Text {
      if feeders.get(group) is some(feeder) {
        first_peers.get(group) is some(first) and mounts[first].entry.master == feeder
      }
    }

    invariant every i in 0..done {
      if mounts[i].entry.shared is some(group) { feeders.get(group) == mounts[i].entry.master }
    }

    master = mount.entry.master else continue
    if not first_peers.has(master) { outside.add(master) }
    if mount.entry.shared is some(group) { feeders[group] = master }
  }

  Ties.of(outside, feeders) catch circle {
    fail Problem.circle(mounts[first_peers[circle.group]].place(), circle.group)
  }
}

// Returns the position of each group's first peer, with which the others have to agree.
fn find_first_peers(mounts: [Mount]) -> Map<Text, Int> {
  claim if succeeds { are_first_peers(mounts, result) }

  var first_peers = Map<Text, Int>()
  for position, mount in mounts {
    invariant are_first_peers(mounts[..position], first_peers)

    group = mount.entry.shared else continue
    first = mounts[first_peers.get_or_insert(group, position)]
    if first.entry.master != mount.entry.master {
      fail Problem.masters_differ(mount.place(), first.place(), group)
    }
  }

  first_peers
}

// The rest is the proof.

spec fn have_own_ids(mounts: [Mount]) -> Bool {
  every j in 0..mounts.size {
    every i in 0..j { mounts[i].entry.id != mounts[j].entry.id }
  }
}

spec fn are_first_peers(mounts: [Mount], first_peers: Map<Text, Int>) -> Bool {
  are_peers = every group: Text {
    if first_peers.get(group) is some(first) {
      0 <= first < mounts.size and mounts[first].entry.shared == group
    }
  }

  are_peers and every mount in mounts {
    if mount.entry.shared is some(group) {
      first_peers.get(group) is some(first)
        and mounts.get(first) is some(peer)
        and peer.entry.master == mount.entry.master
    }
  }
}

// The heading that --by-table takes from a mount's name is the label of the file that it came from.
pub proof fn names_show_their_tables(files: [File], snapshot: Snapshot) {
  require is_snapshot_of(files, snapshot)
  claim every i in 0..snapshot.state.size {
    files.flat_map(file => rows_in(file)).get(i) is some(row) and any file in files {
      file.path == row.path and wording.table_of(snapshot.state.key_at(i)) == label_of(file.path)
    }
  }
}

proof fn names_differ(mounts: [Mount], i: Int, j: Int) {
  require 0 <= i < j < mounts.size, mounts[i].entry.id != mounts[j].entry.id
  claim name_of(mounts, mounts[i]) != name_of(mounts, mounts[j])

  // Either of the two may be the one with the long name.
  forms_differ(mounts[i], mounts[j])
  forms_differ(mounts[j], mounts[i])
}

proof fn forms_differ(a: Mount, b: Mount) {
  require a.entry.id != b.entry.id
  claim long_form(a) != short_form(b), long_form(a) != long_form(b)
}

proof fn is_good_entry(mount: Mount, name: Text, propagation: Propagation) {
  require name == short_form(mount) or name == long_form(mount), is_given(mount.entry, propagation)
  claim wording.is_good_entry(name, propagation)

  // Only the point can have anything but plain ASCII.
  wording.ascii_fits(mount.label)
  wording.ascii_fits(mount.entry.id)
  if mount.entry.shared is some(group) { wording.ascii_fits(group) }
  if mount.entry.master is some(group) { wording.ascii_fits(group) }
}

proof fn is_sound(mounts: [Mount], state: State, ties: Ties) {
  require are_listed(mounts, state), are_tied(mounts, ties)
  claim model.is_sound(SpecMap.of(state), ties)
  claim wording.has_good_groups(ties)
}

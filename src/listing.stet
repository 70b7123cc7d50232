// The text formats: the list of mounts, which the snapshot and the editor share, and the steps.
import ./model { Propagation, Snapshot, State, Step }
import ./mounts
import ./ties { Ties }
import ./wording

pub type Problem =
  | malformed(line: Int)
  | unprintable(line: Int)
  | garbled(line: Int)
  | repeated(line: Int, mount: Text)
  | unknown(line: Int, mount: Text)
  | missing(mount: Text)
  | orphan(line: Int, mount: Text)
  | cut_off(line: Int, group: Text, feeder: Text)

pub fn Problem.message(self) -> Text {
  match self {
    :malformed(line) =>
      "line {line}: expected MOUNT shared GROUP, MOUNT slave GROUP or MOUNT private"
    :unprintable(line) => "line {line}: a name has a control character"
    :garbled(line) => "line {line}: a name isn't valid UTF-8"
    :repeated(line, mount) => "line {line}: {mount} is listed twice"
    :unknown(line, mount) => "line {line}: {mount} isn't in the snapshot"
    :missing(mount) => "{mount} is in the snapshot, but has no line"
    :orphan(line, mount) => "line {line}: {mount} is a slave of a group that has no shared mount"
    :cut_off(line, group, feeder) =>
      "line {line}: group {group} is still in the list and {feeder} feeds it, "
        + "so each has to keep one of its shared mounts unedited"
  }
}

// True if the text lists this state, which could be a real mount table.
pub spec fn is_good_list(text: [u8], state: State, ties: Ties) -> Bool {
  wording.lists(text, state)
    and wording.has_good_names(state)
    and model.is_sound(SpecMap.of(state), ties)
}

// True if the snapshot can be listed, and could be a real mount table.
pub spec fn is_good_snapshot(snapshot: Snapshot) -> Bool {
  wording.has_good_names(snapshot.state)
    and model.is_sound(SpecMap.of(snapshot.state), snapshot.ties)
    and wording.has_good_groups(snapshot.ties)
}

pub spec fn is_good_edit(text: [u8], snapshot: Snapshot, state: State) -> Bool {
  is_good_list(text, state, snapshot.ties)
    and model.have_same_mounts(snapshot.state, state)
    and model.respects_feeds(snapshot.state, state, snapshot.ties)
}

pub proof fn is_good_unedited(snapshot: Snapshot) {
  require is_good_snapshot(snapshot)
  claim model.respects_feeds(snapshot.state, snapshot.state, snapshot.ties)
}

// An edit that respects the feeds leaves each fed group's feeder with a peer.
proof fn keeps_feeders(snapshot: Snapshot, desired: State) {
  require model.respects_feeds(snapshot.state, desired, snapshot.ties)
  claim model.has_no_cut_feeds(SpecMap.of(desired), snapshot.ties)
}

pub fn parse_snapshot(text: Str) -> State {
  claim if succeeds { is_good_list(text, result, Ties.empty()) }
  claim every state: State {
    if is_good_list(text, state, Ties.empty()) { succeeds and result == state }
  }

  claim never panics

  listing = parse(text)
  listing.reject_orphans(Ties.empty())
  listing.state
}

// Reads the edited list, which has to have the snapshot's mounts and no others, in any order.
pub fn parse_desired(text: Str, snapshot: Snapshot) -> State {
  claim if succeeds { is_good_edit(text, snapshot, result) }
  claim every state: State {
    if is_good_edit(text, snapshot, state) { succeeds and result == state }
  }

  claim never panics

  listing = parse(text)
  prove every state: State {
    if is_good_edit(text, snapshot, state) { is_good_edit(text, snapshot, listing.state) }
  }

  for mount, _ in listing.state {
    if not snapshot.state.has(mount) { fail Problem.unknown(listing.lines[mount], mount) }
  }

  for mount, _ in snapshot.state {
    if not listing.state.has(mount) { fail Problem.missing(mount) }
  }

  // Feeds come first, since an orphan may be all that's left of a fed group or its feeder.
  listing.reject_cut_feeds(snapshot)
  listing.reject_orphans(snapshot.ties)
  prove model.have_same_mounts(snapshot.state, listing.state)
  proof keeps_feeders(snapshot, listing.state)
  listing.state
}

// `lines` has the line number of each mount in `state`.
type Listing { state: State = State(), lines: Map<Text, Int> = Map() }
  claim every mount: Text { @state.has(mount) == @lines.has(mount) }

fn Listing.reject_orphans(self, ties: Ties) {
  claim succeeds == model.has_no_orphans(SpecMap.of(@state), ties)

  if mounts.find_orphan(@state, ties) is some(mount) { fail Problem.orphan(@lines[mount], mount) }
}

fn Listing.reject_cut_feeds(self, snapshot: Snapshot) {
  claim succeeds == model.respects_feeds(snapshot.state, @state, snapshot.ties)

  if snapshot.ties.feeders.is_empty() { return }
  anchored = groups_with_unedited_peer(snapshot, @state)
  for mount, propagation in @state {
    group = propagation.group() else continue
    feeder = snapshot.ties.feeders.get(group) else continue
    if not anchored.has(group) or not anchored.has(feeder) {
      fail Problem.cut_off(@lines[mount], group, feeder)
    }
  }
}

fn groups_with_unedited_peer(snapshot: Snapshot, desired: State) -> Set<Text> {
  claim every group: Text {
    result.has(group) == model.has_unedited_peer(snapshot.state, desired, group, snapshot.ties)
  }

  var groups = copy snapshot.ties.outside
  for mount, current in snapshot.state {
    invariant every group: Text {
      if groups.has(group) {
        model.has_unedited_peer(snapshot.state, desired, group, snapshot.ties)
      }
    }

    invariant every group: Text { groups.has(group) or not snapshot.ties.outside.has(group) }
    invariant every done: Text {
      if not _rest.has(done) and snapshot.state.get(done) is some(:shared(group)) {
        groups.has(group) or desired.get(done) != :shared(group)
      }
    }

    if current is :shared(group) and desired.get(mount) == current { groups.add(group) }
  }

  groups
}

// The editor's text has this in place of any bytes that aren't UTF-8, so two names that have it may
// have been saved as different ones.
const replacement_char = '\u{fffd}'

fn parse(text: Str) -> Listing {
  claim if succeeds {
    wording.lists(text, result.state) and wording.has_good_names(result.state)
  }

  claim every state: State {
    if wording.lists(text, state) and wording.has_good_names(state) {
      succeeds and result.state == state
    }
  }

  var listing = Listing {}
  lines = text.lines()
  for index, line in lines {
    invariant wording.rows(lines[..index])
      == listing.state.entry_list().map(entry => wording.mount_row(entry.key, entry.value))

    invariant wording.has_good_names(listing.state)
    invariant every state: State {
      if wording.lists(text, state) { listing.state.entry_list().is_prefix_of(state.entry_list()) }
    }

    number = index + 1
    words = words_before_comment(line)
    mount = words.first() else continue
    proof wording.next_row(lines, index)
    propagation = parse_row(words, number)
    if listing.state.has(mount) { fail Problem.repeated(number, mount) }
    listing.state[mount] = propagation
    listing.lines[mount] = number
  }

  listing
}

fn parse_row(words: [Str], line: Int) -> Propagation {
  proved require every word in words { wording.is_word(word) }
  claim if succeeds {
    words.size > 0
      and words == wording.mount_row(words[0], result)
      and wording.is_good_entry(words[0], result)
  }

  claim every mount: Text, propagation: Propagation {
    if words == wording.mount_row(mount, propagation)
        and wording.is_good_entry(mount, propagation) {
      succeeds and result == propagation and words[0] == mount
    }
  }

  if words.any(word => word.chars.any(c => c.is_unsafe_to_print())) {
    fail Problem.unprintable(line)
  }

  if words.any(word => word.chars.any(c => c == replacement_char)) { fail Problem.garbled(line) }
  match words {
    [_, "shared", group] => :shared(group)
    [_, "slave", group] => :slave(group)
    [_, "private"] => :private
    else => fail Problem.malformed(line)
  }
}

fn words_before_comment(line: Str) -> List<Str> {
  claim result == wording.row(line)
  claim every word in result { wording.is_word(word) }

  var words = List<Str>()
  for word in line.words() {
    if word.starts_with("#") { break }
    words.push(word)
  }

  words
}

const instructions = """
  # Give each mount the propagation that you want, then save and quit.
  #   MOUNT shared GROUP   a peer in GROUP, which may be a new name
  #   MOUNT slave GROUP    receives from GROUP, which needs a shared mount
  #   MOUNT private
  # Keep a line for every mount. Nothing will be run.
  """

const instructions_for_ties = """
  # An outside group has a peer that's in none of the tables, so it needs no shared mount here.
  # While a fed group is in the list, it and its feeder each have to keep a shared mount unedited.
  """

// A longer name sticks out, so that one deep path doesn't push every line off the screen.
const widest_aligned_name = 40

pub fn format_editable(snapshot: Snapshot) -> Text {
  proved require is_good_snapshot(snapshot)
  claim wording.lists(result, snapshot.state)
  claim never panics

  state = snapshot.state
  widths = state.map((mount, _) => mount.char_count())
  width = widths.filter(each => each <= widest_aligned_name).max() else 0
  has_ties = not snapshot.ties.outside.is_empty() or not snapshot.ties.feeders.is_empty()
  var text = if has_ties { "{instructions}\n{instructions_for_ties}\n" } else { "{instructions}\n" }
  proof wording.only_comments(text)
  for done in 0..state.size {
    // The instructions add no rows, so the rows so far are those of the mounts that are done.
    invariant wording.rows(wording.lines_of(text))
      == state.entry_list()[..done].map(entry => wording.mount_row(entry.key, entry.value))

    (mount, propagation) = (state.key_at(done), state.value_at(done))
    line = format_mount(mount, propagation, width)
    comment = format_comment(snapshot, mount, propagation)
    proof wording.add_row(text, line, comment, wording.mount_row(mount, propagation))
    text.add("{line}{comment}\n")
  }

  text
}

// Points out what the mount's own words leave out, or returns "" if there's nothing.
fn format_comment(snapshot: Snapshot, mount: Text, propagation: Propagation) -> Text {
  proved require is_good_snapshot(snapshot), wording.is_good_entry(mount, propagation)
  claim wording.is_comment(result)

  ties = snapshot.ties
  binding = if snapshot.unbindable.has(mount) { "  # unbindable" } else { "" }
  match propagation {
    :shared(group) => binding + comment_on_feeder(ties, group) + comment_on_fed(ties, group)
    :slave(group) if ties.outside.has(group) => "{binding}  # {group} is an outside group"
    else => binding
  }
}

fn comment_on_feeder(ties: Ties, group: Text) -> Text {
  proved require wording.has_good_groups(ties)
  claim wording.is_comment(result)

  feeder = ties.feeders.get(group) else return ""
  kind = if ties.outside.has(feeder) { "outside group " } else { "" }
  "  # {group} is fed by {kind}{feeder}"
}

// A group may feed thousands, so this names one. Each of them has a comment of its own.
fn comment_on_fed(ties: Ties, group: Text) -> Text {
  proved require wording.has_good_groups(ties)
  claim wording.is_comment(result)

  fed = ties.fed.get(group) else return ""
  first = fed.first() else return ""
  prove ties.feeders.get(first) == group
  others = if fed.size > 1 { " and {fed.size - 1} more" } else { "" }
  "  # {group} feeds {first}{others}"
}

fn format_mount(mount: Text, propagation: Propagation, width: Int) -> Text {
  proved require wording.is_good_entry(mount, propagation)
  claim wording.is_line_of(result, wording.mount_row(mount, propagation))

  padded = "{mount.pad_end(width)}  "
  spec gap = padded.bytes[mount.size..]
  match propagation {
    :shared(group) => {
      proof wording.three_words(mount, gap, "shared", group)
      "{padded}shared {group}"
    }
    :slave(group) => {
      proof wording.three_words(mount, gap, "slave", group)
      "{padded}slave {group}"
    }
    :private => {
      proof wording.two_words(mount, gap, "private")
      "{padded}private"
    }
  }
}

pub fn format_steps(steps: [Step]) -> Text {
  proved require every step in steps { wording.is_good_step(step) }
  claim wording.spells(result, steps)
  claim never panics

  var text = ""
  for step in steps {
    line = format_step(step)
    proof wording.add_row(text, line, "", wording.step_row(step))
    text.add("{line}\n")
  }

  text
}

// Puts a heading before each step whose table isn't that of the step above it.
pub fn format_steps_by_table(steps: [Step]) -> Text {
  proved require every step in steps { wording.is_good_step(step) }
  claim wording.spells(result, steps), result == wording.headed(steps)
  claim never panics

  var text = ""
  for at, step in steps {
    invariant wording.is_whole_lines(text), wording.spells(text, steps[..at])
    invariant text == wording.headed(steps[..at])

    label = label_in(step.mount)
    if at == 0 or label != label_in(steps[at - 1].mount) {
      proof wording.add_heading(text, label)
      text.add("# {label}\n")
    }

    line = format_step(step)
    proof wording.add_row(text, line, "", wording.step_row(step))
    text.add("{line}\n")
  }

  text
}

// A mount from the kernel's tables is named LABEL:POINT or LABEL:ID:POINT, and a label has no
// colon.
pub fn label_in(mount: Str) -> Str {
  claim result == wording.table_of(mount)

  mount.cut(':').0
}

fn format_step(step: Step) -> Text {
  proved require wording.is_good_step(step)
  claim wording.is_line_of(result, wording.step_row(step)), result[0] < 128
  claim result == wording.step_line(step)

  match step.action {
    :share(group) => {
      proof wording.three_words("share", " ", step.mount, group)
      "share {step.mount} {group}"
    }
    :slave => "slave {step.mount}"
    :private => "private {step.mount}"
  }
}

// Works out which mounts have to move, and which groups hold their peers back.
//
// A mount that changes first *moves*: it becomes private, or a peer in the group that it's to share
// with or receive from. Any other mount *stays*, though it may be demoted. The last peer of a
// *held* group (see `is_held`) can't leave until a *replacement* has come.
import ./model { Action, Propagation, State }
import ./ties { Ties }

pub type Moves {
  pub readonly start: read State,
  pub readonly goal: read State,
  pub readonly ties: read Ties,
  pub readonly lasting: read Set<Text>,
  // These go by the group's name.
  pub readonly staying_slaves: Map<Text, Text>,
  pub readonly replacements: Map<Text, Text>,
  pub readonly held_peers: Map<Text, List<Text>>,
}
  claim model.is_sound(SpecMap.of(@start), @ties), model.is_sound(SpecMap.of(@goal), @ties)
  claim model.have_same_mounts(@start, @goal), model.respects_feeds(@start, @goal, @ties)
  claim every group: Text {
    not @lasting.has(group) or model.is_lasting(@start, @goal, group)
  }
  claim every group: Text {
    if @staying_slaves.get(group) is some(slave) { is_staying_slave(@start, @goal, slave, group) }
  }
  claim every group: Text {
    if @replacements.get(group) is some(mount) { move_of(@start, @goal, mount) == :share(group) }
  }

  // A held group has a replacement, and lists all its peers, which all move.
  claim every group: Text {
    if @held_peers.get(group) is some(peers) {
      model.is_lasting(@start, @goal, group)
        and not @ties.feeders.has(group)
        and not @ties.outside.has(group)
        and @replacements.has(group)
        and are_peers(@start, group, peers)
        and every peer in peers { move_of(@start, @goal, peer) is not none }
    }
  }
  claim every mount: Text {
    if @start.get(mount) is some(:shared(group)) and @held_peers.get(group) is some(peers) {
      peers.has(mount)
    }
  }

  claim every slave: Text {
    if @start.get(slave) is some(:slave(group)) and is_staying_slave(@start, @goal, slave, group) {
      @staying_slaves.has(group)
    }
  }

  // Any other group that keeps a slave, or is to last, keeps a peer.
  claim every group: Text {
    if @staying_slaves.has(group) or @lasting.has(group) {
      @held_peers.has(group)
        or @ties.outside.has(group)
        or any peer: Text { is_staying_peer(@start, @goal, peer, group) }
    }
  }

pub fn Moves.of(start: State, goal: State, ties: Ties, lasting: Set<Text>) -> Moves {
  proved require model.is_sound(SpecMap.of(start), ties), model.is_sound(SpecMap.of(goal), ties)
  proved require model.have_same_mounts(start, goal), model.respects_feeds(start, goal, ties)
  proved require every group: Text {
    not lasting.has(group) or model.is_lasting(start, goal, group)
  }

  claim identical(result.start, start), identical(result.goal, goal), identical(result.ties, ties)
  claim identical(result.lasting, lasting)

  var staying_peers = Map<Text, Text>(), staying_slaves = Map<Text, Text>()
  var replacements = Map<Text, Text>()
  for mount, current in start {
    invariant every group: Text {
      if staying_peers.get(group) is some(peer) { is_staying_peer(start, goal, peer, group) }
    }

    invariant every group: Text {
      if staying_slaves.get(group) is some(slave) { is_staying_slave(start, goal, slave, group) }
    }

    invariant every group: Text {
      if replacements.get(group) is some(mover) { move_of(start, goal, mover) == :share(group) }
    }

    invariant every done: Text {
      if not _rest.has(done) and start.get(done) is some(was) {
        match (was, move_of(start, goal, done)) {
          (:shared(group), none) => staying_peers.has(group)
          (:slave(group), none) => staying_slaves.has(group)
          (_, some(:share(group))) => replacements.has(group)
          else => true
        }
      }
    }

    match (current, move(current, goal[mount])) {
      (:shared(group), none) => _ = staying_peers.get_or_insert(group, mount)
      (:slave(group), none) => _ = staying_slaves.get_or_insert(group, mount)
      (_, some(:share(group))) => _ = replacements.get_or_insert(group, mount)
      else => {}
    }
  }

  var held_peers = Map<Text, List<Text>>()
  for mount, current in start {
    invariant every group: Text {
      if held_peers.get(group) is some(peers) {
        is_held(group, staying_peers, staying_slaves, lasting, ties)
          and are_peers(start, group, peers)
          and not _rest.has(peers[0])
      }
    }

    invariant every done: Text {
      if not _rest.has(done) and start.get(done) is some(:shared(group)) {
        if is_held(group, staying_peers, staying_slaves, lasting, ties) {
          held_peers.get(group) is some(peers) and peers.has(done)
        }
      }
    }

    if current is :shared(group) and is_held(group, staying_peers, staying_slaves, lasting, ties) {
      held_peers.get_or_insert(group, []).push(mount)
    }
  }

  Moves { start, goal, ties, lasting, staying_slaves, replacements, held_peers }
}

// True if the group always needs a peer, for a slave or for its own sake, but all its peers move.
fn is_held(
  group: Text,
  staying_peers: Map<Text, Text>,
  staying_slaves: Map<Text, Text>,
  lasting: Set<Text>,
  ties: Ties,
) -> Bool {
  needs_peer = staying_slaves.has(group) or lasting.has(group)
  needs_peer and not staying_peers.has(group) and not ties.outside.has(group)
}

// Returns none if the mount is already as it should be, or only has to be demoted.
pub fn move(current: Propagation, wanted: Propagation) -> Action? {
  if current == wanted { return none }
  match wanted {
    :shared(group) | :slave(group) => if current == :shared(group) { none } else { :share(group) }
    :private => :private
  }
}

// `depth` is that of the mount's group.
pub data FreePeer { mount: Text, depth: Int }

// Returns the peers of the groups that aren't held, deepest first, and otherwise as they're listed.
pub fn Moves.free_peers(self) -> List<FreePeer> {
  claim every peer in result { @is_free_peer(peer) }
  claim every mount: Text {
    if @start.get(mount) is some(:shared(group)) and not @held_peers.has(group) {
      any peer in result { peer.mount == mount }
    }
  }

  claim every i in 0..result.size {
    every j in i..result.size { result[i].depth >= result[j].depth }
  }

  var peers = List<FreePeer>()
  for mount, current in @start {
    invariant every peer in peers { @is_free_peer(peer) }
    invariant every done: Text {
      if not _rest.has(done) and @start.get(done) is some(:shared(group)) {
        @held_peers.has(group) or any peer in peers { peer.mount == done }
      }
    }

    if current is :shared(group) and not @held_peers.has(group) {
      peers.push(FreePeer { mount, depth: @ties.depth(group) })
    }
  }

  peers.sort_by_int(peer => -peer.depth)
  peers
}

// Returns the group that this one's replacement has to leave, if it has to leave one.
pub fn Moves.source(self, group: Text) -> Text? {
  replacement = try @replacements.get(group)
  if @start.get(replacement) is some(:shared(source)) { source } else { none }
}

// Goes from a group to its source, and to that one's, until the next would be a repeat. So the
// *trail* ends in a cycle, and once its last group has a replacement, all of them can get theirs.
pub fn Moves.trail_from(self, first: Text, waiting: ProofOnly<Set<Text>>) -> List<Text> {
  proved require @is_closed(waiting), waiting.has(first)
  claim @is_trail(result), result[0] == first
  claim every group in result { waiting.has(group) }

  // Two groups of the trail get their replacements from the one where it closes, unless that's the
  // first.
  claim @source(result[result.size - 1]) is some(closing)
    and (closing == first or @held_peers[closing].size > 1)

  var trail = List<Text>(), seen = Set<Text>(), group = copy first
  while not seen.has(group) {
    invariant waiting.has(group)
    invariant every each: Text { seen.has(each) == trail.has(each) }
    invariant every i in 1..trail.size { @source(trail[i - 1]) == trail[i] }
    invariant every i in 0..trail.size - 1 { trail[i] != trail[trail.size - 1] }
    invariant if trail.last() is some(last) {
      trail[0] == first and @source(last) == group
    } else {
      group == first
    }

    decreases @held_peers.entry_list().count(entry => not seen.has(entry.key))

    seen.add(group)
    trail.push(group)
    group = @source(group) else panic("a group that's still waiting waits for another")
  }

  prove every i in 1..trail.size {
    if trail[i] == group { @held_peers[group].size > 1 }
  } by {
    two_peers(self, trail[i - 1], trail[trail.size - 1], group)
  }

  trail
}

pub spec fn move_of(start: State, goal: State, mount: Text) -> Action? {
  move(try start.get(mount), try goal.get(mount))
}

pub spec fn is_staying_peer(start: State, goal: State, mount: Text, group: Text) -> Bool {
  start.get(mount) == :shared(group) and move_of(start, goal, mount) is none
}

pub spec fn is_staying_slave(start: State, goal: State, mount: Text, group: Text) -> Bool {
  start.get(mount) == :slave(group) and goal.get(mount) == :slave(group)
}

pub spec fn Moves.is_free_peer(self, peer: FreePeer) -> Bool {
  @start.get(peer.mount) is some(:shared(group))
    and not @held_peers.has(group)
    and peer.depth == @ties.depth(group)
}

// True if these are some of the group's peers, and a list of several really has several.
pub spec fn are_peers(start: State, group: Text, peers: [Text]) -> Bool {
  (peers.size == 1 or (peers.size > 1 and peers[0] != peers[1]))
    and every peer in peers { start.get(peer) == :shared(group) }
}

// True if these are held groups that each wait for another of them.
pub spec fn Moves.is_closed(self, groups: Set<Text>) -> Bool {
  every group: Text {
    if groups.has(group) {
      @held_peers.has(group) and @source(group) is some(source) and groups.has(source)
    }
  }
}

pub spec fn Moves.is_trail(self, trail: [Text]) -> Bool {
  trail.last() is some(last)
    and @source(last) is some(closing)
    and trail.has(closing)
    and every i in 1..trail.size { @source(trail[i - 1]) == trail[i] }
}

proof fn two_peers(moves: Moves, a: Text, b: Text, source: Text) {
  require a != b, moves.source(a) == source, moves.source(b) == source, moves.held_peers.has(source)
  claim moves.held_peers[source].size > 1

  // The two groups have different replacements, and both are peers of the source.
  prove moves.held_peers[source].has(moves.replacements[a])
  prove moves.held_peers[source].has(moves.replacements[b])
}

// What passes from each group of a trail to the next holds for all the rest of it.
pub proof fn passes_along(trail: [Text], holds: fn(Text) -> Bool, from: Int, to: Int) {
  require 0 <= from <= to < trail.size
  require every i in 1..trail.size { not holds(trail[i - 1]) or holds(trail[i]) }
  decreases to
  claim if holds(trail[from]) { holds(trail[to]) }

  if from < to { passes_along(trail, holds, from, to - 1) }
}

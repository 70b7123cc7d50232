// Works out which mounts have to move, and which groups hold their peers back.
//
// A mount that changes first *moves*: it becomes private, or a peer in the group that it's to share
// with or receive from. A group is *held* if all its peers move and one of its slaves doesn't,
// since its last peer can't leave until a *replacement* has come.
import ./model { Action, Propagation, State }

pub type Moves {
  pub readonly start: read State,
  pub readonly goal: read State,
  // These go by the group's name.
  pub readonly kept_slaves: Map<Text, Text>,
  pub readonly replacements: Map<Text, Text>,
  pub readonly held_peers: Map<Text, List<Text>>,
}

pub fn Moves.of(start: State, goal: State) -> Moves {
  var kept_peers = Map<Text, Text>(), kept_slaves = Map<Text, Text>()
  var replacements = Map<Text, Text>()
  for mount, current in start {
    match (current, move(current, goal[mount])) {
      (:shared(group), none) => _ = kept_peers.get_or_insert(group, mount)
      (:slave(group), none) => _ = kept_slaves.get_or_insert(group, mount)
      (_, some(:share(group))) => _ = replacements.get_or_insert(group, mount)
      else => {}
    }
  }

  var held_peers = Map<Text, List<Text>>()
  for mount, current in start {
    if current is :shared(group) and kept_slaves.has(group) and not kept_peers.has(group) {
      held_peers.get_or_insert(group, []).push(mount)
    }
  }

  Moves { start, goal, kept_slaves, replacements, held_peers }
}

// Returns none if the mount is already as it should be, or only has to be demoted.
pub fn move(current: Propagation, wanted: Propagation) -> Action? {
  if current == wanted { return none }
  match wanted {
    :shared(group) | :slave(group) => if current == :shared(group) { none } else { :share(group) }
    :private => :private
  }
}

// Returns the group that this one's replacement has to leave, if it has to leave one.
pub fn Moves.source(self, group: Text) -> Text? {
  replacement = try @replacements.get(group)
  if @start.get(replacement) is some(:shared(source)) { source } else { none }
}

// Goes from a group to its source, and to that one's, until the next would be a repeat. So the
// *trail* ends in a cycle, and once its last group has a replacement, all of them can get theirs.
pub fn Moves.trail_from(self, first: Text) -> List<Text> {
  var trail = List<Text>(), seen = Set<Text>(), group = copy first
  while not seen.has(group) {
    seen.add(group)
    trail.push(group)
    group = @source(group) else panic("a group that's still waiting waits for another")
  }

  trail
}

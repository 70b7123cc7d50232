// The groups that are to last, and which of them a plan may leave empty for a while.
//
// A kernel forgets a group when its last peer leaves, so nothing could join it afterward. But a
// ring of groups that trade their only peers can only be kept by an extra step. If one of them has
// no slave that needs it, the ring is *open*: it's turned with one of its groups empty.
import ./model { State }

pub type Lasting {
  pub readonly start: read State,
  pub readonly goal: read State,
  pub readonly groups: Set<Text> = Set(),
  // For each group in an open ring, the one that the ring is named after.
  pub readonly rings: Map<Text, Text> = Map(),
}
  claim every group: Text {
    not @groups.has(group) or model.is_lasting(@start, @goal, group)
  }
  claim every group: Text {
    not @rings.has(group) or model.is_in_ring(@start, @goal, group)
  }

// Looks after no group.
pub fn Lasting.empty(start: State, goal: State) -> Lasting { Lasting { start, goal } }

// Looks after all of them, but knows of no ring yet.
pub fn Lasting.of(start: State, goal: State) -> Lasting {
  claim result.covers(start, goal)

  Lasting { start, goal, groups: shared_groups(start).intersection(shared_groups(goal)) }
}

fn shared_groups(state: State) -> Set<Text> {
  claim every group: Text {
    result.has(group) == any peer: Text { state.get(peer) == :shared(group) }
  }

  var groups = Set<Text>()
  for _, propagation in state {
    if propagation is :shared(group) { groups.add(group) }
  }

  groups
}

pub fn Lasting.set_rings(edit self, take rings: Map<Text, Text>) {
  proved require every group: Text {
    not rings.has(group) or model.is_in_ring(@start, @goal, group)
  }

  claim identical(self, Lasting { ..old self, rings })

  @rings = rings
}

// True if those of the groups that are to last are each in an open ring of their own.
pub fn Lasting.may_empty(self, emptied: Set<Text>) -> Bool {
  claim if result { @allows(emptied) }

  var opened = Set<Text>()
  for group in emptied {
    if not @groups.has(group) { continue }
    ring = @rings.get(group) else return false
    if opened.has(ring) { return false }
    opened.add(ring)
  }

  true
}

pub spec fn Lasting.allows(self, emptied: Set<Text>) -> Bool {
  every group: Text {
    not (emptied.has(group) and @groups.has(group)) or @rings.has(group)
  }
}

// True if it looks after every group that's to last from the start to the goal.
pub spec fn Lasting.covers(self, start: State, goal: State) -> Bool {
  identical(@start, start) and identical(@goal, goal) and every group: Text {
    @groups.has(group) or not model.is_lasting(start, goal, group)
  }
}

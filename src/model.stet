// The model of propagation: what a step means, and when it's legal.
import ./ties { Ties }

pub type Propagation =
  | shared(Text)  // a peer in this group
  | slave(Text)   // receives from this group
  | private

// Each mount's propagation, by the mount's name.
pub type State = Map<Text, Propagation>

// The unbindable mounts are only there to be pointed out.
pub data Snapshot { state: State, ties: Ties = Ties.empty(), unbindable: Set<Text> = Set() }

pub fn Propagation.group(self) -> read Text? {
  match self {
    :shared(group) | :slave(group) => group
    :private => none
  }
}

// Returns the group that such a mount receives from, other than as a peer.
pub fn Propagation.master(self, ties: Ties) -> read Text? {
  match self {
    :shared(group) => ties.feeders.get(group)
    :slave(group) => group
    :private => none
  }
}

// Returns the groups that have a peer in the state.
pub fn shared_groups(state: State) -> Set<Text> {
  claim every group: Text {
    result.has(group) == any peer: Text { state.get(peer) == :shared(group) }
  }

  var groups = Set<Text>()
  for _, propagation in state {
    if propagation is :shared(group) { groups.add(group) }
  }

  groups
}

pub type Action =
  | share(Text)  // joins this group, or starts it
  | slave        // demotes a peer to a slave of its own group
  | private

pub data Step { mount: Text, action: Action }

pub type SpecState = SpecMap<Text, Propagation>

// Returns what the action makes of a mount, or none if it doesn't apply to such a mount.
pub spec fn outcome(current: Propagation, action: Action) -> Propagation? {
  match action {
    :share(group) => :shared(group)
    :slave => if current is :shared(group) { :slave(group) } else { none }
    :private => :private
  }
}

pub spec fn has_peer(state: SpecState, group: Text, ties: Ties) -> Bool {
  ties.outside.has(group) or any peer: Text { state.get(peer) == :shared(group) }
}

pub spec fn is_sound(state: SpecState, ties: Ties) -> Bool {
  has_no_orphans(state, ties) and has_no_cut_feeds(state, ties)
}

// True if every fed group that has a peer has a feeder with one. So the feeder's last peer can only
// leave after the fed group's.
pub spec fn has_no_cut_feeds(state: SpecState, ties: Ties) -> Bool {
  every mount: Text {
    if state.get(mount) is some(:shared(group)) and ties.feeders.get(group) is some(feeder) {
      has_peer(state, feeder, ties)
    }
  }
}

// True if every slave has a peer to receive from.
pub spec fn has_no_orphans(state: SpecState, ties: Ties) -> Bool {
  every mount: Text {
    if state.get(mount) is some(:slave(group)) { has_peer(state, group, ties) }
  }
}

// Returns the state after a step, or none if the step isn't legal.
pub spec fn after(state: SpecState, step: Step, ties: Ties) -> SpecState? {
  current = try state.get(step.mount)
  next = state.with_entry(step.mount, try outcome(current, step.action))
  if is_sound(next, ties) { next } else { none }
}

// True if each step is legal in its turn, and the last one leaves exactly the goal.
pub spec fn leads_to(state: SpecState, steps: [Step], goal: SpecState, ties: Ties) -> Bool {
  if steps.is_empty() {
    return every mount: Text { state.get(mount) == goal.get(mount) }
  }

  after(state, steps[0], ties) is some(next) and leads_to(next, steps[1..], goal, ties)
}

pub spec fn have_same_mounts(a: State, b: State) -> Bool {
  every mount: Text { a.has(mount) == b.has(mount) }
}

// True if each fed group that the goal names keeps a shared mount unedited, and so does its feeder.
pub spec fn respects_feeds(start: State, goal: State, ties: Ties) -> Bool {
  every mount: Text {
    if goal.get(mount) is some(:shared(group) | :slave(group))
        and ties.feeders.get(group) is some(feeder) {
      has_unedited_peer(start, goal, group, ties) and has_unedited_peer(start, goal, feeder, ties)
    }
  }
}

pub spec fn has_unedited_peer(start: State, goal: State, group: Text, ties: Ties) -> Bool {
  ties.outside.has(group) or any peer: Text {
    start.get(peer) == :shared(group) and goal.get(peer) == :shared(group)
  }
}

// True if each fed group that the goal names has a peer that takes no step, and so does its feeder.
// Neither is then ever empty, so the feed is never lost.
pub spec fn preserves_feeds(start: State, goal: State, steps: [Step], ties: Ties) -> Bool {
  every mount: Text {
    if goal.get(mount) is some(:shared(group) | :slave(group))
        and ties.feeders.get(group) is some(feeder) {
      has_resting_peer(start, steps, group, ties) and has_resting_peer(start, steps, feeder, ties)
    }
  }
}

pub spec fn has_resting_peer(start: State, steps: [Step], group: Text, ties: Ties) -> Bool {
  ties.outside.has(group) or any peer: Text {
    start.get(peer) == :shared(group) and every step in steps { step.mount != peer }
  }
}

// True if no step empties a group that's to last, unless the group is in a ring.
pub spec fn keeps_groups(start: State, goal: State, steps: [Step], ties: Ties) -> Bool {
  every group: Text {
    if is_lasting(start, goal, group) {
      is_in_ring(start, goal, group) or always_has_peer(SpecMap.of(start), steps, group, ties)
    }
  }
}

// True if the group has a peer in both states.
pub spec fn is_lasting(start: State, goal: State, group: Text) -> Bool {
  (any peer: Text { start.get(peer) == :shared(group) })
    and any peer: Text { goal.get(peer) == :shared(group) }
}

// True if the group has a peer at the start, and after each of the steps.
pub spec fn always_has_peer(start: SpecState, steps: [Step], group: Text, ties: Ties) -> Bool {
  has_peer(state_after(start, steps), group, ties)
    and (steps.is_empty() or always_has_peer(start, steps[..steps.size - 1], group, ties))
}

pub spec fn state_after(start: SpecState, steps: [Step]) -> SpecState {
  step = steps.last() else return start
  before = state_after(start, steps[..steps.size - 1])
  current = before.get(step.mount) else return before
  before.with_entry(step.mount, outcome(current, step.action) else current)
}

// In a *ring*, groups trade their only peers. There are two kinds:
// - A ring is *locked* if each of its groups has a slave that stays. No peer can legally move
//   first, so it takes an extra step, by a stand-in, and no group is ever empty.
// - Any other ring is *open*. It takes no extra step, but one of its groups is empty for a while.
pub spec fn is_in_ring(start: State, goal: State, group: Text) -> Bool {
  any groups: Set<Text> { groups.has(group) and trade_only_peers(start, goal, groups) }
}

// True if these groups last and have one peer each, and every mount that's to be in one of them is
// the peer of another, or a slave that stays. Whichever of them moves first then empties its group.
pub spec fn trade_only_peers(start: State, goal: State, groups: Set<Text>) -> Bool {
  have_one_peer = every a: Text, b: Text {
    if start.get(a) is some(:shared(group)) and groups.has(group) {
      a == b or start.get(b) != :shared(group)
    }
  }

  get_no_other_mount = every mount: Text {
    if goal.get(mount) is some(:shared(group) | :slave(group)) and groups.has(group) {
      (start.get(mount) is some(:shared(from)) and from != group and groups.has(from))
        or (start.get(mount) == :slave(group) and goal.get(mount) == :slave(group))
    }
  }

  have_one_peer
    and get_no_other_mount
    and every group: Text { not groups.has(group) or is_lasting(start, goal, group) }
}

// True if no list of legal steps from `start` to `goal` is shorter than `count`. That includes the
// lists that ignore feeds, and so any that reuse a group's name after its feed has ended.
pub spec fn takes_at_least(start: State, goal: State, count: Int, ties: Ties) -> Bool {
  every steps: [Step] {
    if leads_to(SpecMap.of(start), steps, SpecMap.of(goal), ties.without_feeds()) {
      steps.size >= count
    }
  }
}

// True if at most one mount that wasn't edited takes a step, and it's a slave.
pub spec fn spares_bystanders(start: State, goal: State, steps: [Step]) -> Bool {
  every step in steps {
    if start.get(step.mount) == goal.get(step.mount) {
      start.get(step.mount) is some(:slave(_)) and every other in steps {
        other.mount == step.mount or start.get(other.mount) != goal.get(other.mount)
      }
    }
  }
}

// All that's promised of a plan's steps.
pub spec fn is_best_way(snapshot: Snapshot, steps: [Step], goal: State) -> Bool {
  leads_to(SpecMap.of(snapshot.state), steps, SpecMap.of(goal), snapshot.ties)
    and takes_at_least(snapshot.state, goal, steps.size, snapshot.ties)
    and spares_bystanders(snapshot.state, goal, steps)
    and preserves_feeds(snapshot.state, goal, steps, snapshot.ties)
    and keeps_groups(snapshot.state, goal, steps, snapshot.ties)
}

// True if the step names a mount of the goal, and no group but one of the goal's.
pub spec fn has_known_names(step: Step, goal: State) -> Bool {
  goal.has(step.mount)
    and if step.action is :share(group) {
      any mount: Text {
        goal.get(mount) == :shared(group) or goal.get(mount) == :slave(group)
      }
    } else {
      true
    }
}

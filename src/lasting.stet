// The groups that are to last, and which of them a plan may leave empty for a while.
//
// A kernel forgets a group when its last peer leaves, so nothing could join it afterward. But a
// ring (see model.stet) can only be kept by an extra step. A locked ring takes that step anyway. An
// open ring doesn't, so it's turned with one of its groups empty.
import ./model { State, Step }
import ./mounts
import ./ties { Ties }

// The groups are frozen so that two of these, with and without the open rings, can share them.
pub type Lasting {
  pub readonly start: read State,
  pub readonly goal: read State,
  pub readonly groups: Frozen<Set<Text>>,
  // For each group in an open ring, the one that the ring is named after.
  pub readonly open_rings: Map<Text, Text>,
}
  claim every group: Text { @groups.has(group) == model.is_lasting(@start, @goal, group) }
  claim every group: Text {
    not @open_rings.has(group) or model.is_in_ring(@start, @goal, group)
  }

pub fn find_groups(start: State, goal: State) -> Set<Text> {
  claim every group: Text { result.has(group) == model.is_lasting(start, goal, group) }

  model.shared_groups(start).intersection(model.shared_groups(goal))
}

pub fn Lasting.new(
  start: State,
  goal: State,
  take groups: Frozen<Set<Text>>,
  take open_rings: Map<Text, Text>,
) -> Lasting {
  proved require every group: Text { groups.has(group) == model.is_lasting(start, goal, group) }
  proved require every group: Text {
    not open_rings.has(group) or model.is_in_ring(start, goal, group)
  }

  claim result.is_for(start, goal), identical(result.open_rings, open_rings)

  Lasting { start, goal, groups, open_rings }
}

// True if the steps are legal, end at the goal and keep its groups.
pub fn Lasting.allows(self, steps: [Step], ties: Ties) -> Bool {
  proved require model.is_sound(SpecMap.of(@start), ties)
  claim if result {
    model.leads_to(SpecMap.of(@start), steps, SpecMap.of(@goal), ties)
      and model.keeps_groups(@start, @goal, steps, ties)
  }

  @is_kept_by(steps, proof_only(ties)) and mounts.reaches(@start, steps, @goal, ties)
}

// True if the steps empty none of its groups, but for one in each open ring.
//
// This doesn't ask whether they're legal, so it only counts each group's peers, and needs no
// mounts.Table. It's asked of several orders for one plan, and following them all on tables made
// the worst plans take twice as long.
pub fn Lasting.is_kept_by(self, steps: [Step], ties: ProofOnly<Ties>) -> Bool {
  claim if result {
    every group: Text {
      if @groups.has(group) and not @open_rings.has(group) {
        model.always_has_peer(SpecMap.of(@start), steps, group, ties)
      }
    }
  }

  if @groups.is_empty() { return true }
  var state = copy @start, peers = count_peers(@start), turned = Set<Text>()
  for done, step in steps {
    invariant are_peer_counts(peers, state)
    invariant every group: Text {
      if @groups.has(group) and not @open_rings.has(group) { (peers.get(group) else 0) > 0 }
    }

    invariant every mount: Text {
      state.get(mount) == model.state_after(SpecMap.of(@start), steps[..done]).get(mount)
    }

    invariant every group: Text {
      if @groups.has(group) and not @open_rings.has(group) {
        model.always_has_peer(SpecMap.of(@start), steps[..done], group, ties)
      }
    }

    was = copy (state.get(step.mount) else return false)
    state[step.mount] = match (step.action, was) {
      (:share(group), _) => :shared(group)
      (:slave, :shared(group)) => :slave(group)
      (:slave, _) => return false
      (:private, _) => :private
    }

    if step.action is :share(group) { peers.increment(group) }
    if was is :shared(group) {
      edit left = peers.get_or_insert(group, 0)
      left -= 1
      if left == 0 and @groups.has(group) {
        turned.add(@ring_to_turn(group, turned) else return false)
      }
    }

    prove are_peer_counts(peers, state)
    prove every group: Text {
      if @groups.has(group) and not @open_rings.has(group) {
        any peer: Text { state.get(peer) == :shared(group) }
      }
    }
  }

  true
}

// Returns the open ring whose one empty group this would be, or none if it may not be emptied.
pub fn Lasting.ring_to_turn(self, group: Text, turned: Set<Text>) -> Text? {
  ring = try @open_rings.get(group)
  if turned.has(ring) { none } else { ring }
}

fn count_peers(state: State) -> Map<Text, Int> {
  claim are_peer_counts(result, state)

  var peers = Map<Text, Int>()
  for done in 0..state.size {
    invariant every group: Text {
      (peers.get(group) else 0)
        == state.entry_list()[..done].count(entry => entry.value == :shared(group))
    }

    if state.value_at(done) is :shared(group) { peers.increment(group) }
  }

  peers
}

spec fn are_peer_counts(peers: Map<Text, Int>, state: State) -> Bool {
  every group: Text {
    (peers.get(group) else 0) == state.entry_list().count(entry => entry.value == :shared(group))
  }
}

pub spec fn Lasting.is_for(self, start: State, goal: State) -> Bool {
  identical(@start, start) and identical(@goal, goal)
}

// Works out how many steps any plan must take, so that a plan of that length is the shortest.
//
// Each mount needs its own steps. Each locked ring (see model.stet) needs one more, from the
// stand-in that breaks it, while an open ring needs none. And if every mount that has to move is in
// a locked ring, the stand-in needs one more to get back. The proof shows that no legal step lowers
// that total by more than one.
import ./model { Propagation, SpecState, State, Step }
import ./ties { Ties }

// A group in a locked ring, with its only peer, and one slave that stays.
pub data RingGroup { ring: Text, peer: Text, slave: Text }

// A ring is named after one of its groups. `intact` has those that no step has broken yet.
pub data LockedRings { groups: Map<Text, RingGroup> = Map(), intact: Set<Text> = Set() }

// Returns a number of steps that no plan can beat, or none if the rings aren't really locked.
pub fn fewest_steps(start: State, goal: State, locked: LockedRings, ties: Ties) -> Int? {
  proved require model.have_same_mounts(start, goal)
  claim if result is some(fewest) { model.takes_at_least(start, goal, fewest, ties) }
  claim if locked.are_real(start, goal, ties) {
    result is some(fewest) and fewest == steps_left(SpecMap.of(start), SpecMap.of(goal), locked)
  }

  are_stuck = locked.intact.all(ring => locked.ring_of(ring) == ring)
    and locked.groups.all((group, entry) => {
      not ties.outside.has(group)
        and is_held_by_slave(
          group,
          start.get(entry.peer),
          goal.get(entry.peer),
          start.get(entry.slave),
          goal.get(entry.slave),
        )
    })
    and start.all((mount, current) => locked.gets_no_help(mount, current, goal.get(mount)))
  if not are_stuck { return none }

  needs_volunteer = not locked.intact.is_empty()
    and not start.any((mount, current) => locked.can_stand_in(current, goal.get(mount)))
  own = start.entry_list().sum(entry => own_steps(entry.value, goal.get(entry.key)))
  fewest = own + locked.intact.size + Int(needs_volunteer)

  spec from = SpecMap.of(start)
  spec to = SpecMap.of(goal)
  prove locked.are_stuck(from, to, ties), fewest == steps_left(from, to, locked)
  proof is_lower_bound(start, goal, locked, ties)

  fewest
}

// The steps that a mount would need if no other were in its way.
fn own_steps(current: Propagation?, wanted: Propagation?) -> Int {
  if current == wanted { return 0 }
  if wanted is some(:slave(group)) and current != :shared(group) { 2 } else { 1 }
}

// False if the mount needs no step, or only a demotion.
fn has_to_move(current: Propagation?, wanted: Propagation?) -> Bool {
  current != wanted and not (wanted is some(:slave(group)) and current == :shared(group))
}

// True if the group's peer has to leave it, and its slave has to stay.
fn is_held_by_slave(
  group: Text,
  peer: Propagation?,
  peer_wants: Propagation?,
  slave: Propagation?,
  slave_wants: Propagation?,
) -> Bool {
  peer == :shared(group)
    and has_to_move(peer, peer_wants)
    and slave == :slave(group)
    and slave_wants == slave
}

fn LockedRings.ring_of(self, group: Text) -> Text? {
  if @groups.get(group) is some(entry) and @intact.has(entry.ring) { entry.ring } else { none }
}

fn LockedRings.ring_of_peer(self, propagation: Propagation?) -> Text? {
  if propagation is some(:shared(group)) { @ring_of(group) } else { none }
}

fn LockedRings.ring_of_slave(self, propagation: Propagation?) -> Text? {
  if propagation is some(:slave(group)) { @ring_of(group) } else { none }
}

// True unless the mount is a second peer in a ring's group, or is bound for a ring from outside it.
fn LockedRings.gets_no_help(
  self,
  mount: Text,
  current: Propagation?,
  wanted: Propagation?,
) -> Bool {
  if current is some(:shared(group)) and @groups.get(group) is some(entry) {
    if @intact.has(entry.ring) and entry.peer != mount { return false }
  }

  destination = (@ring_of_peer(wanted) else @ring_of_slave(wanted))
  current == wanted or destination is none or @ring_of_peer(current) == destination
}

fn LockedRings.can_stand_in(self, current: Propagation?, wanted: Propagation?) -> Bool {
  has_to_move(current, wanted) and @ring_of_peer(current) is none
}

// The rest is the proof.

// True if every group is in a ring that's locked at the start.
pub spec fn LockedRings.are_real(self, start: State, goal: State, ties: Ties) -> Bool {
  @are_stuck(SpecMap.of(start), SpecMap.of(goal), ties)
    and every _, entry in @groups { @intact.has(entry.ring) }
}

spec fn LockedRings.are_stuck(self, state: SpecState, goal: SpecState, ties: Ties) -> Bool {
  are_named = every ring: Text {
    if @intact.has(ring) { @ring_of(ring) == ring }
  }

  are_held = every group: Text {
    if @groups.get(group) is some(entry) and @intact.has(entry.ring) {
      not ties.outside.has(group)
        and is_held_by_slave(
          group,
          state.get(entry.peer),
          goal.get(entry.peer),
          state.get(entry.slave),
          goal.get(entry.slave),
        )
    }
  }

  are_named
    and are_held
    and every mount: Text { @gets_no_help(mount, state.get(mount), goal.get(mount)) }
}

pub spec fn LockedRings.need_volunteer(self, state: SpecState, goal: SpecState) -> Bool {
  not @intact.is_empty()
    and every mount: Text { not @can_stand_in(state.get(mount), goal.get(mount)) }
}

pub spec fn all_own_steps(state: SpecState, goal: SpecState) -> Int {
  state.entry_list().sum(entry => own_steps(entry.value, goal.get(entry.key)))
}

pub spec fn steps_left(state: SpecState, goal: SpecState, locked: LockedRings) -> Int {
  all_own_steps(state, goal) + locked.intact.size + Int(locked.need_volunteer(state, goal))
}

spec fn LockedRings.without(self, ring: Text?) -> LockedRings {
  name = ring else return self
  var intact = @intact
  _ = intact.swap_remove(name)
  LockedRings { groups: @groups, intact }
}

// A locked ring is broken when a mount joins it, or when one of the slaves that should stay leaves.
spec fn LockedRings.after(
  self,
  current: Propagation?,
  next: Propagation?,
  wanted: Propagation?,
) -> LockedRings {
  if current == next { return self }
  @without(@ring_of_peer(next))
    .without(if current == wanted { @ring_of_slave(current) } else { none })
}

pub proof fn is_lower_bound(start: State, goal: State, locked: LockedRings, ties: Ties) {
  require locked.are_stuck(SpecMap.of(start), SpecMap.of(goal), ties)

  spec from = SpecMap.of(start)
  spec to = SpecMap.of(goal)
  claim every steps: [Step] {
    if model.leads_to(from, steps, to, ties.without_feeds()) {
      steps.size >= steps_left(from, to, locked)
    }
  } by {
    all_steps(from, to, locked, steps, ties.without_feeds())
  }
}

proof fn own_steps_after(state: SpecState, goal: SpecState, mount: Text, next: Propagation) {
  require state.has(mount)
  claim all_own_steps(state.with_entry(mount, next), goal)
    == all_own_steps(state, goal)
      + own_steps(next, goal.get(mount))
      - own_steps(state.get(mount), goal.get(mount))
}

proof fn one_step(
  state: SpecState,
  goal: SpecState,
  locked: LockedRings,
  step: Step,
  next: SpecState,
  ties: Ties,
) {
  require locked.are_stuck(state, goal, ties), identical(model.after(state, step, ties), some(next))

  spec current = state.get(step.mount)
  spec changed = next.get(step.mount)
  spec wanted = goal.get(step.mount)
  spec left = locked.after(current, changed, wanted)
  claim left.are_stuck(next, goal, ties)
  claim steps_left(state, goal, locked) <= steps_left(next, goal, left) + 1

  own_steps_after(state, goal, step.mount, next[step.mount])

  // A locked ring's peer has no legal way out.
  prove if locked.ring_of_peer(current) is not none { changed == current }

  // A step that breaks a ring gets its own mount no closer, and sets a volunteer back.
  broken = locked.intact.size - left.intact.size
  setback = own_steps(changed, wanted) - own_steps(current, wanted)
  prove 0 <= broken <= 2, setback >= broken - 1
  prove if locked.need_volunteer(state, goal) and broken > 0 { setback >= broken }
  prove if locked.need_volunteer(state, goal) and broken == 0 and setback < 0 {
    left.need_volunteer(next, goal)
  }
}

proof fn all_steps(
  state: SpecState,
  goal: SpecState,
  locked: LockedRings,
  steps: [Step],
  ties: Ties,
) {
  require locked.are_stuck(state, goal, ties)
  decreases steps.size
  claim if model.leads_to(state, steps, goal, ties) {
    steps_left(state, goal, locked) <= steps.size
  }

  if steps.first() is some(step) and model.after(state, step, ties) is some(next) {
    one_step(state, goal, locked, step, next, ties)
    left = locked.after(state.get(step.mount), next.get(step.mount), goal.get(step.mount))
    all_steps(next, goal, left, steps[1..], ties)
  }
}

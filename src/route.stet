// A list of steps that can only hold legal ones.
import ./model { Propagation, SpecState, State, Step }
import ./ties { Ties }

// `state` is where the steps have got to.
pub type Route {
  pub readonly steps: List<Step>,
  pub readonly start: ProofOnly<SpecState>,
  pub readonly state: ProofOnly<SpecState>,
  pub readonly ties: ProofOnly<Ties>,
}
  claim model.is_sound(@start, @ties), identical(end_of(@start, @steps, @ties), some(@state))
  claim model.is_sound(@state, @ties), not @steps.is_empty() or identical(@state, @start)

pub fn Route.new(start: State, ties: Ties) -> Route {
  proved require model.is_sound(SpecMap.of(start), ties)
  claim result.steps.is_empty(), identical(result.ties, ties)
  claim identical(result.start, SpecMap.of(start)), identical(result.state, SpecMap.of(start))

  Route {
    steps: [],
    start: proof_only(SpecMap.of(start)),
    state: proof_only(SpecMap.of(start)),
    ties: proof_only(ties),
  }
}

// True if no slave or fed group, the mount itself aside, has only this mount to receive from.
pub spec fn can_leave(state: SpecState, mount: Text, ties: Ties) -> Bool {
  if state.get(mount) is some(:shared(group)) {
    has_other_peer(state, group, mount, ties)
      or every other: Text { not receives_from(state.get(other), group, ties) }
  } else {
    true
  }
}

pub spec fn receives_from(propagation: Propagation?, group: Text, ties: Ties) -> Bool {
  propagation == :slave(group)
    or (propagation is some(:shared(fed)) and ties.feeders.get(fed) == group)
}

pub spec fn has_other_peer(state: SpecState, group: Text, mount: Text, ties: Ties) -> Bool {
  ties.outside.has(group) or any peer: Text { peer != mount and state.get(peer) == :shared(group) }
}

// What the step makes of its mount.
pub spec fn outcome(state: SpecState, step: Step) -> Propagation? {
  model.outcome(try state.get(step.mount), step.action)
}

// True if the step is legal, and changes its mount.
pub spec fn can_take(state: SpecState, step: Step, ties: Ties) -> Bool {
  next = outcome(state, step) else return false
  next != state.get(step.mount) and can_leave(state, step.mount, ties) and every group: Text {
    if receives_from(next, group, ties) { has_other_peer(state, group, step.mount, ties) }
  }
}

// True if `after` is `before` with just this step's change.
pub spec fn differs_by(before: SpecState, step: Step, after: SpecState) -> Bool {
  every mount: Text {
    after.get(mount) == if mount == step.mount { outcome(before, step) } else { before.get(mount) }
  }
}

pub fn Route.push(edit self, step: Step) {
  proved require can_take(@state, step, @ties)
  claim @steps == old @steps + [step], identical(@start, old @start), identical(@ties, old @ties)
  claim differs_by(old @state, step, @state), identical(@previous_state(), old @state)

  @state = proof_only(@state.with_entry(step.mount, outcome(@state, step) else :private))
  @steps.push(step)
}

// The state before the last step.
pub spec fn Route.previous_state(self) -> SpecState {
  end_of(@start, @steps[..max(@steps.size - 1, 0)], @ties) else @start
}

// Takes back the last step.
pub fn Route.pop(edit self) -> Step? {
  claim result == (old @steps).last(), identical(@start, old @start), identical(@ties, old @ties)
  claim if result is some(step) {
    identical(@state, (old self).previous_state())
      and @steps + [step] == old @steps
      and can_take(@state, step, @ties)
      and differs_by(@state, step, old @state)
  } else {
    identical(self, old self)
  }

  step = try @steps.pop()
  @state = proof_only(end_of(@start, @steps, @ties) else @start)
  step
}

// The steps lead to any state that has the same entries as `state`.
pub proof fn leads_to(route: Route, goal: SpecState) {
  require every mount: Text { route.state.get(mount) == goal.get(mount) }
  claim model.leads_to(route.start, route.steps, goal, route.ties)

  with_rest(route.start, route.steps, route.state, [], goal, route.ties)
}

// Returns the state after the steps, or none if one of them is illegal or changes nothing.
spec fn end_of(start: SpecState, steps: [Step], ties: Ties) -> SpecState? {
  claim if model.is_sound(start, ties) and result is some(end) { model.is_sound(end, ties) }

  step = steps.last() else return start
  before = try end_of(start, steps[..steps.size - 1], ties)
  if outcome(before, step) == before.get(step.mount) {
    none
  } else {
    model.after(before, step, ties)
  }
}

proof fn with_rest(
  start: SpecState,
  steps: [Step],
  end: SpecState,
  rest: [Step],
  goal: SpecState,
  ties: Ties,
) {
  require identical(end_of(start, steps, ties), some(end)), model.leads_to(end, rest, goal, ties)
  decreases steps.size
  claim model.leads_to(start, steps + rest, goal, ties)

  if steps.last() is some(step) and end_of(start, steps[..steps.size - 1], ties) is some(before) {
    with_rest(start, steps[..steps.size - 1], before, [step] + rest, goal, ties)
  }
}

// A list of steps that can only hold legal ones.
import ./model { Propagation, SpecState, State, Step }
import ./ties { Ties }

// `state` is where the steps have got to. `lasting` has the groups that are to last, less any that
// were given up, and no step may empty one of them.
pub type Route {
  pub readonly steps: List<Step>,
  pub readonly start: ProofOnly<SpecState>,
  pub readonly state: ProofOnly<SpecState>,
  pub readonly ties: ProofOnly<Ties>,
  pub readonly lasting: ProofOnly<Set<Text>>,
}
  claim model.is_sound(@start, @ties), identical(end_of(@start, @steps, @ties), some(@state))
  claim model.is_sound(@state, @ties), not @steps.is_empty() or identical(@state, @start)
  claim every group: Text {
    not @lasting.has(group) or model.always_has_peer(@start, @steps, group, @ties)
  }

pub fn Route.new(start: State, ties: Ties, lasting: Set<Text>) -> Route {
  proved require model.is_sound(SpecMap.of(start), ties)
  proved require every group: Text {
    not lasting.has(group) or model.has_peer(SpecMap.of(start), group, ties)
  }

  claim result.steps.is_empty(), identical(result.ties, ties), identical(result.lasting, lasting)
  claim identical(result.start, SpecMap.of(start)), identical(result.state, SpecMap.of(start))

  Route {
    steps: [],
    start: proof_only(SpecMap.of(start)),
    state: proof_only(SpecMap.of(start)),
    ties: proof_only(ties),
    lasting: proof_only(lasting),
  }
}

// Lets later steps empty the group.
pub fn Route.give_up(edit self, group: Text) {
  claim identical(self, Route { ..old self, lasting: @lasting })
  claim every each: Text {
    @lasting.has(each) == ((old @lasting).has(each) and each != group)
  }

  @lasting = proof_only(without(@lasting, group))
}

spec fn without(groups: Set<Text>, group: Text) -> Set<Text> {
  var rest = groups
  _ = rest.swap_remove(group)
  rest
}

// True if the mount isn't the last peer of one of the `lasting` groups, or of one that anything
// receives from.
pub spec fn Route.can_leave(self, mount: Text) -> Bool {
  if @state.get(mount) is some(:shared(group)) {
    has_other_peer(@state, group, mount, @ties)
      or (not @lasting.has(group) and has_no_receivers(@state, group, @ties))
  } else {
    true
  }
}

pub spec fn has_no_receivers(state: SpecState, group: Text, ties: Ties) -> Bool {
  every mount: Text { not receives_from(state.get(mount), group, ties) }
}

pub spec fn receives_from(propagation: Propagation?, group: Text, ties: Ties) -> Bool {
  propagation == :slave(group)
    or (propagation is some(:shared(fed)) and ties.feeders.get(fed) == group)
}

pub spec fn has_other_peer(state: SpecState, group: Text, mount: Text, ties: Ties) -> Bool {
  ties.outside.has(group) or any peer: Text { peer != mount and state.get(peer) == :shared(group) }
}

// What the step makes of its mount.
pub spec fn outcome(state: SpecState, step: Step) -> Propagation? {
  model.outcome(try state.get(step.mount), step.action)
}

// True if the step is legal, and changes its mount.
pub spec fn Route.can_take(self, step: Step) -> Bool {
  next = outcome(@state, step) else return false
  next != @state.get(step.mount) and @can_leave(step.mount) and every group: Text {
    if receives_from(next, group, @ties) { has_other_peer(@state, group, step.mount, @ties) }
  }
}

// True if `after` is `before` with just this step's change.
pub spec fn differs_by(before: SpecState, step: Step, after: SpecState) -> Bool {
  every mount: Text {
    after.get(mount) == if mount == step.mount { outcome(before, step) } else { before.get(mount) }
  }
}

pub fn Route.push(edit self, step: Step) {
  proved require @can_take(step)
  claim @steps == old @steps + [step], identical(@start, old @start), identical(@ties, old @ties)
  claim differs_by(old @state, step, @state), identical(@previous_state(), old @state)
  claim identical(@lasting, old @lasting)

  @state = proof_only(@state.with_entry(step.mount, outcome(@state, step) else :private))
  @steps.push(step)
}

// The state before the last step.
pub spec fn Route.previous_state(self) -> SpecState {
  end_of(@start, @steps[..max(@steps.size - 1, 0)], @ties) else @start
}

// Takes back the last step.
pub fn Route.pop(edit self) -> Step? {
  claim result == (old @steps).last(), identical(@start, old @start), identical(@ties, old @ties)
  claim identical(@lasting, old @lasting)
  claim if result is some(step) {
    identical(@state, (old self).previous_state())
      and @steps + [step] == old @steps
      and @can_take(step)
      and differs_by(@state, step, old @state)
  } else {
    identical(self, old self)
  }

  step = try @steps.pop()
  @state = proof_only(end_of(@start, @steps, @ties) else @start)
  step
}

// The steps lead to any state that has the same entries as `state`.
pub proof fn leads_to(route: Route, goal: SpecState) {
  require every mount: Text { route.state.get(mount) == goal.get(mount) }
  claim model.leads_to(route.start, route.steps, goal, route.ties)

  with_rest(route.start, route.steps, route.state, [], goal, route.ties)
}

// Returns the state after the steps, or none if one of them is illegal or changes nothing.
spec fn end_of(start: SpecState, steps: [Step], ties: Ties) -> SpecState? {
  claim if model.is_sound(start, ties) and result is some(end) { model.is_sound(end, ties) }
  claim if result is some(end) { identical(end, model.state_after(start, steps)) }

  step = steps.last() else return start
  before = try end_of(start, steps[..steps.size - 1], ties)
  if outcome(before, step) == before.get(step.mount) {
    none
  } else {
    model.after(before, step, ties)
  }
}

proof fn with_rest(
  start: SpecState,
  steps: [Step],
  end: SpecState,
  rest: [Step],
  goal: SpecState,
  ties: Ties,
) {
  require identical(end_of(start, steps, ties), some(end)), model.leads_to(end, rest, goal, ties)
  decreases steps.size
  claim model.leads_to(start, steps + rest, goal, ties)

  if steps.last() is some(step) and end_of(start, steps[..steps.size - 1], ties) is some(before) {
    with_rest(start, steps[..steps.size - 1], before, [step] + rest, goal, ties)
  }
}

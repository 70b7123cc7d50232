// A slow and obvious model for the tests, which shares only its types with the program.
import ./model { Action, Propagation, State, Step }
import ./ties { Ties }

// Reads a state such as "a=g b<g c", in which a is a peer in g, b is its slave and c is private.
pub fn state_of(text: Str) -> State {
  var state = State()
  for word in text.words() {
    if word.cut('=') is (mount, some(group)) {
      state[mount] = :shared(group)
    } else if word.cut('<') is (mount, some(group)) {
      state[mount] = :slave(group)
    } else {
      state[word] = :private
    }
  }

  state
}

// Reads printed steps as README.md's table describes them. Returns none if any line isn't a step.
pub fn steps_of(printed: Str) -> List<Step>? {
  var steps = List<Step>()
  for line in printed.lines() {
    steps.push(match line.split(' ').list() {
      ["share", mount, group] => Step { mount, action: :share(group) }
      ["slave", mount] => Step { mount, action: :slave }
      ["private", mount] => Step { mount, action: :private }
      else => return none
    })
  }

  steps
}

fn has_peer(state: State, group: Text, ties: Ties) -> Bool {
  ties.outside.has(group) or state.values().has(:shared(group))
}

pub fn has_orphan(state: State, ties: Ties) -> Bool {
  state.any((_, each) => each is :slave(group) and not has_peer(state, group, ties))
}

// Returns none if the step isn't legal.
pub fn after(state: State, step: Step, ties: Ties = Ties.empty()) -> State? {
  var next = copy state
  next[step.mount] = match (try state.get(step.mount), step.action) {
    (_, :share(group)) => :shared(group)
    (:shared(group), :slave) => :slave(group)
    (_, :slave) => return none
    (_, :private) => :private
  }

  if has_orphan(next, ties) { none } else { next }
}

// Returns every way to arrange the mounts in these groups that leaves no slave without a peer.
pub fn every_state(mounts: [Text], groups: [Text], ties: Ties = Ties.empty()) -> List<State> {
  var choices: List<Propagation> = [:private]
  for group in groups { choices.append([:shared(group), :slave(group)]) }

  var states: List<State> = [State()]
  for mount in mounts {
    states = states.flat_map(state => choices.map(choice => {
      var next = copy state
      next[mount] = choice
      next
    }))
  }

  states.filter(state => not has_orphan(state, ties))
}

// Returns every step for these mounts and groups, legal or not.
pub fn every_step(mounts: [Text], groups: [Text]) -> List<Step> {
  var actions: List<Action> = [:private, :slave]
  for group in groups { actions.push(:share(group)) }
  mounts.flat_map(mount => actions.map(action => Step { mount, action }))
}

// Returns none if any step isn't legal.
pub fn after_all(start: State, steps: [Step], ties: Ties = Ties.empty()) -> State? {
  var state = copy start
  for step in steps { state = try after(state, step, ties) }
  state
}

// For each state, returns the positions of the states that one step can turn it into.
pub fn neighbors(states: [State], steps: [Step], ties: Ties = Ties.empty()) -> List<List<Int>> {
  var positions = Map<List<Propagation>, Int>()
  for position, state in states { positions[state.values()] = position }
  states.map(
    state => steps
      .filter_map(step => after(state, step, ties))
      .map(next => positions[next.values()])
  )
}

// Returns the fewest steps from one state to each that it can reach, by a breadth-first search.
pub fn distances(neighbors: [List<Int>], from: Int) -> Map<Int, Int> {
  var found = Map.of_pairs([(from, 0)]), next = 0
  while next < found.size {
    distance = found.value_at(next)
    for neighbor in neighbors[found.key_at(next)] {
      _ = found.get_or_insert(neighbor, distance + 1)
    }

    next += 1
  }

  found
}

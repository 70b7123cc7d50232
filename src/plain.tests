// A slow and obvious model for the tests, which shares only its types with the program.
import ./model { Action, Propagation, State, Step }
import ./ties { Ties }

// Reads a state such as "a=g b<g c", in which a is a peer in g, b is its slave and c is private.
pub fn state_of(text: Str) -> State {
  var state = State()
  for word in text.words() {
    if word.cut('=') is (mount, some(group)) {
      state[mount] = :shared(group)
    } else if word.cut('<') is (mount, some(group)) {
      state[mount] = :slave(group)
    } else {
      state[word] = :private
    }
  }

  state
}

// Reads ties such as "o f<g", in which o is an outside group and g feeds f.
pub fn ties_of(text: Str) -> Ties {
  var outside = Set<Text>(), feeders = Map<Text, Text>()
  for word in text.words() {
    if word.cut('<') is (group, some(feeder)) { feeders[group] = feeder } else { outside.add(word) }
  }

  Ties.of(outside, feeders) catch _ { panic("the feeds form a circle") }
}

// Reads printed steps as README.md's table describes them. Returns none if any line isn't a step.
pub fn steps_of(printed: Str) -> List<Step>? {
  var steps = List<Step>()
  for line in printed.lines() {
    steps.push(match line.split(' ').list() {
      ["share", mount, group] => Step { mount, action: :share(group) }
      ["slave", mount] => Step { mount, action: :slave }
      ["private", mount] => Step { mount, action: :private }
      else => return none
    })
  }

  steps
}

fn has_peer(state: State, group: Text, ties: Ties) -> Bool {
  ties.outside.has(group) or state.values().has(:shared(group))
}

pub fn has_orphan(state: State, ties: Ties) -> Bool {
  state.any((_, each) => each is :slave(group) and not has_peer(state, group, ties))
}

// Returns none if the step isn't legal.
pub fn after(state: State, step: Step, ties: Ties = Ties.empty()) -> State? {
  var next = copy state
  next[step.mount] = match (try state.get(step.mount), step.action) {
    (_, :share(group)) => :shared(group)
    (:shared(group), :slave) => :slave(group)
    (_, :slave) => return none
    (_, :private) => :private
  }

  if has_orphan(next, ties) { none } else { next }
}

// Returns every way to arrange the mounts in these groups that leaves no slave without a peer.
pub fn every_state(mounts: [Text], groups: [Text], ties: Ties = Ties.empty()) -> List<State> {
  var choices: List<Propagation> = [:private]
  for group in groups { choices.append([:shared(group), :slave(group)]) }

  var states: List<State> = [State()]
  for mount in mounts {
    states = states.flat_map(state => choices.map(choice => {
      var next = copy state
      next[mount] = choice
      next
    }))
  }

  states.filter(state => not has_orphan(state, ties))
}

// Returns every step for these mounts and groups, legal or not.
pub fn every_step(mounts: [Text], groups: [Text]) -> List<Step> {
  var actions: List<Action> = [:private, :slave]
  for group in groups { actions.push(:share(group)) }
  mounts.flat_map(mount => actions.map(action => Step { mount, action }))
}

// A state, and the fed groups whose feeds haven't ended.
pub data World { state: State, fed: List<Text> }

pub fn World.of(state: State, ties: Ties) -> World {
  World { state, fed: ties.feeders.keys().filter(group => has_peer(state, group, ties)) }
}

// A feed ends when its group's last peer leaves. Until then, the feeder's last peer has to stay.
pub fn World.after(self, step: Step, ties: Ties) -> World? {
  state = try after(@state, step, ties)
  fed = @fed.filter(group => has_peer(state, group, ties))
  if fed.all(group => has_peer(state, ties.feeders[group], ties)) {
    World { state, fed }
  } else {
    none
  }
}

// True if each fed group that the goal names keeps a shared mount unedited, as does its feeder.
pub fn respects_feeds(start: State, goal: State, ties: Ties) -> Bool {
  unedited = State.of_pairs(
    start.map((mount, was) => (mount, was)).filter(((mount, was)) => goal[mount] == was)
  )
  ties.feeders.all((group, feeder) => {
    is_named = goal.values().has(:shared(group)) or goal.values().has(:slave(group))
    not is_named or (has_peer(unedited, group, ties) and has_peer(unedited, feeder, ties))
  })
}

// Returns none if any step isn't legal, or if a fed group that's there at the end has lost its
// feed.
pub fn after_all(start: State, steps: [Step], ties: Ties = Ties.empty()) -> State? {
  var world = World.of(start, ties)
  for step in steps { world = try world.after(step, ties) }
  if world == World.of(world.state, ties) { world.state } else { none }
}

// Returns every order of the steps in which none leaves a slave without a group.
pub fn legal_orders(start: State, steps: [Step], ties: Ties) -> List<List<Step>> {
  if steps.is_empty() { return [[]] }

  var orders = List<List<Step>>()
  for at, step in steps {
    next = after(start, step, ties) else continue
    for rest in legal_orders(next, steps[..at] + steps[at + 1..], ties) {
      orders.push([step] + rest)
    }
  }

  orders
}

// Returns the groups that have a peer in the start and in the goal, but not after every step.
pub fn emptied(start: State, steps: [Step], goal: State, ties: Ties) -> Set<Text> {
  lasting = start
    .filter_map((_, was) => if was is :shared(group) { copy group } else { none })
    .filter(group => has_peer(goal, group, ties))
  var state = copy start, found = Set<Text>()
  for step in steps {
    state = after(state, step, ties) else panic("{step} isn't legal")
    found.extend(lasting.filter(group => not has_peer(state, group, ties)))
  }

  found
}

// Follows each group's only peer to its new group, and returns the groups if that leads back to the
// first, and no other mount is going to join them.
fn ring_from(first: Text, start: State, goal: State) -> List<Text>? {
  var ring = List<Text>(), group = copy first
  while not ring.has(group) {
    peers = start.keys().filter(mount => start[mount] == :shared(group))
    joiners = start.count((mount, was) => goal[mount] != was and goal[mount].group() == group)
    if peers.size != 1 or joiners != 1 { return none }
    :shared(next) = goal[peers[0]] else return none
    ring.push(group)
    group = next
  }

  if group == first { ring } else { none }
}

// True if the steps empty no group that's to last, but for one in each ring. A ring whose groups
// all keep a slave takes its extra step anyway, so it's no exception.
pub fn keeps_groups(start: State, steps: [Step], goal: State, ties: Ties) -> Bool {
  found = emptied(start, steps, goal, ties)
  found.all(group => {
    ring = ring_from(group, start, goal) else return false
    ring.count(each => found.has(each)) == 1
      and not ring.all(each => goal.values().has(:slave(each)))
  })
}

// Returns the mounts that join a group only to become its slave, at a time when it's an outside
// group or has a peer that takes no further step.
pub fn demotable_at_once(start: State, steps: [Step], goal: State, ties: Ties) -> List<Text> {
  var state = copy start, found = List<Text>()
  for at, step in steps {
    state = after(state, step, ties) else panic("{step} isn't legal")
    :share(group) = step.action else continue
    has_resting_peer = state.any(
      (mount, now) => now == :shared(group)
        and not steps[at + 1..].any(later => later.mount == mount)
    )
    if goal[step.mount] == :slave(group) and (has_resting_peer or ties.outside.has(group)) {
      found.push(step.mount)
    }
  }

  found
}

// Returns the fewest steps to each state that can be reached, by a breadth-first search that keeps
// track of the feeds. A state goes by its mounts' propagation, in order.
pub fn distances_with_feeds(
  start: State,
  steps: [Step],
  ties: Ties,
) -> Map<List<Propagation>, Int> {
  var queue: List<(World, Int)> = [(World.of(start, ties), 0)], next = 0
  var seen = Set<(List<Propagation>, List<Text>)>(), found = Map<List<Propagation>, Int>()
  while next < queue.size {
    (world, distance) = queue[next]
    next += 1
    _ = found.get_or_insert(world.state.values(), distance)
    for reached in steps.filter_map(step => world.after(step, ties)) {
      key = (reached.state.values(), reached.fed)
      if seen.has(key) { continue }
      seen.add(key)
      queue.push((reached, distance + 1))
    }
  }

  found
}

// For each state, returns the positions of the states that one step can turn it into.
pub fn neighbors(states: [State], steps: [Step], ties: Ties = Ties.empty()) -> List<List<Int>> {
  var positions = Map<List<Propagation>, Int>()
  for position, state in states { positions[state.values()] = position }
  states.map(
    state => steps
      .filter_map(step => after(state, step, ties))
      .map(next => positions[next.values()])
  )
}

// Returns the fewest steps from one state to each that it can reach, by a breadth-first search.
pub fn distances(neighbors: [List<Int>], from: Int) -> Map<Int, Int> {
  var found = Map.of_pairs([(from, 0)]), next = 0
  while next < found.size {
    distance = found.value_at(next)
    for neighbor in neighbors[found.key_at(next)] {
      _ = found.get_or_insert(neighbor, distance + 1)
    }

    next += 1
  }

  found
}

// In these tests, a table's label is one character.
pub fn table_of(step: Step) -> Text { step.mount[..1] }

// Returns the labels that the steps' headings would have.
pub fn visits_of(steps: [Step]) -> Text {
  var visits = steps.map(table_of)
  visits.dedup()
  visits.join("")
}

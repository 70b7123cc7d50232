// Puts the changes in a legal order.
//
// A mount that changes first *moves*: it becomes private, or a peer in the group that it's to share
// with or receive from. Those that are to be slaves are demoted at the very end, when every group
// has its peers. So the only thing that can hold up a move is a slave that stays as it is, since
// the last peer of its group can't leave until another has come.
import graph
import ./bound { RingGroup, Rings }
import ./model { Propagation, State, Step }

type Schedule {
  steps: List<Step> = [],
  // For each group that would be left with slaves and no peer, the moves that wait for a new one.
  waiting: Map<Text, List<Step>> = Map(),
}

// `rings` is the reason why there are more steps than the mounts would each need alone.
pub data Proposal { steps: List<Step>, rings: Rings }

pub fn propose(start: State, goal: State) -> Proposal {
  var kept_slaves = Map<Text, Text>(), keeps_a_peer = Set<Text>()
  for mount, current in start {
    if move(current, goal[mount]) is not none { continue }
    match current {
      :shared(group) => keeps_a_peer.add(group)
      :slave(group) => _ = kept_slaves.get_or_insert(group, mount)
      :private => {}
    }
  }

  // Peers move after the others, so that no slave that's about to leave is still in their way.
  var schedule = Schedule {}, others = List<Step>(), peers = List<Step>()
  for mount, current in start {
    action = move(current, goal[mount]) else continue
    step = Step { mount, action }
    match current {
      :shared(group) if kept_slaves.has(group) and not keeps_a_peer.has(group) =>
        schedule.waiting.get_or_insert(group, []).push(step)
      :shared(_) => peers.push(step)
      :slave(_) | :private => others.push(step)
    }
  }

  schedule.add(others + peers)
  cycles = schedule.cycles()
  for cycle in cycles { schedule.send_spare_peer(cycle) }
  rings = cycles.filter(cycle => schedule.waiting.has(cycle[0]))
  evidence = schedule.describe_rings(rings, kept_slaves)
  schedule.break_rings(rings, kept_slaves)

  for mount, current in start {
    if goal[mount] is :slave(_) and goal[mount] != current {
      schedule.steps.push(Step { mount, action: :slave })
    }
  }

  Proposal { steps: schedule.steps, rings: evidence }
}

// Returns none if the mount is already as it should be, or only has to be demoted.
fn move(current: Propagation, wanted: Propagation) -> model.Action? {
  if current == wanted { return none }
  match wanted {
    :shared(group) | :slave(group) => if current == :shared(group) { none } else { :share(group) }
    :private => :private
  }
}

// Adds the steps, and then all the moves that were waiting for them, directly or not.
fn Schedule.add(edit self, steps: [Step]) {
  var next = @steps.size
  @steps.extend(steps)
  while next < @steps.size {
    if @steps[next].action is :share(group) and @waiting.swap_remove(group) is some(freed) {
      @steps.append(freed)
    }

    next += 1
  }
}

// Returns the sets of groups that are all waiting for one another's peers.
fn Schedule.cycles(self) -> List<List<Text>> {
  var edges = List<(Text, Text)>()
  for from, steps in @waiting {
    for step in steps {
      if step.action is :share(to) and @waiting.has(to) { edges.push((from, to)) }
    }
  }

  graph.strongly_connected_components(@waiting.keys(), edges).filter(groups => groups.size > 1)
}

// A waiting group only has to hold on to one peer. If it has another that's bound for a group in
// the same cycle, sending that one first frees the whole cycle.
fn Schedule.send_spare_peer(edit self, cycle: [Text]) {
  groups = Set.of(cycle)
  for group in cycle {
    edit steps = @waiting.get(group) else return
    if steps.size == 1 { continue }
    spare = steps.find_where(step => step.action is :share(to) and groups.has(to))
      else panic("each group of a cycle has a peer that's bound for another")
    step = steps.remove(spare)
    @add([step])
    return
  }
}

// A *ring* is a cycle in which every group has just one peer, and that no other mount is going to
// join. It takes a stand-in, who joins one of its groups for a moment. One stand-in visits them
// all.
fn Schedule.break_rings(edit self, rings: [List<Text>], kept_slaves: Map<Text, Text>) {
  last_ring = rings.last() else return

  // A mount that has to move anyway can make the visits on its way. Failing that, a slave of the
  // last group that's visited has the shortest way back.
  last_step = @steps.pop() else Step { mount: kept_slaves[last_ring[0]], action: :slave }
  for ring in rings {
    @add([Step { mount: last_step.mount, action: :share(ring[0]) }])
  }

  @steps.push(last_step)
}

fn Schedule.describe_rings(self, rings: [List<Text>], kept_slaves: Map<Text, Text>) -> Rings {
  var described = Rings {}
  for ring in rings {
    described.intact.add(ring[0])
    for group in ring {
      described.groups[group] = RingGroup {
        ring: ring[0],
        peer: @waiting[group][0].mount,
        slave: kept_slaves[group],
      }
    }
  }

  described
}

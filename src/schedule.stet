// Puts the changes in a legal order.
//
// The moves (see moves.stet) come first. Mounts that are to be slaves are demoted at the very end,
// when every group has its peers. So the only thing that can hold up a move is a held group.
import ./bound { RingGroup, Rings }
import ./model { Action, State, Step }
import ./moves { Moves, move }

type Schedule {
  steps: List<Step> = [],
  pending: Map<Text, Action>,  // the moves that haven't been made, by mount
  waiting: Set<Text>,          // the held groups that no move has joined
}

// `rings` is the reason why there are more steps than the mounts would each need alone.
pub data Proposal { steps: List<Step>, rings: Rings }

pub fn propose(start: State, goal: State) -> Proposal {
  moves = Moves.of(start, goal)
  var schedule = Schedule.new(moves)
  schedule.send_free_mounts(moves)
  schedule.send_spare_peers(moves)
  (trails, rings) = find_rings(moves, schedule.waiting)
  schedule.break_rings(moves, trails)
  schedule.demote(moves)
  Proposal { steps: schedule.steps, rings }
}

fn Schedule.new(moves: Moves) -> Schedule {
  var pending = Map<Text, Action>()
  for mount, current in moves.start {
    if move(current, moves.goal[mount]) is some(action) { pending[mount] = action }
  }

  Schedule { pending, waiting: Set.of(moves.held_peers.keys()) }
}

// Makes the mount's move, if it's pending, and then all that were waiting for it, directly or not.
fn Schedule.send(edit self, moves: Moves, first: Text) {
  var ready: List<Text> = [first], next = 0
  while next < ready.size {
    mount = ready[next]
    next += 1
    action = @pending.swap_remove(mount) else continue
    @steps.push(Step { mount, action })
    if action is :share(group) and @waiting.swap_remove(group) {
      ready.extend(moves.held_peers[group])
    }
  }
}

// Peers move after the others, so that no slave that's about to leave is still in their way.
fn Schedule.send_free_mounts(edit self, moves: Moves) {
  for mount, current in moves.start {
    if current is not :shared(_) { @send(moves, mount) }
  }

  for mount, current in moves.start {
    if current is :shared(group) and not moves.held_peers.has(group) { @send(moves, mount) }
  }
}

// A waiting group only has to hold on to one peer. If it has more, so does the group at which its
// trail closes, which can therefore send one ahead.
fn Schedule.send_spare_peers(edit self, moves: Moves) {
  for group, peers in moves.held_peers {
    if peers.size > 1 and @waiting.has(group) {
      @free_trail(moves, moves.trail_from(group, proof_only(@waiting)))
    }
  }
}

fn Schedule.free_trail(edit self, moves: Moves, trail: [Text]) {
  @send(moves, moves.replacements[trail[trail.size - 1]])
}

// A *ring* is a cycle in which every group has just one peer, and that no other mount is going to
// join. By now, every waiting group is in one.
fn find_rings(moves: Moves, waiting: Set<Text>) -> (List<List<Text>>, Rings) {
  var trails = List<List<Text>>(), rings = Rings {}
  for first, _ in moves.held_peers {
    if not waiting.has(first) or rings.groups.has(first) { continue }
    trail = moves.trail_from(first, proof_only(waiting))
    rings.intact.add(first)
    for group in trail {
      rings.groups[group] = RingGroup {
        ring: first,
        peer: moves.held_peers[group][0],
        slave: moves.kept_slaves[group],
      }
    }

    trails.push(trail)
  }

  (trails, rings)
}

// A ring takes a stand-in, who joins one of its groups for a moment. One stand-in visits them all.
fn Schedule.break_rings(edit self, moves: Moves, rings: [List<Text>]) {
  last_ring = rings.last() else return

  // A mount that has to move anyway can make the visits on its way. Failing that, a slave of the
  // last group that's visited has the shortest way back.
  last_step = @steps.pop() else Step { mount: moves.kept_slaves[last_ring[0]], action: :slave }
  for ring in rings {
    @steps.push(Step { mount: last_step.mount, action: :share(ring[0]) })
    @free_trail(moves, ring)
  }

  @steps.push(last_step)
}

fn Schedule.demote(edit self, moves: Moves) {
  for mount, current in moves.start {
    wanted = moves.goal[mount]
    if wanted is :slave(_) and wanted != current { @steps.push(Step { mount, action: :slave }) }
  }
}

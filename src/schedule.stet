// Puts the changes in a legal order.
//
// The moves (see moves.stet) come first. Mounts that are to be slaves are demoted at the very end,
// when every group has its peers. So the only thing that can hold up a move is a held group.
// demotions.stet later moves up those that needn't have waited.
import ./bound { LockedRings }
import ./model { Action, Propagation, State, Step }
import ./moves { Moves, FreePeer, move, move_of, passes_along }
import ./rings {
  are_all_locked, are_all_in_rings, are_rings, covers, find_locked_rings, only_rings_move,
}
import ./route { Route, has_no_receivers, has_other_peer }
import ./ties { Ties }

type Schedule {
  route: Route,
  pending: Map<Text, Action>,  // the moves that haven't been made, by mount
  waiting: Set<Text>,          // the held groups that no move has joined
  stand_in: ProofOnly<Text?> = proof_only(none),
}

// `locked_rings` are the reason why there are more steps than the mounts would each need alone.
// `open_rings` cost no step, and are as lasting.stet has them.
pub data Proposal { steps: List<Step>, locked_rings: LockedRings, open_rings: Map<Text, Text> }

// Only the first group of an open ring is ever emptied, of those in `lasting`.
pub fn propose(start: State, goal: State, ties: Ties, lasting: Set<Text>) -> Proposal {
  proved require model.is_sound(SpecMap.of(start), ties), model.is_sound(SpecMap.of(goal), ties)
  proved require model.have_same_mounts(start, goal), model.respects_feeds(start, goal, ties)
  proved require every group: Text {
    not lasting.has(group) or model.is_lasting(start, goal, group)
  }

  claim model.leads_to(SpecMap.of(start), result.steps, SpecMap.of(goal), ties)
  claim result.locked_rings.are_real(start, goal, ties)
  claim result.steps.size
    == bound.steps_left(SpecMap.of(start), SpecMap.of(goal), result.locked_rings)
  claim model.takes_at_least(start, goal, result.steps.size, ties)
  claim model.spares_bystanders(start, goal, result.steps)
  claim every step in result.steps { model.has_known_names(step, goal) }
  claim every group: Text {
    not result.open_rings.has(group) or model.is_in_ring(start, goal, group)
  }

  claim every group: Text {
    if lasting.has(group) and not result.open_rings.has(group) {
      model.always_has_peer(SpecMap.of(start), result.steps, group, ties)
    }
  }

  moves = Moves.of(start, goal, ties, lasting)
  var schedule = Schedule.new(moves)
  schedule.send_free_mounts(moves)
  schedule.send_spare_peers(moves)
  open_rings = schedule.turn_open_rings(moves)
  (trails, locked_rings) = find_locked_rings(moves, schedule.waiting)
  prove schedule.route.steps.is_empty() == only_rings_move(moves, schedule.waiting)
  schedule.break_locked_rings(moves, trails)
  demote(edit schedule.route, moves)
  proof bound.is_lower_bound(start, goal, locked_rings, ties)
  proof own_steps_add_up(moves)
  proof route.leads_to(schedule.route, SpecMap.of(goal))
  Proposal { steps: schedule.route.steps, locked_rings, open_rings }
}

fn Schedule.new(moves: Moves) -> Schedule {
  claim result.is_valid(moves), result.holds_back_peers(moves), result.stand_in is none
  claim result.route.steps.is_empty(), result.pending.size == move_count(moves)
  claim identical(result.route.lasting, moves.lasting)

  var pending = Map<Text, Action>()
  for mount, current in moves.start {
    invariant every each: Text {
      pending.get(each)
        == if _rest.has(each) { none } else { move_of(moves.start, moves.goal, each) }
    }

    if move(current, moves.goal[mount]) is some(action) { pending[mount] = action }
  }

  Schedule {
    route: Route.new(moves.start, moves.ties, moves.lasting),
    pending,
    waiting: Set.of(moves.held_peers.keys()),
  }
}

// Makes the mount's move, if it's pending, and then all that were waiting for it, directly or not.
fn Schedule.send(edit self, moves: Moves, first: Text) {
  proved require @is_valid(moves), @holds_back_peers(moves)
  proved require not @pending.has(first) or @route.can_leave(first)
  claim @is_valid(moves), @follows(old self), not @pending.has(first)
  claim every mount: Text {
    if moves.start.get(mount) is some(:shared(group)) and moves.held_peers.has(group) {
      @pending.has(mount) == (mount != first and @waiting.has(group))
    }
  }

  var ready: List<Text> = [first], next = 0
  while next < ready.size {
    invariant @is_valid(moves), @follows(old self), 0 <= next <= ready.size
    invariant ready.size > 0, ready[0] == first
    invariant if next == 0 { identical(self, old self) and ready.size == 1 }
    invariant every i in 0..next { not @pending.has(ready[i]) }
    invariant every i in 1..ready.size {
      moves.start.get(ready[i]) is some(:shared(group))
        and not @waiting.has(group)
        and @has_settled_peer(group)
    }

    invariant every mount: Text {
      if moves.start.get(mount) is some(:shared(group)) and moves.held_peers.has(group) {
        if @waiting.has(group) {
          mount == first or @pending.has(mount)
        } else {
          not @pending.has(mount) or ready.has(mount)
        }
      }
    }

    decreases (@pending.size, ready.size - next)

    mount = ready[next]
    next += 1
    proof can_move(self, moves, mount)
    action = @pending.swap_remove(mount) else continue
    @route.push(Step { mount, action })
    if action is :share(group) and @waiting.swap_remove(group) {
      // Only held groups wait, so the lookup can't fail.
      prove moves.held_peers.has(group)
      ready.extend(moves.held_peers[group])
    }
  }
}

// Peers move after the others, so that no slave that's about to leave is still in their way. For
// the same reason, a fed group's peers move before its feeder's.
fn Schedule.send_free_mounts(edit self, moves: Moves) {
  proved require @is_valid(moves), @holds_back_peers(moves), @stand_in is none
  claim @is_stuck(moves), @follows(old self)

  for mount, current in moves.start {
    invariant @is_valid(moves), @holds_back_peers(moves), @follows(old self)
    invariant every each: Text {
      if @pending.has(each) { _rest.has(each) or moves.start.get(each) is some(:shared(_)) }
    }

    if current is not :shared(_) { @send(moves, mount) }
  }

  peers = moves.free_peers()
  for done, peer in peers {
    invariant @is_valid(moves), @holds_back_peers(moves), @follows(old self)
    invariant every each: Text {
      if @pending.has(each) { moves.start.get(each) is some(:shared(_)) }
    }

    invariant every i in 0..done { not @pending.has(peers[i].mount) }

    prove every each: Text {
      if @pending.has(each) and moves.start.get(each) is some(:shared(group)) {
        moves.held_peers.has(group) or moves.ties.depth(group) <= peer.depth
      }
    }

    proof is_free_to_leave(self, moves, peer)
    @send(moves, peer.mount)
  }
}

// A waiting group only has to hold on to one peer. If it has more, so does the group at which its
// trail closes, which can therefore send one ahead.
fn Schedule.send_spare_peers(edit self, moves: Moves) {
  proved require @is_stuck(moves)
  claim @is_stuck(moves), @follows(old self)
  claim every group: Text {
    if @waiting.has(group) { moves.held_peers[group].size == 1 }
  }

  for group, peers in moves.held_peers {
    invariant @is_stuck(moves), @follows(old self)
    invariant every each: Text {
      if @waiting.has(each) { _rest.has(each) or moves.held_peers[each].size == 1 }
    }

    if peers.size > 1 and @waiting.has(group) {
      trail = moves.trail_from(group, proof_only(@waiting))
      prove moves.source(trail[trail.size - 1]) is some(closing)
        and @route.state.get(moves.held_peers[closing][0]) == :shared(closing)
        and @route.state.get(moves.held_peers[closing][1]) == :shared(closing)
      @free_trail(moves, trail)
    }
  }
}

// Only rings are left by now. A group that keeps no slave lets its peer go first, and is empty
// until its ring has turned. Returns each group of those open rings, with the one that went first.
fn Schedule.turn_open_rings(edit self, moves: Moves) -> Map<Text, Text> {
  proved require @is_stuck(moves), @stand_in is none, are_all_in_rings(moves, @waiting)
  claim @is_stuck(moves), @stand_in is none, are_all_in_rings(moves, @waiting)
  claim are_all_locked(moves, @waiting)
  claim @route.steps.size + @pending.size == old @route.steps.size + old @pending.size
  claim every group: Text {
    not result.has(group) or model.is_in_ring(moves.start, moves.goal, group)
  }

  claim every group: Text {
    @route.lasting.has(group) or result.has(group) or not (old @route).lasting.has(group)
  }

  proof rings.are_in_rings(moves, @waiting)
  var turned = Map<Text, Text>()
  for first, _ in moves.held_peers {
    invariant @is_stuck(moves), @stand_in is none
    invariant @route.steps.size + @pending.size == old @route.steps.size + old @pending.size
    invariant every group: Text {
      if @waiting.has(group) or turned.has(group) { (old @waiting).has(group) }
    }

    invariant every group: Text {
      if @waiting.has(group) { _rest.has(group) or moves.staying_slaves.has(group) }
    }

    invariant every group: Text {
      @route.lasting.has(group) or turned.has(group) or not (old @route).lasting.has(group)
    }

    if not @waiting.has(first) or moves.staying_slaves.has(first) { continue }
    ring = moves.trail_from(first, proof_only(@waiting))
    @route.give_up(first)
    prove has_no_receivers(@route.state, first, moves.ties)
    @free_trail(moves, ring)
    spec earlier = turned
    for done, group in ring {
      invariant every each: Text {
        turned.has(each) == (earlier.has(each) or ring[..done].has(each))
      }

      turned[group] = first
    }
  }

  turned
}

fn Schedule.free_trail(edit self, moves: Moves, trail: [Text]) {
  proved require @is_stuck(moves), moves.is_trail(trail)
  proved require moves.source(trail[trail.size - 1]) is some(closing)
    and (not @waiting.has(closing) or @route.can_leave(moves.replacements[trail[trail.size - 1]]))
  claim @is_stuck(moves), @follows(old self)
  claim every group in trail { not @waiting.has(group) }

  @send(moves, moves.replacements[trail[trail.size - 1]])

  // The last group has its replacement, and a group only waits while its source does.
  prove not @waiting.has(trail[trail.size - 1])
  prove every i in 1..trail.size { not @waiting.has(trail[i - 1]) or @waiting.has(trail[i]) }
  prove every i in 0..trail.size { not @waiting.has(trail[i]) } by {
    passes_along(trail, group => @waiting.has(group), i, trail.size - 1)
  }
}

// A locked ring takes a stand-in, who joins one of its groups for a moment. One stand-in visits
// them all.
fn Schedule.break_locked_rings(edit self, moves: Moves, trails: [List<Text>]) {
  proved require @is_stuck(moves), @stand_in is none
  proved require are_rings(moves, trails, @waiting), covers(trails, @waiting)
  proved require are_all_locked(moves, @waiting)
  claim @is_valid(moves), identical(@route.lasting, (old @route).lasting)
  claim if @stand_in is some(mount) {
    move_of(moves.start, moves.goal, mount) is not none or moves.start.get(mount) is some(:slave(_))
  }

  claim every mount: Text { @route.state.get(mount) == moved(moves, mount) }
  claim @route.steps.size
    == old @route.steps.size
      + old @pending.size
      + trails.size
      + Int(trails.size > 0 and (old @route).steps.is_empty())

  prove trails.size > 0 or @pending.is_empty()
  last_ring = trails.last() else return

  // A mount that has to move anyway can make the visits on its way. Failing that, a slave of the
  // last group that's visited has the shortest way back.
  last_step = @route.pop() else Step { mount: moves.staying_slaves[last_ring[0]], action: :slave }
  stand_in = last_step.mount
  @stand_in = proof_only(stand_in)
  spec first_state = @route.state.get(stand_in)
  prove first_state == moves.start.get(stand_in), not (old @pending).has(stand_in)
  spec planned = @route.steps.size + @pending.size
  for done, ring in trails {
    invariant @route.steps.size + @pending.size == planned + done
    invariant @is_stuck(moves),
      @stand_in == stand_in,
      identical(@route.lasting, (old @route).lasting)
    invariant every group: Text { not @waiting.has(group) or (old @waiting).has(group) }
    invariant every trail in trails[..done] {
      every group in trail { not @waiting.has(group) }
    }

    invariant if done == 0 {
      @route.state.get(stand_in) == first_state and @route.can_leave(stand_in)
    } else {
      @route.state.get(stand_in) == :shared(trails[done - 1][0])
        and has_other_peer(@route.state, trails[done - 1][0], stand_in, moves.ties)
    }

    @visit(moves, stand_in, ring)
  }

  prove every group: Text { not @waiting.has(group) }
  prove @pending.is_empty()
  @route.push(last_step)
}

fn Schedule.visit(edit self, moves: Moves, stand_in: Text, ring: [Text]) {
  proved require @is_stuck(moves), @stand_in == stand_in, moves.start.has(stand_in)
  proved require moves.is_trail(ring), moves.source(ring[ring.size - 1]) == ring[0]
  proved require moves.held_peers.has(ring[0]), @route.can_leave(stand_in)
  proved require @route.state.get(stand_in) is some(now) and now != :shared(ring[0])
  proved require moves.replacements[ring[0]] != stand_in,
    moves.replacements[ring[ring.size - 1]] != stand_in
  claim @is_stuck(moves), @stand_in == stand_in, identical(@route.lasting, (old @route).lasting)
  claim every group: Text { not @waiting.has(group) or (old @waiting).has(group) }
  claim @route.steps.size + @pending.size == old @route.steps.size + old @pending.size + 1
  claim every group in ring { not @waiting.has(group) }
  claim @route.state.get(stand_in) == :shared(ring[0]),
    has_other_peer(@route.state, ring[0], stand_in, moves.ties)

  @route.push(Step { mount: stand_in, action: :share(ring[0]) })
  @free_trail(moves, ring)
  prove moves.source(ring[0]) == ring[if ring.size > 1 { 1 } else { 0 }]
  prove @route.state.get(moves.replacements[ring[0]]) == :shared(ring[0])
}

fn demote(edit route: Route, moves: Moves) {
  proved require identical(route.ties, moves.ties)
  proved require every mount: Text { route.state.get(mount) == moved(moves, mount) }
  claim every mount: Text { route.state.get(mount) == moves.goal.get(mount) }
  claim identical(route.start, (old route).start), identical(route.ties, (old route).ties)
  claim identical(route.lasting, (old route).lasting)
  claim route.steps.size == (old route).steps.size + demotion_count(moves)
  claim every step in route.steps {
    (old route).steps.has(step)
      or (step.action is :slave and moves.start.get(step.mount) != moves.goal.get(step.mount))
  }

  for mount, current in moves.start {
    invariant identical(route.start, (old route).start), identical(route.ties, (old route).ties)
    invariant identical(route.lasting, (old route).lasting)
    invariant every each: Text {
      route.state.get(each)
        == if _rest.has(each) { moved(moves, each) } else { moves.goal.get(each) }
    }

    wanted = moves.goal[mount]
    if wanted is :slave(group) and wanted != current {
      proof has_final_peer(route, moves, mount, group)
      route.push(Step { mount, action: :slave })
    }
  }
}

// The rest is for the proof.

spec fn move_count(moves: Moves) -> Int {
  moves.start.entry_list().count(entry => move_of(moves.start, moves.goal, entry.key) is not none)
}

spec fn demotion_count(moves: Moves) -> Int {
  moves.start.entry_list().count(
    entry => moves.goal.get(entry.key) is some(:slave(_))
      and moves.goal.get(entry.key) != entry.value
  )
}

proof fn own_steps_add_up(moves: Moves) {
  claim bound.all_own_steps(SpecMap.of(moves.start), SpecMap.of(moves.goal))
    == move_count(moves) + demotion_count(moves)
}

// A peer that the goal gives the slave's group is in place by the time of the demotions.
proof fn has_final_peer(route: Route, moves: Moves, slave: Text, group: Text) {
  require identical(route.ties, moves.ties), moves.goal.get(slave) == :slave(group)
  require every mount: Text {
    route.state.get(mount) == moved(moves, mount) or route.state.get(mount) == moves.goal.get(mount)
  }

  claim has_other_peer(route.state, group, slave, route.ties)
}

// What the mount is after its move, and before its demotion.
spec fn moved(moves: Moves, mount: Text) -> Propagation? {
  match move_of(moves.start, moves.goal, mount) {
    some(:share(group)) => :shared(group)
    some(_) => :private
    none => moves.start.get(mount)
  }
}

// Each mount but the stand-in is where `pending` says, and no move has joined a waiting group.
spec fn Schedule.is_valid(self, moves: Moves) -> Bool {
  are_placed = every mount: Text {
    if @pending.get(mount) is some(action) {
      move_of(moves.start, moves.goal, mount) == action
        and @route.state.get(mount) == moves.start.get(mount)
        and @stand_in != mount
    } else {
      @stand_in == mount or @route.state.get(mount) == moved(moves, mount)
    }
  }

  stand_in_is_no_staying_peer = if @stand_in is some(mount) {
    move_of(moves.start, moves.goal, mount) is not none or moves.start.get(mount) is some(:slave(_))
  } else {
    true
  }

  are_awaited = every mount: Text {
    if move_of(moves.start, moves.goal, mount) is some(:share(group)) and @waiting.has(group) {
      @pending.has(mount)
    }
  }

  // Until there's a stand-in, no mount takes two steps, so the last one came straight from the
  // start.
  last_step_is_first = if @stand_in is none and @route.steps.last() is some(last) {
    @route.previous_state().get(last.mount) == moves.start.get(last.mount)
  } else {
    true
  }

  identical(@route.start, SpecMap.of(moves.start))
    and identical(@route.ties, moves.ties)
    and (every group: Text { not @route.lasting.has(group) or moves.lasting.has(group) })
    and are_placed
    and stand_in_is_no_staying_peer
    and are_awaited
    and last_step_is_first
    and (every step in @route.steps { model.has_known_names(step, moves.goal) })
    and (every group: Text { not @waiting.has(group) or moves.held_peers.has(group) })
    and every step in @route.steps {
      @stand_in == step.mount
        or (move_of(moves.start, moves.goal, step.mount) is not none
          and not @pending.has(step.mount))
    }
}

// A held group has all its peers while it's waiting, and none of them afterward.
spec fn Schedule.holds_back_peers(self, moves: Moves) -> Bool {
  every mount: Text {
    if moves.start.get(mount) is some(:shared(group)) and moves.held_peers.has(group) {
      @pending.has(mount) == @waiting.has(group)
    }
  }
}

// All that's left is the peers of groups that wait for one another.
spec fn Schedule.is_stuck(self, moves: Moves) -> Bool {
  @is_valid(moves)
    and @holds_back_peers(moves)
    and moves.is_closed(@waiting)
    and every mount: Text {
      if @pending.has(mount) {
        moves.start.get(mount) is some(:shared(group)) and moves.held_peers.has(group)
      }
    }
}

// Since `earlier`, some pending moves have been made, at one step each, and nothing else.
spec fn Schedule.follows(self, earlier: Schedule) -> Bool {
  @route.steps.size + @pending.size == earlier.route.steps.size + earlier.pending.size
    and @stand_in == earlier.stand_in
    and identical(@route.lasting, earlier.route.lasting)
    and (every group: Text { not @waiting.has(group) or earlier.waiting.has(group) })
    and every mount: Text {
      earlier.pending.has(mount)
        or (not @pending.has(mount) and @route.state.get(mount) == earlier.route.state.get(mount))
    }
}

spec fn Schedule.has_settled_peer(self, group: Text) -> Bool {
  any peer: Text {
    not @pending.has(peer) and @route.state.get(peer) == :shared(group)
  }
}

// Once all that's deeper has moved, a peer of a group that isn't held leaves nobody behind.
proof fn is_free_to_leave(schedule: Schedule, moves: Moves, peer: FreePeer) {
  require schedule.is_valid(moves), schedule.stand_in is none, moves.is_free_peer(peer)
  require every each: Text {
    if schedule.pending.has(each) {
      moves.start.get(each) is some(:shared(group))
        and (moves.held_peers.has(group) or moves.ties.depth(group) <= peer.depth)
    }
  }

  claim not schedule.pending.has(peer.mount) or schedule.route.can_leave(peer.mount)
}

// Any group that a pending move joins has its feeder, so all that can stop the move is its leaving.
proof fn can_move(schedule: Schedule, moves: Moves, mount: Text) {
  require schedule.is_valid(moves)
  require not schedule.pending.has(mount) or schedule.route.can_leave(mount)
  claim if schedule.pending.get(mount) is some(action) {
    schedule.route.can_take(Step { mount, action })
      and model.has_known_names(Step { mount, action }, moves.goal)
  }
}

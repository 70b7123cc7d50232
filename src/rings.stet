// Finds the locked rings (see model.stet). They're the groups that are still waiting once nothing
// else can move, and the open rings have been turned.
import ./bound { RingGroup, LockedRings }
import ./model
import ./moves { Moves, move_of, passes_along }

// Returns each locked ring's trail, and the same rings as bound.stet takes them.
pub fn find_locked_rings(moves: Moves, waiting: Set<Text>) -> (List<List<Text>>, LockedRings) {
  proved require are_all_in_rings(moves, waiting), are_all_locked(moves, waiting)
  claim are_rings(moves, result.0, waiting), covers(result.0, waiting)
  claim result.1.are_real(moves.start, moves.goal, moves.ties),
    result.1.intact.size == result.0.size
  claim result.1.need_volunteer(SpecMap.of(moves.start), SpecMap.of(moves.goal))
    == (result.0.size > 0 and only_rings_move(moves, waiting))

  var trails = List<List<Text>>(), locked = LockedRings {}
  for first, _ in moves.held_peers {
    invariant every trail in trails { locked.groups.has(trail[0]) }
    invariant every group: Text {
      if locked.groups.has(group) {
        any trail in trails { trail.has(group) }
      }
    }

    invariant every group: Text {
      if waiting.has(group) { _rest.has(group) or locked.groups.has(group) }
    }

    if not waiting.has(first) or locked.groups.has(first) { continue }
    trail = moves.trail_from(first, proof_only(waiting))
    add_locked_ring(edit locked, moves, trail, proof_only(waiting))
    trails.push(trail)
  }

  proof are_stuck(moves, locked, waiting)
  (trails, locked)
}

fn add_locked_ring(
  edit locked: LockedRings,
  moves: Moves,
  trail: [Text],
  waiting: ProofOnly<Set<Text>>,
) {
  proved require are_all_in_rings(moves, waiting), describes(moves, locked, waiting)
  proved require is_ring(moves, trail, waiting), not locked.groups.has(trail[0])
  proved require are_all_locked(moves, waiting)
  claim describes(moves, locked, waiting), locked.intact.size == (old locked).intact.size + 1
  claim every group: Text {
    locked.groups.has(group) == ((old locked).groups.has(group) or trail.has(group))
  }

  // Each group's peer is bound for the one before it in the trail.
  prove every i in 0..trail.size { destination(moves, trail[i]) is some(to) and trail.has(to) } by {
    only_peer(moves, trail[if i == 0 { trail.size - 1 } else { i - 1 }], trail[i])
  }

  // A ring's only peers are bound for that ring, so this trail can't run into an earlier one.
  prove every i in 0..trail.size { not locked.groups.has(trail[i]) } by {
    prove every j in 1..trail.size { destination(moves, trail[j]) == trail[j - 1] } by {
      only_peer(moves, trail[j - 1], trail[j])
    }

    passes_along(trail, group => not locked.groups.has(group), 0, i)
  }

  locked.intact.add(trail[0])
  spec named = locked.intact
  for done, group in trail {
    invariant identical(locked.intact, named)
    invariant every each: Text {
      locked.groups.get(each)
        == if trail[..done].has(each) {
          some(ring_group(moves, trail[0], each))
        } else {
          (old locked).groups.get(each)
        }
    }

    locked.groups[group] = ring_group(moves, trail[0], group)
  }
}

fn ring_group(moves: Moves, ring: Text, group: Text) -> RingGroup {
  RingGroup { ring, peer: moves.held_peers[group][0], slave: moves.staying_slaves[group] }
}

// The rest is for the proof.

// True if the groups wait for one another, have one peer each, and get no mount from elsewhere.
pub spec fn are_all_in_rings(moves: Moves, waiting: Set<Text>) -> Bool {
  moves.is_closed(waiting)
    and (every group: Text { not waiting.has(group) or moves.held_peers[group].size == 1 })
    and every mount: Text {
      if move_of(moves.start, moves.goal, mount) is some(:share(to)) and waiting.has(to) {
        moves.start.get(mount) is some(:shared(from)) and waiting.has(from)
      }
    }
}

pub spec fn are_all_locked(moves: Moves, waiting: Set<Text>) -> Bool {
  every group: Text { not waiting.has(group) or moves.staying_slaves.has(group) }
}

pub proof fn are_in_rings(moves: Moves, waiting: Set<Text>) {
  require are_all_in_rings(moves, waiting)
  claim model.trade_only_peers(moves.start, moves.goal, waiting)
  claim every group: Text {
    not waiting.has(group) or model.is_in_ring(moves.start, moves.goal, group)
  }
}

pub spec fn only_rings_move(moves: Moves, waiting: Set<Text>) -> Bool {
  every mount: Text {
    if move_of(moves.start, moves.goal, mount) is not none {
      moves.start.get(mount) is some(:shared(group)) and waiting.has(group)
    }
  }
}

pub spec fn is_ring(moves: Moves, trail: [Text], waiting: Set<Text>) -> Bool {
  moves.is_trail(trail)
    and moves.source(trail[trail.size - 1]) == trail[0]
    and every group in trail { waiting.has(group) }
}

pub spec fn are_rings(moves: Moves, trails: [List<Text>], waiting: Set<Text>) -> Bool {
  (every trail in trails { is_ring(moves, trail, waiting) })
    and every i in 1..trails.size { trails[i - 1][0] != trails[i][0] }
}

pub spec fn covers(trails: [List<Text>], waiting: Set<Text>) -> Bool {
  every group: Text {
    if waiting.has(group) {
      any trail in trails { trail.has(group) }
    }
  }
}

// The group that a group's first peer is bound for.
spec fn destination(moves: Moves, group: Text) -> Text? {
  peer = try (try moves.held_peers.get(group)).first()
  if move_of(moves.start, moves.goal, peer) is some(:share(to)) { to } else { none }
}

proof fn only_peer(moves: Moves, group: Text, source: Text) {
  require moves.source(group) == source, moves.held_peers.get(source) is some([_])
  claim destination(moves, source) == group

  prove moves.held_peers[source].has(moves.replacements[group])
}

// True if `locked` has only whole rings of waiting groups.
spec fn describes(moves: Moves, locked: LockedRings, waiting: Set<Text>) -> Bool {
  are_named = every ring: Text {
    if locked.intact.has(ring) {
      locked.groups.get(ring) is some(entry) and entry.ring == ring
    }
  }

  are_named and every group: Text {
    if locked.groups.get(group) is some(entry) {
      waiting.has(group)
        and locked.intact.has(entry.ring)
        and moves.held_peers.get(group) is some([peer])
        and entry.peer == peer
        and moves.staying_slaves.get(group) == entry.slave
        and destination(moves, group) is some(to)
        and locked.groups.get(to) is some(next)
        and next.ring == entry.ring
    }
  }
}

proof fn are_stuck(moves: Moves, locked: LockedRings, waiting: Set<Text>) {
  require are_all_in_rings(moves, waiting), describes(moves, locked, waiting)
  require every group: Text { locked.groups.has(group) == waiting.has(group) }
  claim locked.are_real(moves.start, moves.goal, moves.ties)
  claim locked.need_volunteer(SpecMap.of(moves.start), SpecMap.of(moves.goal))
    == (locked.intact.size > 0 and only_rings_move(moves, waiting))
}

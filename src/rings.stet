// Finds the rings among the groups that are still waiting when nothing else can move.
//
// A *ring* is a cycle in which every group has just one peer, and that no other mount is going to
// join.
import ./bound { RingGroup, Rings }
import ./model
import ./moves { Moves, move_of, passes_along }

// Returns each ring's trail, and the same rings as bound.stet takes them.
pub fn find_rings(moves: Moves, waiting: Set<Text>) -> (List<List<Text>>, Rings) {
  proved require are_all_in_rings(moves, waiting), all_keep_slaves(moves, waiting)
  claim are_rings(moves, result.0, waiting), covers(result.0, waiting)
  claim result.1.are_real(moves.start, moves.goal, moves.ties),
    result.1.intact.size == result.0.size
  claim result.1.need_volunteer(SpecMap.of(moves.start), SpecMap.of(moves.goal))
    == (result.0.size > 0 and only_rings_move(moves, waiting))

  var trails = List<List<Text>>(), rings = Rings {}
  for first, _ in moves.held_peers {
    invariant every trail in trails { rings.groups.has(trail[0]) }
    invariant every group: Text {
      if rings.groups.has(group) {
        any trail in trails { trail.has(group) }
      }
    }

    invariant every group: Text {
      if waiting.has(group) { _rest.has(group) or rings.groups.has(group) }
    }

    if not waiting.has(first) or rings.groups.has(first) { continue }
    trail = moves.trail_from(first, proof_only(waiting))
    add_ring(edit rings, moves, trail, proof_only(waiting))
    trails.push(trail)
  }

  proof are_stuck(moves, rings, waiting)
  (trails, rings)
}

fn add_ring(edit rings: Rings, moves: Moves, trail: [Text], waiting: ProofOnly<Set<Text>>) {
  proved require are_all_in_rings(moves, waiting), describes(moves, rings, waiting)
  proved require is_ring(moves, trail, waiting), not rings.groups.has(trail[0])
  proved require all_keep_slaves(moves, waiting)
  claim describes(moves, rings, waiting), rings.intact.size == (old rings).intact.size + 1
  claim every group: Text {
    rings.groups.has(group) == ((old rings).groups.has(group) or trail.has(group))
  }

  // Each group's peer is bound for the one before it in the trail.
  prove every i in 0..trail.size { destination(moves, trail[i]) is some(to) and trail.has(to) } by {
    only_peer(moves, trail[if i == 0 { trail.size - 1 } else { i - 1 }], trail[i])
  }

  // A ring's only peers are bound for that ring, so this trail can't run into an earlier one.
  prove every i in 0..trail.size { not rings.groups.has(trail[i]) } by {
    prove every j in 1..trail.size { destination(moves, trail[j]) == trail[j - 1] } by {
      only_peer(moves, trail[j - 1], trail[j])
    }

    passes_along(trail, group => not rings.groups.has(group), 0, i)
  }

  rings.intact.add(trail[0])
  spec named = rings.intact
  for done, group in trail {
    invariant identical(rings.intact, named)
    invariant every each: Text {
      rings.groups.get(each)
        == if trail[..done].has(each) {
          some(ring_group(moves, trail[0], each))
        } else {
          (old rings).groups.get(each)
        }
    }

    rings.groups[group] = ring_group(moves, trail[0], group)
  }
}

fn ring_group(moves: Moves, ring: Text, group: Text) -> RingGroup {
  RingGroup { ring, peer: moves.held_peers[group][0], slave: moves.kept_slaves[group] }
}

// The rest is for the proof.

// True if the groups wait for one another, have one peer each, and get no mount from elsewhere.
pub spec fn are_all_in_rings(moves: Moves, waiting: Set<Text>) -> Bool {
  moves.is_closed(waiting)
    and (every group: Text { not waiting.has(group) or moves.held_peers[group].size == 1 })
    and every mount: Text {
      if move_of(moves.start, moves.goal, mount) is some(:share(to)) and waiting.has(to) {
        moves.start.get(mount) is some(:shared(from)) and waiting.has(from)
      }
    }
}

pub spec fn all_keep_slaves(moves: Moves, waiting: Set<Text>) -> Bool {
  every group: Text { not waiting.has(group) or moves.kept_slaves.has(group) }
}

pub proof fn are_in_rings(moves: Moves, waiting: Set<Text>) {
  require are_all_in_rings(moves, waiting)
  claim model.trade_only_peers(moves.start, moves.goal, waiting)
  claim every group: Text {
    not waiting.has(group) or model.is_in_ring(moves.start, moves.goal, group)
  }
}

pub spec fn only_rings_move(moves: Moves, waiting: Set<Text>) -> Bool {
  every mount: Text {
    if move_of(moves.start, moves.goal, mount) is not none {
      moves.start.get(mount) is some(:shared(group)) and waiting.has(group)
    }
  }
}

pub spec fn is_ring(moves: Moves, trail: [Text], waiting: Set<Text>) -> Bool {
  moves.is_trail(trail)
    and moves.source(trail[trail.size - 1]) == trail[0]
    and every group in trail { waiting.has(group) }
}

pub spec fn are_rings(moves: Moves, trails: [List<Text>], waiting: Set<Text>) -> Bool {
  (every trail in trails { is_ring(moves, trail, waiting) })
    and every i in 1..trails.size { trails[i - 1][0] != trails[i][0] }
}

pub spec fn covers(trails: [List<Text>], waiting: Set<Text>) -> Bool {
  every group: Text {
    if waiting.has(group) {
      any trail in trails { trail.has(group) }
    }
  }
}

// The group that a group's first peer is bound for.
spec fn destination(moves: Moves, group: Text) -> Text? {
  peer = try (try moves.held_peers.get(group)).first()
  if move_of(moves.start, moves.goal, peer) is some(:share(to)) { to } else { none }
}

proof fn only_peer(moves: Moves, group: Text, source: Text) {
  require moves.source(group) == source, moves.held_peers.get(source) is some([_])
  claim destination(moves, source) == group

  prove moves.held_peers[source].has(moves.replacements[group])
}

// True if `rings` has only whole rings of waiting groups.
spec fn describes(moves: Moves, rings: Rings, waiting: Set<Text>) -> Bool {
  are_named = every ring: Text {
    if rings.intact.has(ring) { rings.groups.get(ring) is some(entry) and entry.ring == ring }
  }

  are_named and every group: Text {
    if rings.groups.get(group) is some(entry) {
      waiting.has(group)
        and rings.intact.has(entry.ring)
        and moves.held_peers.get(group) is some([peer])
        and entry.peer == peer
        and moves.kept_slaves.get(group) == entry.slave
        and destination(moves, group) is some(to)
        and rings.groups.get(to) is some(next)
        and next.ring == entry.ring
    }
  }
}

proof fn are_stuck(moves: Moves, rings: Rings, waiting: Set<Text>) {
  require are_all_in_rings(moves, waiting), describes(moves, rings, waiting)
  require every group: Text { rings.groups.has(group) == waiting.has(group) }
  claim rings.are_real(moves.start, moves.goal, moves.ties)
  claim rings.need_volunteer(SpecMap.of(moves.start), SpecMap.of(moves.goal))
    == (rings.intact.size > 0 and only_rings_move(moves, waiting))
}

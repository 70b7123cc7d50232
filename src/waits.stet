// Works out which of a plan's steps have to stay ahead of which.
//
// Only a peer that leaves can leave anyone with nothing to receive from. So in each group that
// loses all its peers, the last of them to go waits for the group's *receivers* (its slaves, and
// the peers of the groups that it feeds) to leave, or else for a new peer. A demotion waits for
// a *successor*, which is a new peer that stays, and so does a peer that's only passing through.
import ./model { Propagation, State, Step }
import ./ties { Ties }

// These are positions in the plan.
pub data Wait { earlier: Int, later: Int }

// The counts are of the snapshot's mounts that are still as they were.
type Group {
  peers: Int = 0,
  receivers: Int = 0,
  keeps_a_peer: Bool = false,
  departures: List<Int> = [],  // of receivers
  newcomer: Int? = none,
  successor: Int? = none,
}

// Any order of the steps that keeps to these waits is legal, and the plan's own order does.
pub fn find(start: State, steps: [Step], goal: State, ties: Ties) -> List<Wait> {
  var groups = count_members(start, goal, ties)
  var latest = Map<Text, Int>(), waits = List<Wait>()
  for at, step in steps {
    if latest.get(step.mount) is some(previous) {
      waits.push(Wait { earlier: previous, later: at })
      if steps[previous].action is :share(name) and groups[name].relief() is some(earlier) {
        waits.push(Wait { earlier, later: at })
      }
    } else {
      was = start[step.mount]
      if was is :shared(name) {
        for earlier in groups[name].lose_peer(step) { waits.push(Wait { earlier, later: at }) }
      }

      if source_of(was, ties) is some(name) {
        groups[name].receivers -= 1
        groups[name].departures.push(at)
      }
    }

    latest[step.mount] = at
    if step.action is :share(name) {
      edit group = groups.get_or_insert(name, Group {})
      if group.newcomer is none { group.newcomer = at }
      if group.successor is none and goal[step.mount] is :shared(kept) and kept == name {
        group.successor = at
      }
    }
  }

  waits
}

// Returns the step after which the group has a peer for good, unless it has had one all along.
fn Group.relief(self) -> Int? {
  if @keeps_a_peer { none } else { @successor }
}

// Takes away one of the snapshot's peers, and returns the steps that it waits for.
fn Group.lose_peer(edit self, step: Step) -> List<Int> {
  @peers -= 1
  if step.action is :slave {
    return if @relief() is some(earlier) { [earlier] } else { [] }
  }

  if @keeps_a_peer or @peers > 0 { return [] }
  if @receivers > 0 and (@successor else @newcomer) is some(earlier) { return [earlier] }
  copy @departures
}

fn count_members(start: State, goal: State, ties: Ties) -> Map<Text, Group> {
  var groups = Map<Text, Group>()
  for name in ties.outside { groups[name] = Group { keeps_a_peer: true } }
  for mount, was in start {
    if was is :shared(name) {
      edit group = groups.get_or_insert(name, Group {})
      group.peers += 1
      if goal.get(mount) == was { group.keeps_a_peer = true }
    }

    if source_of(was, ties) is some(name) { groups.get_or_insert(name, Group {}).receivers += 1 }
  }

  groups
}

// Returns the group that such a mount receives from, other than as a peer.
fn source_of(propagation: Propagation, ties: Ties) -> read Text? {
  match propagation {
    :shared(group) => ties.feeders.get(group)
    :slave(group) => group
    :private => none
  }
}

// Works out which of a plan's steps have to stay ahead of which.
//
// Only a peer that leaves can leave anyone with nothing to receive from. So in each group that
// loses all its peers, the last of them to go waits for the group's *receivers* (its slaves, and
// the peers of the groups that it feeds) to leave, or else for a new peer, as it always does in a
// group that's to last. A demotion waits for a *successor*, which is a new peer that stays, and so
// does a peer that's only passing through.
import ./lasting { Lasting }
import ./model { Propagation, State, Step }
import ./ties { Ties }

// These are positions in the plan.
pub data Wait { earlier: Int, later: Int }

type Group {
  peers: Int = 0,                   // the snapshot's peers that haven't left
  receivers: Int = 0,               // the snapshot's receivers
  has_unedited_peer: Bool = false,  // as an outside group always has
  is_lasting: Bool = false,
  departures: List<Int> = [],  // the steps by which they left
  newcomer: Int? = none,
  successor: Int? = none,
}

// Any order of the steps that keeps to these waits is legal, and the plan's own order does. With
// `lasting`, it empties none of those groups that the plan's own doesn't.
pub fn find(
  start: State,
  steps: [Step],
  goal: State,
  ties: Ties,
  lasting: read Lasting?,
) -> List<Wait> {
  proved require every step in steps { start.has(step.mount) and goal.has(step.mount) }
  claim every wait in result { 0 <= wait.earlier < wait.later < steps.size }
  claim never panics

  var groups = count_members(start, goal, ties, lasting)
  var latest = Map<Text, Int>(), waits = List<Wait>()
  for at, step in steps {
    invariant every _, group in groups { group.is_within(at) }
    invariant every _, previous in latest { 0 <= previous < at }
    invariant every wait in waits { 0 <= wait.earlier < wait.later < at }

    awaited = if latest.get(step.mount) is some(previous) {
      [previous] + pass_through(groups, steps[previous])
    } else {
      leave(edit groups, start[step.mount], step, at, ties)
    }

    waits.append(awaited.map(earlier => Wait { earlier, later: at }))
    latest[step.mount] = at
    if step.action is :share(name) {
      groups.get_or_insert(name, Group {}).welcome(at, stays: goal[step.mount] == :shared(name))
    }
  }

  waits
}

// Returns what a mount waits for before it leaves the group that it came to by `arrival`.
fn pass_through(groups: Map<Text, Group>, arrival: Step) -> List<Int> {
  if arrival.action is :share(name) and groups.get(name) is some(group) {
    group.relief()
  } else {
    []
  }
}

// Records a mount's first step, and returns the steps that it waits for.
fn leave(
  edit groups: Map<Text, Group>,
  was: Propagation,
  step: Step,
  at: Size,
  ties: Ties,
) -> List<Int> {
  proved require every _, group in groups { group.is_within(at) }
  claim every _, group in groups { group.is_within(at + 1) }
  claim every earlier in result { 0 <= earlier < at }

  var awaited = List<Int>()
  if was is :shared(name) {
    awaited = groups.get_or_insert(name, Group {}).lose_peer(step)
  }

  if was.master(ties) is some(name) { groups.get_or_insert(name, Group {}).departures.push(at) }
  awaited
}

fn Group.welcome(edit self, at: Int, stays: Bool) {
  if @newcomer is none { @newcomer = at }
  if @successor is none and stays { @successor = at }
}

// Returns the step after which the group has a peer for good, unless it has had one all along.
fn Group.relief(self) -> List<Int> {
  if not @has_unedited_peer and @successor is some(step) { [step] } else { [] }
}

fn Group.lose_peer(edit self, step: Step) -> List<Int> {
  @peers -= 1
  if step.action is :slave { return @relief() }
  if @has_unedited_peer or @peers > 0 { return [] }
  is_needed = @is_lasting or @departures.size < @receivers
  if is_needed and (@successor else @newcomer) is some(earlier) { return [earlier] }
  copy @departures
}

fn count_members(
  start: State,
  goal: State,
  ties: Ties,
  lasting: read Lasting?,
) -> Map<Text, Group> {
  claim every _, group in result { group.is_within(0) }

  var groups = Map<Text, Group>()
  for name in ties.outside {
    invariant every _, group in groups {
      group.is_within(0) and group.peers == 0 and group.receivers == 0
    }

    groups[name] = Group { has_unedited_peer: true }
  }

  for done in 0..start.size {
    invariant every _, group in groups {
      group.is_within(0) and group.peers <= done and group.receivers <= done
    }

    (mount, was) = (start.key_at(done), start.value_at(done))
    if was is :shared(name) {
      edit group = groups.get_or_insert(name, Group {})
      group.peers += 1
      group.is_lasting = lasting is some(given) and given.groups.has(name)
      if goal.get(mount) == was { group.has_unedited_peer = true }
    }

    if was.master(ties) is some(name) { groups.get_or_insert(name, Group {}).receivers += 1 }
  }

  groups
}

// True if the group has been through no more than the first `count` steps.
spec fn Group.is_within(self, count: Int) -> Bool {
  @peers >= -count
    and (every step in @departures { 0 <= step < count })
    and (if @newcomer is some(step) { 0 <= step < count } else { true })
    and if @successor is some(step) { 0 <= step < count } else { true }
}

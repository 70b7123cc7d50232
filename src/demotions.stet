// Moves a demotion up to its mount's join, so that a mount that's only to receive is a full peer
// for as short a time as can be.
//
// That takes a *settled* group: an outside one, or one with a peer that takes no further step. Such
// a group is never empty again, so no other step can need the mount as a peer.
import ./lasting { Lasting }
import ./model { State, Step }
import ./ties { Ties }

// Returns the same steps, of which the others keep their order.
pub fn move_up(
  start: State,
  steps: [Step],
  goal: State,
  ties: Ties,
  lasting: Lasting,
) -> List<Step> {
  proved require model.is_sound(SpecMap.of(start), ties), lasting.is_for(start, goal)
  proved require model.leads_to(SpecMap.of(start), steps, SpecMap.of(goal), ties)
  proved require model.keeps_groups(start, goal, steps, ties)
  claim is_permutation(result, steps)
  claim model.leads_to(SpecMap.of(start), result, SpecMap.of(goal), ties)
  claim model.keeps_groups(start, goal, result, ties)
  claim never panics
  claim terminates

  joins = find_joins(start, steps, goal, ties)
  if joins.is_empty() { return copy steps }

  positions = List.filled_by(steps.size, at => at)
  moved = positions.sorted_by(at => joins.get(at) else at).map(at => steps[at])

  // That order isn't proved to be good, so it's checked. No plan is known to fail this.
  if lasting.allows(moved, ties) { moved } else { copy steps }
}

// For the position of each demotion that has to move up, returns that of its join.
fn find_joins(start: State, steps: [Step], goal: State, ties: Ties) -> Map<Int, Int> {
  var demotions = Map<Text, Int>(), joins = Map<Int, Int>()
  for at, step in steps {
    if step.action is :slave { demotions[step.mount] = at }
  }

  if demotions.is_empty() { return joins }

  // A peer that wasn't edited takes no step.
  var settled = copy ties.outside
  for mount, current in start {
    if current is :shared(group) and goal.get(mount) == current { settled.add(group) }
  }

  for at, step in steps {
    :share(group) = step.action else continue
    match goal.get(step.mount) {
      some(:shared(wanted)) if wanted == group => settled.add(group)
      some(:slave(wanted)) if wanted == group and settled.has(group) => {
        if demotions.get(step.mount) is some(later) and later > at + 1 { joins[later] = at }
      }
      else => {}
    }
  }

  joins
}

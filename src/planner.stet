// Checks the schedule's steps before anyone sees them.
import ./bound
import ./model { State, Step }
import ./mounts
import ./schedule
import ./ties { Ties }

// Returns the shortest list of legal steps that turns `start` into `goal`.
pub fn plan(start: State, goal: State, ties: Ties) -> List<Step> {
  proved require model.is_sound(SpecMap.of(start), ties), model.is_sound(SpecMap.of(goal), ties)
  proved require model.have_same_mounts(start, goal), model.respects_feeds(start, goal, ties)
  claim model.leads_to(SpecMap.of(start), result, SpecMap.of(goal), ties)
  claim model.takes_at_least(start, goal, result.size, ties)
  claim model.preserves_feeds(start, goal, result, ties)
  claim model.keeps_groups(start, goal, result, ties)
  claim if start == goal { result.is_empty() }
  claim model.spares_bystanders(start, goal, result)
  claim every step in result { model.has_known_names(step, goal) }
  claim never panics
  claim terminates

  if start == goal { return [] }
  schedule.Proposal { steps, rings } = schedule.propose(start, goal, ties)

  // These are proved to pass. They stay, since tests and development builds don't wait for a proof.
  is_exact = mounts.reaches(start, steps, goal, ties)
  is_shortest = bound.fewest_steps(start, goal, rings, ties) == steps.size
  prove is_exact, is_shortest
  if not is_exact { panic("the steps don't give the desired state") }
  if not is_shortest { panic("the steps may not be the fewest") }

  steps
}

// Finds a shortest plan: chooses between two schedules, and checks the one that it chose.
//
// The *careful* schedule holds back the peers of the groups that are to last. That moves other
// steps too, so it's only chosen if the *hasty* one, which has no regard for those groups, empties
// one that it mustn't.
import ./bound
import ./lasting { Lasting }
import ./model { State, Step }
import ./mounts
import ./schedule { Proposal }
import ./ties { Ties }

// `hasty_steps` are the hasty schedule's, whichever was chosen.
pub data Plan { steps: List<Step>, hasty_steps: List<Step>, lasting: Lasting }

// Returns the shortest list of legal steps that turns `start` into `goal`.
pub fn plan(start: State, goal: State, ties: Ties) -> Plan {
  proved require model.is_sound(SpecMap.of(start), ties), model.is_sound(SpecMap.of(goal), ties)
  proved require model.have_same_mounts(start, goal), model.respects_feeds(start, goal, ties)
  claim model.leads_to(SpecMap.of(start), result.steps, SpecMap.of(goal), ties)
  claim model.takes_at_least(start, goal, result.steps.size, ties)
  claim model.preserves_feeds(start, goal, result.steps, ties)
  claim model.keeps_groups(start, goal, result.steps, ties), result.lasting.is_for(start, goal)
  claim if start == goal { result.steps.is_empty() }
  claim model.spares_bystanders(start, goal, result.steps)
  claim every step in result.steps { model.has_known_names(step, goal) }
  claim never panics
  claim terminates

  groups = Frozen.of(lasting.find_groups(start, goal))
  strict = Lasting.new(start, goal, groups, open_rings: Map())
  if start == goal { return Plan { steps: [], hasty_steps: [], lasting: strict } }

  hasty = schedule.propose(start, goal, ties, lasting: Set())
  hasty_steps = copy hasty.steps
  if strict.is_kept_by(hasty_steps, proof_only(ties)) {
    return Plan { steps: checked(start, hasty, goal, ties), hasty_steps, lasting: strict }
  }

  // Only the careful schedule finds the open rings, and they may excuse the hasty one.
  careful = schedule.propose(start, goal, ties, groups)
  lenient = Lasting.new(start, goal, groups, careful.open_rings)
  is_excused =
    not lenient.open_rings.is_empty() and lenient.is_kept_by(hasty_steps, proof_only(ties))
  chosen = if is_excused { take hasty } else { take careful }
  Plan { steps: checked(start, chosen, goal, ties), hasty_steps, lasting: lenient }
}

// These checks are proved to pass. They stay, since tests and development builds don't wait for a
// proof.
fn checked(start: State, take proposal: Proposal, goal: State, ties: Ties) -> List<Step> {
  proved require model.is_sound(SpecMap.of(start), ties), model.have_same_mounts(start, goal)
  proved require model.leads_to(SpecMap.of(start), proposal.steps, SpecMap.of(goal), ties)
  proved require proposal.locked_rings.are_real(start, goal, ties)
  proved require proposal.steps.size
    == bound.steps_left(SpecMap.of(start), SpecMap.of(goal), proposal.locked_rings)
  claim identical(result, proposal.steps)
  claim never panics

  Proposal { steps, locked_rings, .. } = take proposal
  is_exact = mounts.reaches(start, steps, goal, ties)
  is_shortest = bound.fewest_steps(start, goal, locked_rings, ties) == steps.size
  prove is_exact, is_shortest
  if not is_exact { panic("the steps don't give the desired state") }
  if not is_shortest { panic("the steps may not be the fewest") }

  steps
}

// Checks the schedule's steps before anyone sees them.
import ./bound
import ./lasting { Lasting }
import ./model { State, Step }
import ./mounts
import ./schedule { Proposal }
import ./ties { Ties }

// `hasty_steps` are as they're scheduled with no regard for the groups that are to last.
pub data Plan { steps: List<Step>, hasty_steps: List<Step>, lasting: Lasting }

// Returns the shortest list of legal steps that turns `start` into `goal`.
pub fn plan(start: State, goal: State, ties: Ties) -> Plan {
  proved require model.is_sound(SpecMap.of(start), ties), model.is_sound(SpecMap.of(goal), ties)
  proved require model.have_same_mounts(start, goal), model.respects_feeds(start, goal, ties)
  claim model.leads_to(SpecMap.of(start), result.steps, SpecMap.of(goal), ties)
  claim model.takes_at_least(start, goal, result.steps.size, ties)
  claim model.preserves_feeds(start, goal, result.steps, ties)
  claim model.keeps_groups(start, goal, result.steps, ties), result.lasting.is_for(start, goal)
  claim if start == goal { result.steps.is_empty() }
  claim model.spares_bystanders(start, goal, result.steps)
  claim every step in result.steps { model.has_known_names(step, goal) }
  claim never panics
  claim terminates

  var lasting = Lasting.of(start, goal)
  if start == goal { return Plan { steps: [], hasty_steps: [], lasting } }

  // Holding a group's peers back moves other steps too, so that's only done if it has to be.
  var proposal = schedule.propose(start, goal, ties, Set())
  hasty_steps = copy proposal.steps
  if not lasting.is_kept_by(hasty_steps, proof_only(ties)) {
    careful = schedule.propose(start, goal, ties, lasting.groups)

    // Only now are the open rings known, and they may excuse the hasty steps.
    lasting.set_open_rings(careful.open_rings)
    if lasting.open_rings.is_empty() or not lasting.is_kept_by(hasty_steps, proof_only(ties)) {
      proposal = careful
    }
  }

  // These are proved to pass. They stay, since tests and development builds don't wait for a proof.
  Proposal { steps, locked_rings, .. } = take proposal
  is_exact = mounts.reaches(start, steps, goal, ties)
  is_shortest = bound.fewest_steps(start, goal, locked_rings, ties) == steps.size
  prove is_exact, is_shortest
  if not is_exact { panic("the steps don't give the desired state") }
  if not is_shortest { panic("the steps may not be the fewest") }

  Plan { steps, hasty_steps, lasting }
}

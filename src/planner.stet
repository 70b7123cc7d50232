// Checks the schedule's steps before anyone sees them.
import ./bound
import ./lasting { Lasting }
import ./model { State, Step }
import ./mounts
import ./schedule { Proposal }
import ./ties { Ties }

// Returns the shortest list of legal steps that turns `start` into `goal`.
pub fn plan(start: State, goal: State, ties: Ties) -> List<Step> {
  proved require model.is_sound(SpecMap.of(start), ties), model.is_sound(SpecMap.of(goal), ties)
  proved require model.have_same_mounts(start, goal), model.respects_feeds(start, goal, ties)
  claim model.leads_to(SpecMap.of(start), result, SpecMap.of(goal), ties)
  claim model.takes_at_least(start, goal, result.size, ties)
  claim model.preserves_feeds(start, goal, result, ties)
  claim model.keeps_groups(start, goal, result, ties)
  claim if start == goal { result.is_empty() }
  claim model.spares_bystanders(start, goal, result)
  claim every step in result { model.has_known_names(step, goal) }
  claim never panics
  claim terminates

  if start == goal { return [] }

  // Holding a group's peers back moves other steps too, so that's only done if it has to be.
  var lasting = Lasting.of(start, goal)
  (draft, emptied) = checked_proposal(start, goal, ties, Set())
  if lasting.may_empty(emptied) { return draft.steps }

  (careful, _) = checked_proposal(start, goal, ties, lasting.groups)
  lasting.set_rings(careful.open_rings)
  if lasting.may_empty(emptied) { draft.steps } else { careful.steps }
}

// Also returns the groups that the steps empty.
fn checked_proposal(
  start: State,
  goal: State,
  ties: Ties,
  lasting: Set<Text>,
) -> (Proposal, Set<Text>) {
  proved require model.is_sound(SpecMap.of(start), ties), model.is_sound(SpecMap.of(goal), ties)
  proved require model.have_same_mounts(start, goal), model.respects_feeds(start, goal, ties)
  proved require every group: Text {
    not lasting.has(group) or model.is_lasting(start, goal, group)
  }

  proposal = schedule.propose(start, goal, ties, lasting)

  // These are proved to pass. They stay, since tests and development builds don't wait for a proof.
  followed = mounts.follow(start, proposal.steps, goal, ties)
  is_shortest = bound.fewest_steps(start, goal, proposal.rings, ties) == proposal.steps.size
  prove followed is not none, is_shortest
  emptied = followed else panic("the steps don't give the desired state")
  if not is_shortest { panic("the steps may not be the fewest") }

  (proposal, emptied)
}

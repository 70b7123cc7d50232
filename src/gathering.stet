// Gathers each table's steps, as far as they stay legal and keep the groups that are to last.
import ./lasting { Lasting }
import ./model { State, Step }
import ./planner { Plan }
import ./search
import ./single_visits
import ./tabled { TabledSteps }
import ./ties { Ties }
import ./tour
import ./waits

// Returns the plan's steps in another good order, table by table if it can.
pub fn gather(start: State, plan: Plan, goal: State, ties: Ties) -> List<Step> {
  proved require model.is_sound(SpecMap.of(start), ties), model.have_same_mounts(start, goal)
  proved require model.leads_to(SpecMap.of(start), plan.steps, SpecMap.of(goal), ties)
  proved require model.keeps_groups(start, goal, plan.steps, ties), plan.lasting.covers(start, goal)
  proved require every step in plan.steps { start.has(step.mount) }
  claim is_permutation(result, plan.steps)
  claim model.leads_to(SpecMap.of(start), result, SpecMap.of(goal), ties)
  claim model.keeps_groups(start, goal, result, ties)
  claim never panics
  claim terminates

  // As in the plain plan, the groups that are to last only get a say if they'd be emptied
  // otherwise.
  if have_same_steps(plan.draft, plan.steps)
      and arrange(start, plan.draft, goal, ties, Lasting.empty(start, goal)) is some(order)
      and plan.lasting.is_kept_by(order, proof_only(ties)) {
    return order
  }

  // No plan is known to fail the checks here.
  arrange(start, plan.steps, goal, ties, plan.lasting) else copy plan.steps
}

// A draft differs from its plan by more than the order if it has another stand-in.
fn have_same_steps(a: [Step], b: [Step]) -> Bool {
  claim if result { is_permutation(a, b) }

  a == b or a.sorted_by(step => step.mount[..]) == b.sorted_by(step => step.mount[..])
}

fn arrange(start: State, steps: [Step], goal: State, ties: Ties, lasting: Lasting) -> List<Step>? {
  proved require model.is_sound(SpecMap.of(start), ties), model.have_same_mounts(start, goal)
  proved require identical(lasting.start, start), identical(lasting.goal, goal)
  proved require every step in steps { start.has(step.mount) }
  claim if result is some(order) {
    is_permutation(order, steps)
      and model.leads_to(SpecMap.of(start), order, SpecMap.of(goal), ties)
      and (not lasting.covers(start, goal) or model.keeps_groups(start, goal, order, ties))
  }

  tabled = TabledSteps.of(start, steps)
  positions = tabled.positions()
  sorted = tabled.in_order(tabled.sorted_by_table(positions))
  if lasting.allows(sorted, ties) { return sorted }

  toured = tour.order(tabled, waits.find(start, steps, goal, ties, lasting.groups))
  var improved = search.improve(start, tabled, ties, lasting, toured)
  if tabled.has_second_visit(improved)
      and single_visits.order(start, tabled, goal, ties) is some(order) {
    improved = order
  }

  // That order isn't proved to be good, so it's checked.
  if improved.sorted() != positions { return none }
  gathered = tabled.in_order(improved)
  if lasting.allows(gathered, ties) { gathered } else { none }
}

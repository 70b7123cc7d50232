// Gathers each table's steps, as far as they stay legal and keep the groups that are to last. An
// order that does both is *good*.
//
// There are four methods, which are tried in this order:
// 1. A *sort* by table is all that most plans need. If its order is good, it wins outright.
// 2. The *tour* (tour.stet, with waits.stet) finds a good order for a plan of any length, but may
//    visit a table more often than it has to.
// 3. The *search* (search.stet) is for short plans. It wins over the tour if it finds a better
//    order before its work runs out.
// 4. *Single visits* (single_visits.stet) are for plans of any length with no share step. They're
//    only tried if a table is still visited twice. If there are any, they win, since nothing has
//    fewer headings.
//
// None of them is proved to give a good order, so the winner's is checked.
import ./lasting { Lasting }
import ./model { State, Step }
import ./mounts
import ./search
import ./shortest { Plan }
import ./single_visits
import ./tabled { TabledSteps }
import ./ties { Ties }
import ./tour
import ./waits

// Returns the plan's steps in another good order, table by table if it can.
pub fn gather(start: State, plan: Plan, goal: State, ties: Ties) -> List<Step> {
  proved require model.is_sound(SpecMap.of(start), ties), model.have_same_mounts(start, goal)
  proved require model.leads_to(SpecMap.of(start), plan.steps, SpecMap.of(goal), ties)
  proved require model.keeps_groups(start, goal, plan.steps, ties), plan.lasting.is_for(start, goal)
  proved require every step in plan.steps { start.has(step.mount) }
  claim is_permutation(result, plan.steps)
  claim model.leads_to(SpecMap.of(start), result, SpecMap.of(goal), ties)
  claim model.keeps_groups(start, goal, result, ties)
  claim never panics
  claim terminates

  // As in the plain plan, the groups that are to last only get a say if they'd be emptied
  // otherwise, since holding their peers back moves other steps too. So the first try asks only for
  // a legal order, and stands if it happens to keep them.
  if have_same_steps(plan.hasty_steps, plan.steps)
      and arrange(start, plan.hasty_steps, goal, ties, lasting: none) is some(order)
      and plan.lasting.is_kept_by(order, proof_only(ties)) {
    return order
  }

  // No plan is known to fail the check in the second try.
  arrange(start, plan.steps, goal, ties, plan.lasting) else copy plan.steps
}

// The hasty steps differ from the plan's by more than their order if they have another stand-in.
fn have_same_steps(a: [Step], b: [Step]) -> Bool {
  claim if result { is_permutation(a, b) }

  a == b or a.sorted_by(step => step.mount[..]) == b.sorted_by(step => step.mount[..])
}

// Returns the winning method's order, or none if that fails its check. With no `lasting`, an order
// only has to be legal.
fn arrange(
  start: State,
  steps: [Step],
  goal: State,
  ties: Ties,
  lasting: read Lasting?,
) -> List<Step>? {
  proved require model.is_sound(SpecMap.of(start), ties), model.have_same_mounts(start, goal)
  proved require if lasting is some(given) { given.is_for(start, goal) }
  proved require every step in steps { start.has(step.mount) }
  claim if result is some(order) {
    is_permutation(order, steps)
      and model.leads_to(SpecMap.of(start), order, SpecMap.of(goal), ties)
      and (lasting is none or model.keeps_groups(start, goal, order, ties))
  }

  tabled = TabledSteps.of(start, steps)
  positions = tabled.positions()
  sorted = tabled.in_order(tabled.sorted_by_table(positions))
  if is_good(start, sorted, goal, ties, lasting) { return sorted }

  order = find_order(start, tabled, goal, ties, lasting)
  if order.sorted() != positions { return none }
  gathered = tabled.in_order(order)
  if is_good(start, gathered, goal, ties, lasting) { gathered } else { none }
}

// Chooses among the last three methods, for steps that can't simply be sorted.
fn find_order(
  start: State,
  tabled: TabledSteps,
  goal: State,
  ties: Ties,
  lasting: read Lasting?,
) -> List<Int> {
  proved require model.have_same_mounts(start, goal)
  proved require every step in tabled.steps { start.has(step.mount) }

  toured = tour.order(tabled, waits.find(start, tabled.steps, goal, ties, lasting))
  searched = search.improve(start, tabled, ties, lasting, toured)
  if not tabled.has_second_visit(searched) { return searched }
  single_visits.order(start, tabled, goal, ties) else searched
}

fn is_good(start: State, steps: [Step], goal: State, ties: Ties, lasting: read Lasting?) -> Bool {
  proved require model.is_sound(SpecMap.of(start), ties)
  proved require if lasting is some(given) { given.is_for(start, goal) }

  match lasting {
    some(given) => given.allows(steps, ties)
    none => mounts.reaches(start, steps, goal, ties)
  }
}

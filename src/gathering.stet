// Gathers each table's steps, as far as they stay legal.
import ./listing
import ./model { State, Step }
import ./mounts
import ./search
import ./ties { Ties }
import ./tour
import ./waits

// Returns the same steps in another legal order, table by table if it can.
pub fn gather(start: State, steps: [Step], goal: State, ties: Ties) -> List<Step> {
  proved require model.is_sound(SpecMap.of(start), ties)
  proved require model.leads_to(SpecMap.of(start), steps, SpecMap.of(goal), ties)
  proved require every step in steps { start.has(step.mount) }
  proved require model.have_same_mounts(start, goal)
  claim is_permutation(result, steps)
  claim model.leads_to(SpecMap.of(start), result, SpecMap.of(goal), ties)
  claim never panics
  claim terminates

  ranks = rank_tables(start)
  tables = steps.map(step => ranks[listing.label_in(step.mount)])
  positions = List.filled_by(steps.size, at => at)
  sorted = reorder(steps, positions.sorted_by(at => tables[at]))
  if mounts.reaches(start, sorted, goal, ties) { return sorted }

  toured = tour.order(tables, ranks.size, waits.find(start, steps, goal, ties))
  order = search.improve(start, steps, ties, tables, toured)

  // That order isn't proved to be good, so it's checked. No plan is known to fail this.
  if order.sorted() != positions { return copy steps }
  gathered = reorder(steps, order)
  if mounts.reaches(start, gathered, goal, ties) { gathered } else { copy steps }
}

fn reorder(steps: [Step], order: [Int]) -> List<Step> {
  proved require is_permutation(order, range_list(0, steps.size))
  claim is_permutation(result, steps)

  order.map(at => steps[at])
}

// Numbers the labels from 0. The snapshot lists the tables as the command line does.
fn rank_tables(start: State) -> Map<Text, Int> {
  claim every mount, _ in start { result.has(listing.label_in(mount)) }
  claim every _, rank in result { 0 <= rank < result.size }

  var ranks = Map<Text, Int>()
  for mount, _ in start { _ = ranks.get_or_insert(listing.label_in(mount), ranks.size) }
  ranks
}

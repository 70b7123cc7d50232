// Gathers each table's steps, as far as they stay legal.
import ./listing
import ./model { State, Step }
import ./mounts
import ./search
import ./ties { Ties }
import ./tour
import ./waits

// Returns the same steps in another legal order, table by table if it can.
pub fn gather(start: State, steps: [Step], goal: State, ties: Ties) -> List<Step> {
  proved require model.is_sound(SpecMap.of(start), ties)
  proved require model.leads_to(SpecMap.of(start), steps, SpecMap.of(goal), ties)
  claim is_permutation(result, steps)
  claim model.leads_to(SpecMap.of(start), result, SpecMap.of(goal), ties)

  ranks = rank_tables(start)
  tables = steps.map(step => ranks[listing.label_in(step.mount)])
  positions = List.filled_by(steps.size, at => at)
  sorted = positions.sorted_by(at => tables[at]).map(at => steps[at])
  if mounts.reaches(start, sorted, goal, ties) { return sorted }

  toured = tour.order(tables, ranks.size, waits.find(start, steps, goal, ties))
  order = search.improve(start, steps, ties, tables, toured)

  // That order isn't proved to be good, so it's checked. No plan is known to fail this.
  if order.sorted() != positions { return copy steps }
  gathered = order.map(at => steps[at])
  if mounts.reaches(start, gathered, goal, ties) { gathered } else { copy steps }
}

// Numbers the labels from 0. The snapshot lists the tables as the command line does.
fn rank_tables(start: State) -> Map<Text, Int> {
  var ranks = Map<Text, Int>()
  for mount, _ in start { _ = ranks.get_or_insert(listing.label_in(mount), ranks.size) }
  ranks
}

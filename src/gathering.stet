// Gathers each table's steps, as far as they stay legal.
import ./listing
import ./model { State, Step }
import ./mounts
import ./ties { Ties }

// Returns the same steps in another legal order, table by table if it can.
pub fn gather(start: State, steps: [Step], goal: State, ties: Ties) -> List<Step> {
  proved require model.is_sound(SpecMap.of(start), ties)
  proved require model.leads_to(SpecMap.of(start), steps, SpecMap.of(goal), ties)
  claim is_permutation(result, steps)
  claim model.leads_to(SpecMap.of(start), result, SpecMap.of(goal), ties)

  ranks = rank_tables(start)
  sorted = steps.sorted_by(step => ranks[listing.label_in(step.mount)])
  if mounts.reaches(start, sorted, goal, ties) { sorted } else { copy steps }
}

// Numbers the labels from 0. The snapshot lists the tables as the command line does.
fn rank_tables(start: State) -> Map<Text, Int> {
  var ranks = Map<Text, Int>()
  for mount, _ in start { _ = ranks.get_or_insert(listing.label_in(mount), ranks.size) }
  ranks
}

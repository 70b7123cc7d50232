// Settles which steps are printed, and in what order. There are three stages:
// 1. shortest.stet finds the steps, in an order that's legal and keeps the groups that are to last.
// 2. With --by-table, gathering.stet brings each table's steps together.
// 3. demotions.stet moves up each demotion that needn't wait. This comes last, since it's the order
//    that decides which those are.
import ./demotions
import ./gathering
import ./model { Snapshot, State, Step }
import ./shortest

pub fn ordered_steps(snapshot: Snapshot, goal: State, by_table: Bool) -> List<Step> {
  proved require model.is_sound(SpecMap.of(snapshot.state), snapshot.ties)
  proved require model.is_sound(SpecMap.of(goal), snapshot.ties)
  proved require model.have_same_mounts(snapshot.state, goal)
  proved require model.respects_feeds(snapshot.state, goal, snapshot.ties)
  claim model.is_best_way(snapshot, result, goal)
  claim if snapshot.state == goal { result.is_empty() }
  claim every step in result { model.has_known_names(step, goal) }

  // The steps are the first stage's either way. The others only change their order.
  claim is_permutation(result, shortest.plan(snapshot.state, goal, snapshot.ties).steps)
  claim never panics
  claim terminates

  start = snapshot.state
  ties = snapshot.ties
  plan = shortest.plan(start, goal, ties)
  if plan.steps.is_empty() { return [] }

  gathered = if by_table { gathering.gather(start, plan, goal, ties) } else { copy plan.steps }
  steps = demotions.move_up(start, gathered, goal, ties, plan.lasting)
  proof is_as_good(snapshot, plan.steps, steps, goal)
  steps
}

// Any legal order of a plan's steps that keeps the groups is as good as its own.
proof fn is_as_good(snapshot: Snapshot, steps: [Step], order: [Step], goal: State) {
  require model.is_best_way(snapshot, steps, goal), is_permutation(order, steps)
  require model.leads_to(SpecMap.of(snapshot.state), order, SpecMap.of(goal), snapshot.ties)
  require model.keeps_groups(snapshot.state, goal, order, snapshot.ties)
  claim model.is_best_way(snapshot, order, goal)

  permutation_has_same_items(order, steps)
  permutation_size(order, steps)
}

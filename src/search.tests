import ./model { Step }
import ./plain { state_of, visits_of }
import ./samples { Edit, OfFour, Role }
import ./shortest
import ./tour
import ./waits

type Extras = List<(OfFour, Role<OfFour>, Role<OfFour>)> where it.size <= 12

// `gather` would hide a bad order by printing the plan's own, so this tries them unchecked.
test "the tour and the search are legal without the check, and the search loses nothing" (
  ranks: [u8; 4],
  tables: [OfFour; 8],
  extras: Extras,
) {
  // These mounts take no step, and rank the tables by their numbers.
  roots = state_of("0:root 1:root 2:root 3:root")
  var sample = Edit { start: roots, goal: roots }
  slave_count = each(4, 1)
  sample.add_shuffled_groups(ranks, List.filled_by(4, group => group < slave_count), tables)
  expect_good_orders(sample.start, sample.goal)
  for index, (table, from, to) in extras {
    sample.add("{table}:extra{index}", from, to)
    expect_good_orders(sample.start, sample.goal)
  }
}

fn expect_good_orders(start: State, goal: State) {
  plan = shortest.plan(start, goal, Ties.empty())
  expect_good_orders_of(start, plan.hasty_steps, goal, none)
  expect_good_orders_of(start, plan.steps, goal, plan.lasting)
}

fn expect_good_orders_of(start: State, steps: [Step], goal: State, lasting: read Lasting?) {
  ties = Ties.empty()
  tabled = TabledSteps.of(start, steps)
  toured = tour.order(tabled, waits.find(start, steps, goal, ties, lasting))
  improved = improve(start, tabled, ties, lasting, toured)
  for order in [toured, improved] {
    expect order.sorted() == List.filled_by(steps.size, at => at)
    reordered = order.map(at => steps[at])
    expect plain.after_all(start, reordered) == goal
    expect lasting is none or plain.keeps_groups(start, reordered, goal, ties)
  }

  expect visits_of(improved.map(at => steps[at])).size
    <= visits_of(toured.map(at => steps[at])).size
}

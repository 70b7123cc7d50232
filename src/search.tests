import ./model { Step }
import ./plain { visits_of }
import ./shortest
import ./tour
import ./waits

type Small = Int where 0 <= it < 4
type Role = peer(Small) | slave(Small) | private
type Extras = List<(Small, Role, Role)> where it.size <= 12

fn Role.propagation(self) -> model.Propagation {
  match self {
    :peer(group) => :shared("{group}")
    :slave(group) => :slave("{group}")
    :private => :private
  }
}

// `gather` would hide a bad order by printing the plan's own, so this tries them unchecked. Four
// groups have their peers shuffled, which makes rings, and other mounts get in the way.
test "the tour and the search are legal without the check, and the search loses nothing" (
  ranks: [u8; 4],
  homes: [Small; 8],
  extras: Extras,
) {
  shuffled = List.filled_by(4, group => group).sorted_by(group => ranks[group])
  slave_count = each(4, 1)
  var start = State(), goal = State()
  for group in 0..4 {
    (peer, slave) = ("{homes[group]}:peer{group}", "{homes[group + 4]}:slave{group}")
    start[peer] = :shared("{group}")
    goal[peer] = :shared("{shuffled[group]}")
    if group < slave_count {
      start[slave] = :slave("{group}")
      goal[slave] = :slave("{group}")
    }
  }

  expect_good_orders(start, goal)
  for index, (home, from, to) in extras {
    start["{home}:extra{index}"] = from.propagation()
    goal["{home}:extra{index}"] = to.propagation()
    expect_good_orders(start, goal)
  }
}

fn expect_good_orders(start: State, goal: State) {
  plan = shortest.plan(start, goal, Ties.empty())
  expect_good_orders_of(start, plan.hasty_steps, goal, none)
  expect_good_orders_of(start, plan.steps, goal, plan.lasting)
}

fn expect_good_orders_of(start: State, steps: [Step], goal: State, lasting: read Lasting?) {
  ties = Ties.empty()
  tabled = TabledSteps.of(start, steps)
  toured = tour.order(tabled, waits.find(start, steps, goal, ties, lasting))
  improved = improve(start, tabled, ties, lasting, toured)
  for order in [toured, improved] {
    expect order.sorted() == List.filled_by(steps.size, at => at)
    reordered = order.map(at => steps[at])
    expect plain.after_all(start, reordered) == goal
    expect lasting is none or plain.keeps_groups(start, reordered, goal, ties)
  }

  expect visits_of(improved.map(at => steps[at])).size
    <= visits_of(toured.map(at => steps[at])).size
}

import ./gathering { gather }
import ./model { Step }
import ./plain { state_of, table_of, ties_of, visits_of }
import ./samples { OfFour }
import ./shortest

test "a long chain of feeds through three tables takes three visits" {
  groups = List.filled_by(251, at => at + 1)
  in_table = groups.map(group => "{if group % 2 == 1 { "B" } else { "C" }}:m{group}={group}")
  mounts = groups.map(group => "A:m{group}={group}")
    + in_table.filter(mount => mount.starts_with("B"))
    + in_table.filter(mount => mount.starts_with("C"))
  start = state_of(mounts.join(" "))
  goal = state_of(start.keys().join(" "))
  ties = ties_of(groups[1..].map(group => "{group}<{group - 1}").join(" "))
  expect visits_of(gather(start, shortest.plan(start, goal, ties), goal, ties)) == "BCA"
}

type Home = a | b | c | d | e
data Drawn { home: Home, group: OfFour, is_peer: Bool }

// The first four mounts are each a group's peer. With `is_fed`, a group is fed by the one before
// it.
fn drawn_tables(mounts: [Drawn], is_fed: [Bool; 3]) -> (State, Ties) {
  var words = List<Text>()
  for index, mount in mounts {
    role = if index < 4 {
      "={index}"
    } else {
      "{if mount.is_peer { "=" } else { "<" }}{mount.group}"
    }

    words.push("{mount.home.name}:m{index}{role}")
  }

  fed = List.filled_by(3, at => at).filter(at => is_fed[at]).map(at => "{at + 1}<{at}")
  (state_of(words.sorted().join(" ")), ties_of(fed.join(" ")))
}

// Tries each order of the tables that are left, and returns the first that's legal.
fn first_order_of_tables(world: plain.World, left: [Step], ties: Ties) -> Text? {
  if left.is_empty() { return "" }

  for table in Set.of(left.map(table_of).sorted()) {
    var next: plain.World? = copy world
    for step in left.filter(step => table_of(step) == table) { next = next?.after(step, ties) }
    reached = next else continue
    rest = first_order_of_tables(reached, left.filter(step => table_of(step) != table), ties)
    if rest is some(tables) { return "{table}{tables}" }
  }

  none
}

test "single visits are found just if there are any, and in the best order" (
  mounts: [Drawn; 12],
  is_fed: [Bool; 3],
  goals: [Bool; 12],
) {
  (start, ties) = drawn_tables(mounts, is_fed)

  // Some mounts of group 0, which nothing feeds, are left as they are or demoted.
  var goal = state_of(start.keys().join(" "))
  for at, mount in start.keys() {
    if goals[0] and goals[at] and start[mount].group() == "0" {
      goal[mount] = if at % 2 == 0 { start[mount] } else { :slave("0") }
    }
  }

  if plain.has_orphan(goal, ties) { goal = state_of(start.keys().join(" ")) }
  steps = shortest.plan(start, goal, ties).steps
  found =
    order(start, TabledSteps.of(start, steps), goal, ties).map(order => order.map(at => steps[at]))
  expect found.map(visits_of) == first_order_of_tables(plain.World.of(start, ties), steps, ties)
  if found is some(order) { expect plain.after_all(start, order, ties) == goal }
}

// Table z has so many steps of its own that the plan is too long to be searched.
test "a long plan with no share step visits each table once, if any order does" (
  mounts: [Drawn; 12],
  is_fed: [Bool; 3],
) {
  set_time_limit(120s)
  (small, ties) = drawn_tables(mounts, is_fed)
  var long = copy small
  for at in 0..501 { long["z:m{at}"] = :shared("z") }
  (small_goal, goal) = (state_of(small.keys().join(" ")), state_of(long.keys().join(" ")))
  steps = gather(long, shortest.plan(long, goal, ties), goal, ties)

  own = steps.filter(step => small.has(step.mount))
  expect plain.after_all(small, own, ties) == small_goal
  plain_order = shortest.plan(small, small_goal, ties).steps
  if first_order_of_tables(plain.World.of(small, ties), plain_order, ties) is some(tables) {
    expect visits_of(steps).size == tables.size + 1
  }
}

import ./plain { state_of, ties_of }
import ./listing

fn gathered(start: Str, goal: Str, ties: Ties = Ties.empty()) -> Text {
  (from, to) = (state_of(start), state_of(goal))
  steps = gather(from, shortest.plan(from, to, ties), to, ties)
  listing.format_steps_by_table(steps).lines().join(", ")
}

test "a table that has to wait for a later one is still gathered, as are the others" {
  expect gathered(
    "host:a=g host:s<o box0:a=o box0:s<o box1:a=o box1:s<g",
    "host:a host:s box0:a box0:s box1:a box1:s",
    ties_of("o"),
  )
    == "# box0, private box0:s, private box0:a, # box1, private box1:s, private box1:a, "
      + "# host, private host:s, private host:a"
}

test "of two tables that wait for each other, the first gets two headings" {
  expect gathered("A:a=g A:s<h B:a=h B:s<g", "A:a A:s B:a B:s")
    == "# A, private A:s, # B, private B:s, private B:a, # A, private A:a"
}

test "a ring across tables keeps its stand-in until it has turned" {
  expect gathered("A:a=g A:s<g B:a=h B:s<h", "A:a=h A:s<g B:a=g B:s<h")
    == "# A, share A:s g, share A:a h, # B, share B:a g, # A, slave A:s"
}

test "a table isn't visited twice if another peer can be the last to leave" {
  expect gathered("A:a=g A:s<g A:b=h B:a=g B:s<h", "A:a A:s A:b B:a B:s")
    == "# B, private B:s, private B:a, # A, private A:s, private A:a, private A:b"
}

test "nor if the first table that could be finished has to be put off for that" {
  expect gathered("A:a=g B:a=g B:s<h C:s<g C:a=h", "A:a B:a B:s C:s C:a")
    == "# B, private B:s, private B:a, # C, private C:s, private C:a, # A, private A:a"
}

test "a table's steps change their order if that keeps them together" {
  expect gathered("A:x A:s<g B:a=g B:y=h", "A:x<g A:s<g B:a B:y=g")
    == "# A, share A:x g, slave A:x, # B, share B:y g, private B:a"
}

test "a second visit doesn't disturb the order of a table's steps" {
  expect gathered("A:a=g A:s<h A:z=o B:a=h B:s<g", "A:a A:s A:z<o B:a B:s", ties_of("o"))
    == "# A, private A:s, # B, private B:s, private B:a, # A, private A:a, slave A:z"
}

test "a ring may be opened at another group than in the plain plan, but not at two" {
  expect gathered("A:a=g A:z=k B:s<k B:b=h", "A:a=h A:z B:s B:b=g")
    == "# B, private B:s, share B:b g, # A, share A:a h, private A:z"
  expect gathered("A:a=g B:a=h C:a=i", "A:a=i B:a=g C:a=h")
    == "# A, share A:a i, # C, share C:a h, # B, share B:a g"
}

test "if the gathering itself keeps a group, the last peer keeps its place in its table" {
  expect gathered("A:a=g A:z=k B:s<k B:b=h", "A:a A:z B:s B:b=g")
    == "# B, private B:s, share B:b g, # A, private A:a, private A:z"
}

fn table_of(step: Step) -> Text { step.mount[..1] }

fn visits_of(steps: [Step]) -> Text {
  var visits = steps.map(table_of)
  visits.dedup()
  visits.join("")
}

type Change { start: State, goal: State, ties: Ties }

fn Change.allows(self, steps: [Step]) -> Bool {
  plain.after_all(@start, steps, @ties) == @goal and plain.keeps_groups(@start, steps, @goal, @ties)
}

// Tries every good order of the steps that are left, after those that are taken, in which no table
// is visited twice. Returns the alphabetically first order of the tables that any of them has.
fn Change.first_single_visits(self, world: plain.World, taken: [Step], left: [Step]) -> Text? {
  visited = visits_of(taken)
  if left.is_empty() {
    return if @allows(taken) { visited } else { none }
  }

  var found = List<Text>()
  for at, step in left {
    is_same_visit = visited.ends_with(table_of(step))
    if not is_same_visit and left.any(other => visited.contains(table_of(other))) { continue }
    if left[..at].any(other => other.mount == step.mount) { continue }
    next = world.after(step, @ties) else continue
    if @first_single_visits(next, taken + [step], left[..at] + left[at + 1..]) is some(visits) {
      found.push(visits)
    }
  }

  found.sorted().first()
}

test "for every edit of these tables, each is visited once and in the best order, if it can be" {
  set_time_limit(120s)
  (text, tied) = each(
    ("A:a=g A:b<h B:c=h B:d<g C:e", ""),
    ("A:a=g A:b<g B:c=g B:d<h C:e=h", ""),
    ("A:a=g B:b=g B:c<h C:d<g C:e=h", ""),
    ("A:a=g A:b<h B:c=h C:d<h C:e=g", "h<g"),
    ("A:a=g A:b B:c=h B:d C:e", ""),
  )
  (start, ties) = (state_of(text), ties_of(tied))
  for goal in plain.every_state(start.keys(), ["g", "h"], ties) {
    if not plain.respects_feeds(start, goal, ties) { continue }
    plan = shortest.plan(start, goal, ties)
    steps = plan.steps
    reordered = gather(start, plan, goal, ties)
    change = Change { start, goal, ties }
    expect change.allows(reordered)
    expect reordered.map(step => "{step}").sorted() == steps.map(step => "{step}").sorted()

    sorted = [plan.hasty_steps, steps].map(order => order.sorted_by(table_of))
    if sorted.first_where(order => change.allows(order)) is some(good) { expect reordered == good }

    if change.first_single_visits(plain.World.of(start, ties), [], steps) is some(best) {
      expect visits_of(reordered) == best
    }
  }
}

type Small = Int where 0 <= it < 4
type Role = peer(Small) | slave(Small) | private
type Extras = List<(Small, Role, Role)> where it.size <= 12

fn Role.propagation(self) -> model.Propagation {
  match self {
    :peer(group) => :shared("{group}")
    :slave(group) => :slave("{group}")
    :private => :private
  }
}

// `gather` would hide a bad order by printing the plan's own, so this tries them unchecked. Four
// groups have their peers shuffled, which makes rings, and other mounts get in the way.
test "the tour and the search are legal without the check, and the search loses nothing" (
  ranks: [u8; 4],
  homes: [Small; 8],
  extras: Extras,
) {
  shuffled = List.filled_by(4, group => group).sorted_by(group => ranks[group])
  slave_count = each(4, 1)
  var start = State(), goal = State()
  for group in 0..4 {
    (peer, slave) = ("{homes[group]}:peer{group}", "{homes[group + 4]}:slave{group}")
    start[peer] = :shared("{group}")
    goal[peer] = :shared("{shuffled[group]}")
    if group < slave_count {
      start[slave] = :slave("{group}")
      goal[slave] = :slave("{group}")
    }
  }

  expect_good_orders(start, goal)
  for index, (home, from, to) in extras {
    start["{home}:extra{index}"] = from.propagation()
    goal["{home}:extra{index}"] = to.propagation()
    expect_good_orders(start, goal)
  }
}

fn expect_good_orders(start: State, goal: State) {
  plan = shortest.plan(start, goal, Ties.empty())
  expect_good_orders_of(start, plan.hasty_steps, goal, none)
  expect_good_orders_of(start, plan.steps, goal, plan.lasting)
}

fn expect_good_orders_of(start: State, steps: [Step], goal: State, lasting: read Lasting?) {
  ties = Ties.empty()
  tabled = TabledSteps.of(start, steps)
  toured = tour.order(tabled, waits.find(start, steps, goal, ties, lasting))
  improved = search.improve(start, tabled, ties, lasting, toured)
  for order in [toured, improved] {
    expect order.sorted() == List.filled_by(steps.size, at => at)
    reordered = order.map(at => steps[at])
    expect plain.after_all(start, reordered) == goal
    expect lasting is none or plain.keeps_groups(start, reordered, goal, ties)
  }

  expect count_visits(improved, tabled.tables) <= count_visits(toured, tabled.tables)
}

fn count_visits(order: [Int], tables: [Int]) -> Int {
  var visits = order.map(at => tables[at])
  visits.dedup()
  visits.size
}

test "a long chain of feeds through three tables takes three visits" {
  groups = List.filled_by(251, at => at + 1)
  in_table = groups.map(group => "{if group % 2 == 1 { "B" } else { "C" }}:m{group}={group}")
  mounts = groups.map(group => "A:m{group}={group}")
    + in_table.filter(mount => mount.starts_with("B"))
    + in_table.filter(mount => mount.starts_with("C"))
  start = state_of(mounts.join(" "))
  goal = state_of(start.keys().join(" "))
  ties = ties_of(groups[1..].map(group => "{group}<{group - 1}").join(" "))
  expect visits_of(gather(start, shortest.plan(start, goal, ties), goal, ties)) == "BCA"
}

type Home = a | b | c | d | e
data Drawn { home: Home, group: Small, is_peer: Bool }

// The first four mounts are each a group's peer. With `is_fed`, a group is fed by the one before
// it.
fn drawn_tables(mounts: [Drawn], is_fed: [Bool; 3]) -> (State, Ties) {
  var words = List<Text>()
  for index, mount in mounts {
    role = if index < 4 {
      "={index}"
    } else {
      "{if mount.is_peer { "=" } else { "<" }}{mount.group}"
    }

    words.push("{mount.home.name}:m{index}{role}")
  }

  fed = List.filled_by(3, at => at).filter(at => is_fed[at]).map(at => "{at + 1}<{at}")
  (state_of(words.sorted().join(" ")), ties_of(fed.join(" ")))
}

// Tries each order of the tables that are left, and returns the first that's legal.
fn first_order_of_tables(world: plain.World, left: [Step], ties: Ties) -> Text? {
  if left.is_empty() { return "" }

  for table in Set.of(left.map(table_of).sorted()) {
    var next: plain.World? = copy world
    for step in left.filter(step => table_of(step) == table) { next = next?.after(step, ties) }
    reached = next else continue
    rest = first_order_of_tables(reached, left.filter(step => table_of(step) != table), ties)
    if rest is some(tables) { return "{table}{tables}" }
  }

  none
}

test "single visits are found just if there are any, and in the best order" (
  mounts: [Drawn; 12],
  is_fed: [Bool; 3],
  goals: [Bool; 12],
) {
  (start, ties) = drawn_tables(mounts, is_fed)

  // Some mounts of group 0, which nothing feeds, are left as they are or demoted.
  var goal = state_of(start.keys().join(" "))
  for at, mount in start.keys() {
    if goals[0] and goals[at] and start[mount].group() == "0" {
      goal[mount] = if at % 2 == 0 { start[mount] } else { :slave("0") }
    }
  }

  if plain.has_orphan(goal, ties) { goal = state_of(start.keys().join(" ")) }
  steps = shortest.plan(start, goal, ties).steps
  found = single_visits.order(start, TabledSteps.of(start, steps), goal, ties)
    .map(order => order.map(at => steps[at]))
  expect found.map(visits_of) == first_order_of_tables(plain.World.of(start, ties), steps, ties)
  if found is some(order) { expect plain.after_all(start, order, ties) == goal }
}

// Table z has so many steps of its own that the plan is too long to be searched.
test "a long plan with no share step visits each table once, if any order does" (
  mounts: [Drawn; 12],
  is_fed: [Bool; 3],
) {
  set_time_limit(120s)
  (small, ties) = drawn_tables(mounts, is_fed)
  var long = copy small
  for at in 0..501 { long["z:m{at}"] = :shared("z") }
  (small_goal, goal) = (state_of(small.keys().join(" ")), state_of(long.keys().join(" ")))
  steps = gather(long, shortest.plan(long, goal, ties), goal, ties)

  own = steps.filter(step => small.has(step.mount))
  expect plain.after_all(small, own, ties) == small_goal
  plain_order = shortest.plan(small, small_goal, ties).steps
  if first_order_of_tables(plain.World.of(small, ties), plain_order, ties) is some(tables) {
    expect visits_of(steps).size == tables.size + 1
  }
}

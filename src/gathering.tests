import ./plain { state_of, table_of, ties_of, visits_of }
import ./listing

fn gathered(start: Str, goal: Str, ties: Ties = Ties.empty()) -> Text {
  (from, to) = (state_of(start), state_of(goal))
  steps = gather(from, shortest.plan(from, to, ties), to, ties)
  listing.format_steps_by_table(steps).lines().join(", ")
}

test "a table that has to wait for a later one is still gathered, as are the others" {
  expect gathered(
    "host:a=g host:s<o box0:a=o box0:s<o box1:a=o box1:s<g",
    "host:a host:s box0:a box0:s box1:a box1:s",
    ties_of("o"),
  )
    == "# box0, private box0:s, private box0:a, # box1, private box1:s, private box1:a, "
      + "# host, private host:s, private host:a"
}

test "of two tables that wait for each other, the first gets two headings" {
  expect gathered("A:a=g A:s<h B:a=h B:s<g", "A:a A:s B:a B:s")
    == "# A, private A:s, # B, private B:s, private B:a, # A, private A:a"
}

test "a ring across tables keeps its stand-in until it has turned" {
  expect gathered("A:a=g A:s<g B:a=h B:s<h", "A:a=h A:s<g B:a=g B:s<h")
    == "# A, share A:s g, share A:a h, # B, share B:a g, # A, slave A:s"
}

test "a table isn't visited twice if another peer can be the last to leave" {
  expect gathered("A:a=g A:s<g A:b=h B:a=g B:s<h", "A:a A:s A:b B:a B:s")
    == "# B, private B:s, private B:a, # A, private A:s, private A:a, private A:b"
}

test "nor if the first table that could be finished has to be put off for that" {
  expect gathered("A:a=g B:a=g B:s<h C:s<g C:a=h", "A:a B:a B:s C:s C:a")
    == "# B, private B:s, private B:a, # C, private C:s, private C:a, # A, private A:a"
}

test "a table's steps change their order if that keeps them together" {
  expect gathered("A:x A:s<g B:a=g B:y=h", "A:x<g A:s<g B:a B:y=g")
    == "# A, share A:x g, slave A:x, # B, share B:y g, private B:a"
}

test "a second visit doesn't disturb the order of a table's steps" {
  expect gathered("A:a=g A:s<h A:z=o B:a=h B:s<g", "A:a A:s A:z<o B:a B:s", ties_of("o"))
    == "# A, private A:s, # B, private B:s, private B:a, # A, private A:a, slave A:z"
}

test "a ring may be opened at another group than in the plain plan, but not at two" {
  expect gathered("A:a=g A:z=k B:s<k B:b=h", "A:a=h A:z B:s B:b=g")
    == "# B, private B:s, share B:b g, # A, share A:a h, private A:z"
  expect gathered("A:a=g B:a=h C:a=i", "A:a=i B:a=g C:a=h")
    == "# A, share A:a i, # C, share C:a h, # B, share B:a g"
}

test "if the gathering itself keeps a group, the last peer keeps its place in its table" {
  expect gathered("A:a=g A:z=k B:s<k B:b=h", "A:a A:z B:s B:b=g")
    == "# B, private B:s, share B:b g, # A, private A:a, private A:z"
}

type Change { start: State, goal: State, ties: Ties }

fn Change.allows(self, steps: [Step]) -> Bool {
  plain.after_all(@start, steps, @ties) == @goal and plain.keeps_groups(@start, steps, @goal, @ties)
}

// Tries every good order of the steps that are left, after those that are taken, in which no table
// is visited twice. Returns the alphabetically first order of the tables that any of them has.
fn Change.first_single_visits(self, world: plain.World, taken: [Step], left: [Step]) -> Text? {
  visited = visits_of(taken)
  if left.is_empty() {
    return if @allows(taken) { visited } else { none }
  }

  var found = List<Text>()
  for at, step in left {
    is_same_visit = visited.ends_with(table_of(step))
    if not is_same_visit and left.any(other => visited.contains(table_of(other))) { continue }
    if left[..at].any(other => other.mount == step.mount) { continue }
    next = world.after(step, @ties) else continue
    if @first_single_visits(next, taken + [step], left[..at] + left[at + 1..]) is some(visits) {
      found.push(visits)
    }
  }

  found.sorted().first()
}

test "for every edit of these tables, each is visited once and in the best order, if it can be" {
  set_time_limit(120s)
  (text, tied) = each(
    ("A:a=g A:b<h B:c=h B:d<g C:e", ""),
    ("A:a=g A:b<g B:c=g B:d<h C:e=h", ""),
    ("A:a=g B:b=g B:c<h C:d<g C:e=h", ""),
    ("A:a=g A:b<h B:c=h C:d<h C:e=g", "h<g"),
    ("A:a=g A:b B:c=h B:d C:e", ""),
  )
  (start, ties) = (state_of(text), ties_of(tied))
  for goal in plain.every_state(start.keys(), ["g", "h"], ties) {
    if not plain.respects_feeds(start, goal, ties) { continue }
    plan = shortest.plan(start, goal, ties)
    steps = plan.steps
    reordered = gather(start, plan, goal, ties)
    change = Change { start, goal, ties }
    expect change.allows(reordered)
    expect reordered.map(step => "{step}").sorted() == steps.map(step => "{step}").sorted()

    sorted = [plan.hasty_steps, steps].map(order => order.sorted_by(table_of))
    if sorted.first_where(order => change.allows(order)) is some(good) { expect reordered == good }

    if change.first_single_visits(plain.World.of(start, ties), [], steps) is some(best) {
      expect visits_of(reordered) == best
    }
  }
}

import ./plain { state_of, ties_of }
import ./planner

fn gathered(start: Str, goal: Str, ties: Ties = Ties.empty()) -> Text {
  (from, to) = (state_of(start), state_of(goal))
  steps = gather(from, planner.plan(from, to, ties), to, ties)
  listing.format_steps_by_table(steps).lines().join(", ")
}

test "a table that has to wait for a later one is still gathered, as are the others" {
  expect gathered(
    "host:a=g host:s<o box0:a=o box0:s<o box1:a=o box1:s<g",
    "host:a host:s box0:a box0:s box1:a box1:s",
    ties_of("o"),
  )
    == "# box0, private box0:s, private box0:a, # box1, private box1:s, private box1:a, "
      + "# host, private host:s, private host:a"
}

test "of two tables that wait for each other, the first gets two headings" {
  expect gathered("A:a=g A:s<h B:a=h B:s<g", "A:a A:s B:a B:s")
    == "# A, private A:s, # B, private B:s, private B:a, # A, private A:a"
}

test "a ring across tables keeps its stand-in until it has turned" {
  expect gathered("A:a=g A:s<g B:a=h B:s<h", "A:a=h A:s<g B:a=g B:s<h")
    == "# A, share A:s g, share A:a h, # B, share B:a g, # A, slave A:s"
}

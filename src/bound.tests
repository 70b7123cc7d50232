import ./plain { state_of, ties_of }

fn one_locked_ring() -> LockedRings {
  LockedRings {
    groups: Map.of_pairs([
      ("g", RingGroup { ring: "g", peer: "a", slave: "s" }),
      ("h", RingGroup { ring: "g", peer: "b", slave: "t" }),
    ]),
    intact: Set.of(["g"]),
  }
}

// Two groups swap their peers, and a fifth mount does as it's told.
fn bound_with(start: Str, goal: Str) -> Int? {
  fewest_steps(
    state_of("a=g s<g b=h t<h {start}"),
    state_of("a=h s<g b=g t<h {goal}"),
    one_locked_ring(),
    Ties.empty(),
  )
}

test "without locked rings, each mount counts for itself" {
  expect fewest_steps(
    state_of("a=g b=g c d"),
    state_of("a=g b<g c<g d=h"),
    LockedRings {},
    Ties.empty(),
  ) == 4
}

test "a locked ring costs one step more, or two if nothing else moves" {
  expect bound_with("x", "x=k") == 4
  expect bound_with("x", "x") == 4
}

test "a ring that isn't locked is refused" {
  expect bound_with("x=g", "x=g") is none
  expect bound_with("x", each("x=g", "x<h")) is none
  expect fewest_steps(
    state_of("a=g s<g b=h t<h"),
    state_of("a=h s b=g t<h"),
    one_locked_ring(),
    Ties.empty(),
  ) is none
}

test "a ring isn't locked if one of its groups has a peer outside" {
  (start, goal) = (state_of("a=g s<g b=h t<h"), state_of("a=h s<g b=g t<h"))
  expect fewest_steps(start, goal, one_locked_ring(), ties_of("h")) is none
}

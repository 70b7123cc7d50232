import ./listing
import ./plain { state_of, ties_of }
import ./samples { Edit, OfSix, Role }

fn steps_between(start: Str, goal: Str, ties: Ties = Ties.empty()) -> Text {
  listing.format_steps(plan(state_of(start), state_of(goal), ties).steps).lines().join(", ")
}

test "an unchanged state takes no steps, in whatever order it's listed" {
  expect steps_between("a=g b<g c", "c b<g a=g") == ""
  expect steps_between("", "") == ""
}

test "demoting a peer takes one step" {
  expect steps_between("a=g b=g c=g", "a=g b<g c=g") == "slave b"
}

test "any other mount joins a group before it can be its slave" {
  expect steps_between("a b", "a<g b=g") == "share a g, share b g, slave a"
}

test "the last peer waits for its replacement, or for its slaves to leave" {
  expect steps_between("a=g s<g b=h", "a s<g b=g") == "share b g, private a"
  expect steps_between("a=g s<g", "a s") == "private s, private a"
}

test "a peer and its slave can change places" {
  expect steps_between("a=g b<g", "a<g b=g") == "share b g, slave a"
}

test "a group with two peers sends first the one that frees its cycle" {
  expect steps_between("a=g b=g s<g c=h t<h", "a b=h s<g c=g t<h")
    == "share b h, share c g, private a"
}

test "a cycle isn't a ring if a peer from another cycle is on its way there" {
  expect steps_between("a=g s<g b=h t<h c=i d=i u<i e=j v<j", "a=h s<g b=g t<h c=g d=j u<i e=i v<j")
    == "share d j, share e i, share c g, share a h, share b g"
}

test "a spare peer that's outside its cycle waits for the one inside" {
  expect steps_between("a=g b=g s<g c=h d=h t<h e=i u<i", "a b s<g c=g d=i t<h e=h u<i")
    == "share d i, share e h, share c g, private a, private b"
}

test "in a ring, a mount that moves anyway stands in" {
  expect steps_between("a=g s<g b=h t<h x", "a=h s<g b=g t<h x=k")
    == "share x g, share a h, share b g, share x k"
}

test "if nothing else moves, one of the ring's slaves stands in" {
  expect steps_between("a=g s<g b=h t<h x", "a=h s<g b=g t<h x")
    == "share s g, share a h, share b g, slave s"
}

test "one stand-in visits every ring" {
  expect steps_between("a=g s<g b=h t<h c=i u<i d=j v<j", "a=h s<g b=g t<h c=j u<i d=i v<j")
    == "share u g, share a h, share b g, share u i, share c j, share d i, slave u"
}

test "a last peer that needn't wait for its new one keeps its place" {
  expect steps_between("a=g x y", "a x=g y=k") == "share x g, share y k, private a"
}

test "a group with no slaves also sends first the peer that frees its cycle" {
  expect steps_between("a=g b=g c=h", "a b=h c=g") == "share b h, share c g, private a"
}

test "a ring is turned with just one group empty, which has no slave" {
  expect steps_between("a=g b=h c=i", "a=i b=g c=h") == "share a i, share c h, share b g"
  expect steps_between("a=g s<g b=h", "a=h s<g b=g") == "share b g, share a h"
}

test "a group isn't empty while its new peer stands in for a ring" {
  expect steps_between("a=g s<g b=h t<h x=k y=l", "a=h s<g b=g t<h x y=k")
    == "share y k, share x g, share a h, share b g, private x"
}

test "mounts join, receive from and leave an outside group freely" {
  ties = ties_of("o")
  expect steps_between("a s<o", "a<o s<o", ties) == "share a o, slave a"
  expect steps_between("a=o s<o b=h t<h", "a=h s<o b=o t<h", ties) == "share a h, share b o"
}

test "a feeder's last peer waits for the groups that it feeds to end" {
  expect steps_between("a=g b=f c=e s<e", "a b c s", ties_of("f<g e<f"))
    == "private s, private c, private b, private a"
}

test "the last peer of a fed group doesn't become its feeder's slave by a demotion" {
  expect steps_between("a=f", "a<o", ties_of("o f<o")) == "share a o, slave a"
}

test "the last peer of a fed group can stand in for its feeder's ring" {
  expect steps_between("a=g s<g b=h t<h x=f", "a=h s<g b=g t<h x", ties_of("f<g"))
    == "share x g, share a h, share b g, private x"
}

// Of the mounts that weren't edited, at most one takes a step, and it's a slave. So a mount that
// was to stay private is never exposed, even for a moment.
fn expect_bystanders_left_alone(start: State, goal: State, steps: [Step]) {
  disturbed = Set.of(steps.map(step => step.mount).filter(mount => start[mount] == goal[mount]))
  expect disturbed.size <= 1 and disturbed.all(mount => start[mount] is :slave(_))
}

// `fewest` is the number of steps that a search found, if there was one.
fn expect_good_plan(start: State, goal: State, ties: Ties, fewest: Int? = none) {
  steps = plan(start, goal, ties).steps
  expect plain.steps_of(listing.format_steps(steps)) == steps
  expect plain.after_all(start, steps, ties) == goal
  expect fewest is none or steps.size == fewest
  expect plain.keeps_groups(start, steps, goal, ties)
  expect_bystanders_left_alone(start, goal, steps)
}

// Compares the plans from each of `starts` to every state with a search of all lists of steps.
fn expect_shortest(mount_names: [Text], groups: [Text], ties: Ties, starts: fn(State) -> Bool) {
  states = plain.every_state(mount_names, groups, ties)
  neighbors = plain.neighbors(states, plain.every_step(mount_names, groups), ties)
  for from, start in states {
    if not starts(start) { continue }
    distances = plain.distances(neighbors, from)
    for to, goal in states { expect_good_plan(start, goal, ties, fewest: distances[to]) }
  }
}

test "every plan for four mounts in two groups is as short as a search finds" {
  set_time_limit(120s)
  expect_shortest(["a", "b", "c", "d"], ["g", "h"], Ties.empty(), _ => true)
}

test "so is every plan from two groups with slaves and any fifth mount, given a third group" {
  set_time_limit(120s)
  core = state_of("a=g b<g c=h d<h")
  expect_shortest(["a", "b", "c", "d", "e"], ["g", "h", "i"], Ties.empty(), start => {
    core.all((mount, propagation) => start[mount] == propagation)
  })
}

test "so is every plan for four mounts if one of the groups is outside" {
  set_time_limit(120s)
  expect_shortest(["a", "b", "c", "d"], ["g", "o"], ties_of("o"), _ => true)
}

// This knows nothing of rings. It searches the states in which all the lasting groups have a peer.
test "a group that's to last is only emptied if no plan that keeps them all is as short" {
  set_time_limit(120s)
  start = state_of("a=g b=h c=i {each("d", "d=g", "d<g")} {each("e", "e=h", "e<h")}")
  groups: List<Text> = ["g", "h", "i"]
  states = plain.every_state(start.keys(), groups)
  neighbors = plain.neighbors(states, plain.every_step(start.keys(), groups))
  from = states.find(start) else panic("the start isn't among the states")
  var searches = Map<List<Text>, Map<Int, Int>>()
  for to, goal in states {
    steps = plan(start, goal, Ties.empty()).steps
    if plain.emptied(start, steps, goal, Ties.empty()).is_empty() { continue }
    kept = groups.filter(group => goal.values().has(:shared(group)))
    if not searches.has(kept) {
      is_good = states.map(state => kept.all(group => state.values().has(:shared(group))))
      searches[kept] =
        plain.distances(neighbors.map(all => all.filter(next => is_good[next])), from)
    }

    expect searches[kept][to] > steps.size
  }
}

// Compares the plan for each edit that respects the feeds with a search of all lists of steps.
fn expect_shortest_with_feeds(start: State, groups: [Text], ties: Ties) {
  distances = plain.distances_with_feeds(start, plain.every_step(start.keys(), groups), ties)
  for goal in plain.every_state(start.keys(), groups, ties) {
    if not plain.respects_feeds(start, goal, ties) { continue }
    expect_good_plan(start, goal, ties, fewest: distances[goal.values()])
  }
}

test "so is every plan from a chain or a fork of feeds and any fourth mount" {
  set_time_limit(120s)
  start = state_of("a=g b=f c=e {each("d", "d=g", "d<g", "d=f", "d<f", "d=e", "d<e")}")
  expect_shortest_with_feeds(start, ["g", "f", "e"], ties_of(each("f<g e<f", "f<g e<g", "g<f f<e")))
}

test "so is every plan from groups that an outside one feeds" {
  set_time_limit(120s)
  start = state_of("a=f b=e c<e {each("d", "d<o", "d=f", "d<f")}")
  expect_shortest_with_feeds(start, ["o", "f", "e"], ties_of("o f<o e<f"))
}

type Extras = List<(Role<OfSix>, Role<OfSix>)> where it.size <= 16

// These are too large to search, but `plan` panics unless it can show that its steps are the
// fewest.
test "shuffled groups get a legal and shortest plan" (
  ranks: [u8; 6],
  has_slave: [Bool; 6],
  extras: Extras,
) {
  var sample = Edit {}
  sample.add_shuffled_groups(ranks, has_slave)
  expect_good_plan(sample.start, sample.goal, Ties.empty())
  for index, (from, to) in extras {
    sample.add("extra{index}", from, to)
    expect_good_plan(sample.start, sample.goal, Ties.empty())
  }
}

// Each of the groups 4 and 5 ends or stays, while those that may feed them are shuffled.
test "fed groups among shuffled ones get a legal and shortest plan" (
  ranks: [u8; 4],
  feeders: (OfSix, OfSix),
  extras: Extras,
) {
  fed_by: Map<Text, Text> = Map.of_pairs([("4", "{feeders.0}"), ("5", "{feeders.1}")])
  ties = Ties.of(Set.of(["o"]), fed_by) catch _ { ties_of("o 4<o 5<4") }
  var sample = Edit { start: state_of("x=4 y=5"), goal: state_of("x y") }
  sample.add_shuffled_groups(ranks, has_slave: [true; 4])
  expect_good_plan(sample.start, sample.goal, ties)
  for index, (from, to) in extras {
    mount = "extra{index}"
    sample.add(mount, from, to)
    if not plain.respects_feeds(sample.start, sample.goal, ties) {
      sample.goal[mount] = :slave("o")
    }

    expect_good_plan(sample.start, sample.goal, ties)
  }
}

import ./listing
import ./plain { state_of, ties_of }
import ./shortest

fn waits_between(start: Str, goal: Str, ties: Ties = Ties.empty()) -> Text {
  (from, to) = (state_of(start), state_of(goal))
  plan = shortest.plan(from, to, ties)
  printed = listing.format_steps(plan.steps)
  lines = printed.lines()
  find(from, plan.steps, to, ties, plan.lasting)
    .map(wait => "{lines[wait.earlier]} < {lines[wait.later]}")
    .join(", ")
}

test "in a group that keeps a peer, a step waits only for its own mount's" {
  expect waits_between("k=g a=g s<g x y", "k=g a<g s x=g y<g") == "share y g < slave y"
  expect waits_between("a=o s<o x", "a s x=o", ties_of("o")) == ""
}

test "only the last peer waits for the slaves and the fed groups to leave" {
  expect waits_between("a=g b=g s<g x=f", "a b s x", ties_of("f<g"))
    == "private s < private b, private x < private b"
}

test "if a slave stays, the last peer waits for a new one, as a demotion does" {
  expect waits_between("a=g s<g x", "a s<g x=g") == "share x g < private a"
  expect waits_between("a=g x", "a<g x=g") == "share x g < slave a"
}

test "so does the last peer of a group that's to last, unless it opens a ring" {
  expect waits_between("a=g x", "a x=g") == "share x g < private a"
  expect waits_between("a=g b=h", "a=h b=g") == "share a h < share b g"
}

test "a stand-in stays until its ring has turned" {
  expect waits_between("a=g s<g b=h t<h x", "a=h s<g b=g t<h x=k")
    == "share x g < share a h, share a h < share b g, share x g < share x k, share b g < share x k"
}

// Tries every order of the steps that keeps to the waits.
fn expect_legal_orders(
  start: State,
  steps: [Step],
  goal: State,
  ties: Ties,
  lasting: read Lasting?,
) {
  waits = find(start, steps, goal, ties, lasting)
  emptied = plain.emptied(start, steps, goal, ties)
  kept = if lasting is some(given) { given.groups.difference(emptied) } else { Set<Text>() }
  expect waits.all(wait => wait.earlier < wait.later)

  // The state depends only on which steps are done, so each such set is tried once.
  var worlds = Map.of_pairs([(List.filled(steps.size, false), plain.World.of(start, ties))])
  var next = 0
  while next < worlds.size {
    (done, world) = (copy worlds.key_at(next), copy worlds.value_at(next))
    next += 1
    expect kept.all(group => world.state.values().has(:shared(group)))
    for at, step in steps {
      if done[at] or waits.any(wait => wait.later == at and not done[wait.earlier]) { continue }
      var more = copy done
      more[at] = true
      worlds[more] = world.after(step, ties) else panic("{step} isn't legal after {done}")
    }
  }

  expect worlds.value_at(worlds.size - 1).state == goal
}

test "every order that keeps to the waits is legal, for every edit of these tables" {
  set_time_limit(120s)
  (text, tied) = each(
    ("a=g b<g c=h d<h e", ""),
    ("a=g b<g c=h d<h e=g", ""),
    ("a=g b<g c=h d<h e<g", "i"),
    ("a=g b<g c=h d<h e=i", "i<g"),
    ("a=g b=h c=i d<i e=h", "h<g i<h"),
  )
  (start, ties) = (state_of(text), ties_of(tied))
  for goal in plain.every_state(start.keys(), ["g", "h", "i"], ties) {
    if not plain.respects_feeds(start, goal, ties) { continue }
    plan = shortest.plan(start, goal, ties)
    expect_legal_orders(start, plan.hasty_steps, goal, ties, none)
    expect_legal_orders(start, plan.steps, goal, ties, plan.lasting)
  }
}

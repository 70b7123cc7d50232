import ./plain { state_of, ties_of }

const no_ties = Ties.empty()

fn Table.matches(self, state: State) -> Bool {
  state.all((mount, propagation) => @propagation(mount) == propagation)
}

test "a demoted mount receives from its former peers, who stay together" {
  var table = Table.of(state_of("a=g b=g c=g d<g"), no_ties)
  expect table.apply(Step { mount: "a", action: :slave })
  expect table.matches(state_of("a<g b=g c=g d<g"))
}

test "the last peer can't leave its slaves, or be demoted" {
  var table = Table.of(state_of("a=g b<g c=h"), no_ties)
  expect not table.apply(Step { mount: "a", action: each(:private, :slave, :share("h")) })
  expect not table.apply(Step { mount: "c", action: :slave })
  expect table.matches(state_of("a=g b<g c=h"))
}

test "a feeder's last peer can't leave until the fed group's has" {
  ties = ties_of("f<g")
  var table = Table.of(state_of("a=g b=f"), ties)
  expect not table.apply(Step { mount: "a", action: each(:private, :share("f"), :share("h")) })
  expect table.apply(Step { mount: "b", action: :private })
  expect table.apply(Step { mount: "a", action: :private })
}

test "every step in every small table does what the plain model says" {
  ties = each(no_ties, ties_of("h"))
  for state in plain.every_state(["a", "b", "c", "d"], ["g", "h"], ties) {
    for step in plain.every_step(["a", "b", "c", "d", "missing"], ["g", "h", "new"]) {
      var table = Table.of(state, ties)
      expected = plain.after(state, step, ties)
      expect table.apply(step) == (expected is not none)
      expect table.matches(expected else state)
    }
  }
}

test "a slave of a group with no peer is found" {
  expect find_orphan(state_of("a<g b=g c"), no_ties) is none
  expect find_orphan(state_of("a<g b=g c<h d<h"), no_ties) == "c"
}

test "steps reach a goal only in a legal order, and only if nothing else differs" {
  start = state_of("a=g b<g c")
  leave = Step { mount: "a", action: :private }
  join = Step { mount: "c", action: :share("g") }
  expect reaches(start, [join, leave], state_of("a b<g c=g"), no_ties)
  expect not reaches(start, [leave, join], state_of("a b<g c=g"), no_ties)
  expect not reaches(start, [join], state_of("a b<g c=g"), no_ties)
  expect not reaches(start, [join, leave], state_of("b<g c=g"), no_ties)
}

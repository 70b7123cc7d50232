import ./plain { state_of }

test "the last step can be taken back" {
  var route = Route.new(state_of("a"), Ties.empty(), Set())
  expect route.pop() is none
  join = Step { mount: "a", action: :share("g") }
  leave = Step { mount: "a", action: :private }
  route.push(join)
  route.push(leave)
  expect route.pop() == leave and route.steps == [join]
}

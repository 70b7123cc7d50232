import ./plain { state_of }
import ./shortest

test "every legal order of a plan is allowed just if the plain model says that it keeps the groups" {
  set_time_limit(120s)
  start = state_of(each("a=g b=h c=i d", "a=g b=h c=i d<h", "a=g b=h c=g d<g"))
  ties = Ties.empty()
  for goal in plain.every_state(start.keys(), ["g", "h", "i"]) {
    plan = shortest.plan(start, goal, ties)
    for order in plain.legal_orders(start, plan.steps, ties) {
      expect plan.lasting.allows(order, ties)
        == (plain.after_all(start, order) == goal and plain.keeps_groups(start, order, goal, ties))
    }
  }
}

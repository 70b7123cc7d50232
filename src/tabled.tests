import ./plain { state_of }

test "the tables are ranked as the snapshot lists them, and a run of steps is one visit" {
  steps = ["a:x", "a:y", "c:x", "a:z"].map(mount => Step { mount, action: :private })
  tabled = TabledSteps.of(state_of("c:x b:x a:x a:y a:z"), steps)
  expect tabled.tables == [2, 2, 0, 2] and tabled.table_count == 3

  own = tabled.positions()
  expect tabled.visits(own) == [2, 0, 2] and tabled.has_second_visit(own)

  sorted = tabled.sorted_by_table(own)
  expect sorted == [2, 0, 1, 3] and not tabled.has_second_visit(sorted)
}

import ./model { Step }
import ./plain { state_of }

// Each letter, from a to d, is the table of a step. Returns the order of the tour.
fn tour(tables: Str, waits: [(Int, Int)]) -> List<Int> {
  steps = tables.char_list().map(letter => Step { mount: "{letter}:m", action: :private })
  tabled = TabledSteps.of(state_of("a:m b:m c:m d:m"), steps)
  order(tabled, waits.map(((earlier, later)) => Wait { earlier, later }))
}

test "with no waits, the tables come in order, and so do their steps" {
  expect tour("cabac", []) == [1, 3, 2, 0, 4]
  expect tour("", []) == []
}

test "a table is put off until all of it can be done, and no longer" {
  expect tour("abcad", [(2, 3)]) == [1, 2, 0, 3, 4]
}

test "a wait within a table doesn't put it off" {
  expect tour("baaa", [(1, 2), (2, 3)]) == [1, 2, 3, 0]
}

test "if tables wait for each other, the one that most wait for is visited twice" {
  expect tour("abccab", [(0, 3), (1, 3), (2, 4), (2, 5)]) == [2, 0, 4, 1, 5, 3]
}

test "a first visit doesn't take steps out of their order for nothing" {
  expect tour("abbaa", [(0, 2), (1, 3)]) == [0, 1, 2, 3, 4]
}

type Label = a | b | c | d
type Labels = List<Label> where 1 <= it.size <= 12

test "each step is taken once, after those that it waits for" (
  labels: Labels,
  pairs: [(u8, u8); 8],
) {
  waits = pairs
    .map(((a, b)) => (Int(a) % labels.size, Int(b) % labels.size))
    .filter(((earlier, later)) => earlier < later)
  taken = tour(labels.map(label => label.name).join(""), waits)
  expect taken.sorted() == List.filled_by(labels.size, at => at)
  for (earlier, later) in waits {
    expect taken.find(earlier) is some(at) and taken[at..].has(later)
  }
}

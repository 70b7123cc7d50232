// Each letter is the table of a step. Returns the steps' positions in the order of the tour.
fn tour(tables: Str, waits: [(Int, Int)]) -> List<Int> {
  ranks = tables.bytes.map(letter => Int(letter - 'a'))
  order(ranks, 26, waits.map(((earlier, later)) => Wait { earlier, later }))
}

test "with no waits, the tables come in order, and so do their steps" {
  expect tour("cabac", []) == [1, 3, 2, 0, 4]
  expect tour("", []) == []
}

test "a table is put off until all of it can be done, and no longer" {
  expect tour("abcad", [(2, 3)]) == [1, 2, 0, 3, 4]
}

test "a wait within a table doesn't put it off" {
  expect tour("baaa", [(1, 2), (2, 3)]) == [1, 2, 3, 0]
}

test "if tables wait for each other, the one that most wait for is visited twice" {
  expect tour("abccab", [(0, 3), (1, 3), (2, 4), (2, 5)]) == [2, 0, 4, 1, 5, 3]
}

test "a first visit doesn't take steps out of their order for nothing" {
  expect tour("abbaa", [(0, 2), (1, 3)]) == [0, 1, 2, 3, 4]
}

type Rank = Int where 0 <= it < 4
type Ranks = List<Rank> where 1 <= it.size <= 12

test "each step is taken once, after those that it waits for" (ranks: Ranks, pairs: [(u8, u8); 8]) {
  waits = pairs
    .map(((a, b)) => Wait { earlier: Int(a) % ranks.size, later: Int(b) % ranks.size })
    .filter(wait => wait.earlier < wait.later)
  taken = order(ranks.map(rank => Int(rank)), 4, waits)
  expect taken.sorted() == List.filled_by(ranks.size, at => at)
  for wait in waits {
    expect taken.find(wait.earlier) is some(at) and taken[at..].has(wait.later)
  }
}

// Orders the steps as visits to the tables, keeping to the waits.
//
// It goes to the first table that can be finished. If there's none, some table needs two visits,
// and it picks the one whose steps the others are waiting for most.
import ./tabled { TabledSteps }
import ./waits { Wait }

// What's left to do in a table.
type Backlog {
  blocked: Map<Int, Int> = Map(),  // how many waits each step has left
  ready: Heap<Int> = Heap(),       // the steps that a visit could take
  awaited: List<Wait> = [],        // the other tables' waits for those steps
}

// The least of these is the next table to visit.
data Candidate { is_partial: Bool, fewer_waits: Int, table: Int }

Candidate is Ordered

pub fn order(tabled: TabledSteps, waits: [Wait]) -> List<Int> {
  proved require every wait in waits { 0 <= wait.earlier < wait.later < tabled.steps.size }
  claim tabled.has_positions(result)
  claim never panics
  claim terminates

  tables = tabled.tables
  var followers = List.filled(tables.size, List<Int>())
  var backlogs = List.filled(tabled.table_count, Backlog {})

  // Each step also waits for the tour to begin.
  for step, table in tables { backlogs[table].blocked[step] = 1 }

  for wait in waits {
    invariant every backlog in backlogs { backlog.is_within(tables.size) }

    followers[wait.earlier].push(wait.later)
    backlogs[tables[wait.later]].blocked.increment(wait.later)
  }

  var taken = List<Int>(), candidates = Heap<Candidate>()
  var released = tabled.positions()
  while taken.size < tables.size {
    invariant every backlog in backlogs { backlog.is_within(tables.size) }
    invariant every step in taken { 0 <= step < tables.size }
    invariant every step in released { 0 <= step < tables.size }
    invariant every each in candidates.items() { 0 <= each.table < tabled.table_count }

    for step in released {
      invariant every backlog in backlogs { backlog.is_within(tables.size) }
      invariant every each in candidates.items() { 0 <= each.table < tabled.table_count }

      table = tables[step]
      backlogs[table].end_wait(step, followers)
      if backlogs[table].candidate(table) is some(next) { candidates.push(next, (a, b) => a < b) }
    }

    table = pop_current(edit candidates, backlogs) else break
    taken.append(backlogs[table].visit())
    released = replace(edit backlogs[table].awaited, []).map(wait => wait.later)
  }

  taken
}

// A step that's ready no longer holds up those of its own table, since one visit can take them all.
fn Backlog.end_wait(edit self, first: Int, followers: [List<Int>]) {
  proved require @is_within(followers.size), are_followers(followers)
  claim @is_within(followers.size)

  var released: List<Int> = [first]
  while released.pop() is some(step) {
    invariant @is_within(followers.size)
    decreases (@blocked.size, released.size)

    left = @blocked.get(step) else continue
    if left > 1 {
      @blocked[step] = left - 1
      continue
    }

    _ = @blocked.swap_remove(step)
    @ready.push(step, (a, b) => a < b)
    for later in followers[step] {
      invariant @is_within(followers.size)

      if @blocked.has(later) {
        released.push(later)
      } else {
        @awaited.push(Wait { earlier: step, later })
      }
    }
  }
}

// A visit that can't finish the table stops at the last step that another table waits for. The
// later ones can wait for the next visit, and so keep their order.
fn Backlog.visit(edit self) -> List<Int> {
  claim result.is_empty() == (old @ready).is_empty()
  claim every count: Int {
    if (old self).is_within(count) {
      @is_within(count) and every step in result { 0 <= step < count }
    }
  }

  last = if @blocked.is_empty() { none } else { @awaited.map(wait => wait.earlier).max() }
  var taken = List<Int>()
  while @ready.pop((a, b) => a < b) is some(step) {
    invariant every count: Int {
      if (old self).is_within(count) {
        @is_within(count) and every each in taken { 0 <= each < count }
      }
    }

    taken.push(step)
    if step == last { break }
  }

  taken
}

fn Backlog.candidate(self, table: Int) -> Candidate? {
  is_partial = not @blocked.is_empty()
  if @ready.is_empty() or (is_partial and @awaited.is_empty()) { return none }
  Candidate { is_partial, fewer_waits: if is_partial { -@awaited.size } else { 0 }, table }
}

// A table is pushed again whenever it changes, so this skips the entries that are out of date.
fn pop_current(edit candidates: Heap<Candidate>, backlogs: [Backlog]) -> Int? {
  proved require every each in candidates.items() { 0 <= each.table < backlogs.size }
  claim every each in candidates.items() { 0 <= each.table < backlogs.size }
  claim if result is some(table) {
    0 <= table < backlogs.size and not backlogs[table].ready.is_empty()
  }

  while candidates.pop((a, b) => a < b) is some(best) {
    if backlogs[best.table].candidate(best.table) == best { return best.table }
  }

  none
}

// The rest is for the proof.

// True if it only has steps of a plan of this size.
spec fn Backlog.is_within(self, count: Int) -> Bool {
  (every step, _ in @blocked { 0 <= step < count })
    and (every step in @ready.items() { 0 <= step < count })
    and every wait in @awaited { 0 <= wait.later < count }
}

spec fn are_followers(followers: [List<Int>]) -> Bool {
  every steps in followers {
    every step in steps { 0 <= step < followers.size }
  }
}

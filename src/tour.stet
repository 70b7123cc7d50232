// Goes from table to table, and on each visit takes all the steps that have nothing to wait for.
//
// It goes to the first table that can be finished. If there's none, some table needs two visits,
// and it picks the one whose steps the others are waiting for most.
import ./waits { Wait }

// What's left to do in a table. A step is known by its position in the plan.
type Backlog {
  blocked: Map<Int, Int> = Map(),  // how many waits each step has left
  ready: List<Int> = [],           // the steps that a visit would take
  followers: List<Int> = [],       // the other tables' steps, once for each wait that it would end
}

// The least of these is the next table to visit.
data Candidate { is_partial: Bool, fewer_followers: Int, table: Int }

Candidate is Ordered

// `tables` has the rank of each step's table. Returns the steps' positions, in their new order.
pub fn order(tables: [Int], table_count: Size, waits: [Wait]) -> List<Int> {
  var followers = List.filled(tables.size, List<Int>())
  var backlogs = List.filled(table_count, Backlog {})

  // Each step also waits for the tour to begin.
  for step, table in tables { backlogs[table].blocked[step] = 1 }
  for wait in waits {
    followers[wait.earlier].push(wait.later)
    backlogs[tables[wait.later]].blocked.increment(wait.later)
  }

  var taken = List<Int>(), candidates = Heap<Candidate>()
  var released = List.filled_by(tables.size, step => step)
  while taken.size < tables.size {
    for step in released {
      table = tables[step]
      backlogs[table].end_wait(step, followers)
      if backlogs[table].candidate(table) is some(next) { candidates.push(next, (a, b) => a < b) }
    }

    table = pop_current(edit candidates, backlogs) else break
    edit backlog = backlogs[table]
    taken.append(replace(edit backlog.ready, []).sorted())
    released = replace(edit backlog.followers, [])
  }

  taken
}

// A step that's ready no longer holds up those of its own table, since one visit can take them all.
fn Backlog.end_wait(edit self, first: Int, followers: [List<Int>]) {
  var released: List<Int> = [first]
  while released.pop() is some(step) {
    left = @blocked.get(step) else {
      @followers.push(step)
      continue
    }

    if left > 1 {
      @blocked[step] = left - 1
    } else {
      _ = @blocked.swap_remove(step)
      @ready.push(step)
      released.extend(followers[step])
    }
  }
}

fn Backlog.candidate(self, table: Int) -> Candidate? {
  if @ready.is_empty() { return none }
  is_partial = not @blocked.is_empty()
  Candidate { is_partial, fewer_followers: if is_partial { -@followers.size } else { 0 }, table }
}

// A table is pushed again whenever it changes, so this skips the entries that are out of date.
fn pop_current(edit candidates: Heap<Candidate>, backlogs: [Backlog]) -> Int? {
  while candidates.pop((a, b) => a < b) is some(best) {
    if backlogs[best.table].candidate(best.table) == best { return best.table }
  }

  none
}

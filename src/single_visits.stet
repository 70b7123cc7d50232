// Finds an order with one visit to each table, for a plan with no share step, if there is one.
//
// In such a plan, the only thing that can hold up a step is a group that loses all its peers. A
// table that *needs* such a group, to receive from, can't come after all those that *hold* a peer
// of it. Within a table, the plan's own order has the receivers leave first.
//
// So the order is found from its end. A table can be put before those that are placed if they, or
// it, hold all that it needs. Placing one never hinders another, so no choice has to be taken back.
import ./model { State }
import ./tabled { TabledSteps }
import ./ties { Ties }

// `steps` has positions, and a group is known by a number.
type Visit { steps: List<Int> = [], holds: Set<Int> = Set(), needs: Set<Int> = Set() }

// Work is counted in the tables and groups that are looked at. It only limits how closely the order
// keeps to the command line's.
const most_work = 1_000_000

pub fn order(start: State, tabled: TabledSteps, goal: State, ties: Ties) -> List<Int>? {
  proved require every step in tabled.steps { start.has(step.mount) }
  claim never panics
  claim terminates

  if tabled.steps.any(step => step.action is :share(_)) { return none }
  visits = list_visits(start, tabled, goal, ties)
  placed = place_from_end(visits, List.filled_by(visits.size, at => at))
  if placed.size < visits.size { return none }
  prefer_early(visits, placed).flat_map(at => copy visits[at].steps)
}

fn list_visits(start: State, tabled: TabledSteps, goal: State, ties: Ties) -> List<Visit> {
  proved require every step in tabled.steps { start.has(step.mount) }

  remaining = model.shared_groups(goal).union(ties.outside)
  var visits = List.filled(tabled.table_count, Visit {}), numbers = Map<Text, Int>()
  for at, step in tabled.steps {
    edit visit = visits[tabled.tables[at]]
    visit.steps.push(at)
    was = start[step.mount]
    if was is :shared(group) { visit.holds.add(numbers.get_or_insert(group, numbers.size)) }
    if was.master(ties) is some(group) and not remaining.has(group) {
      visit.needs.add(numbers.get_or_insert(group, numbers.size))
    }
  }

  for edit visit in visits { visit.needs = visit.needs.difference(visit.holds) }
  visits.retain(visit => not visit.steps.is_empty())
  visits
}

// Returns as many of the `wanted` visits as can be placed, from the last to the first.
fn place_from_end(visits: [Visit], wanted: [Int]) -> List<Int> {
  proved require are_within(wanted, visits)
  claim are_within(result, visits)

  var missing = Map<Int, Int>(), waiting = Map<Int, List<Int>>(), ready = Heap<Int>()
  for at in wanted {
    invariant are_within(ready.items(), visits)
    invariant every each, _ in missing { 0 <= each < visits.size }

    needs = visits[at].needs
    for group in needs { waiting.get_or_insert(group, []).push(at) }
    if needs.is_empty() { ready.push(at, (a, b) => a > b) } else { missing[at] = needs.size }
  }

  var placed = List<Int>()
  for _ in wanted {
    invariant are_within(ready.items(), visits), are_within(placed, visits)
    invariant every each, _ in missing { 0 <= each < visits.size }

    at = ready.pop((a, b) => a > b) else break
    placed.push(at)
    for group in visits[at].holds {
      invariant are_within(ready.items(), visits)

      for other in waiting.swap_remove(group) else continue {
        invariant are_within(ready.items(), visits)

        count = missing.get(other) else continue
        if count > 1 { missing[other] = count - 1 } else { ready.push(other, (a, b) => a > b) }
      }
    }
  }

  placed
}

// Goes each time to the first table without which the rest can still be placed.
fn prefer_early(visits: [Visit], placed: [Int]) -> List<Int> {
  proved require are_within(placed, visits)
  claim are_within(result, visits)

  var left = copy placed, taken = Set<Int>(), work_left = most_work

  // For a table that was tried too early, one that has to come before it.
  var blockers = Map<Int, Int>()
  for _ in placed {
    invariant are_within(left, visits), every at in taken { 0 <= at < visits.size }

    known = left.last() else break
    if work_left <= 0 { break }
    work_left -= left.size
    for first in left.filter(at => at < known).sorted() {
      if work_left <= 0 { break }
      if blockers.get(first) is some(blocker) and not taken.has(blocker) { continue }
      others = left.filter(at => at != first)
      for at in others {
        work_left = max(work_left - 1 - visits[at].holds.size - visits[at].needs.size, 0)
      }

      rest = place_from_end(visits, others)
      is_placed = Set.of(rest)
      if others.first_where(at => not is_placed.has(at)) is some(blocker) {
        blockers[first] = blocker
      } else {
        left = rest + [first]
        break
      }
    }

    taken.add(left.pop() else break)
  }

  taken.keys() + left.reversed()
}

spec fn are_within(positions: [Int], visits: [Visit]) -> Bool {
  every at in positions { 0 <= at < visits.size }
}

// Looks for a better order than the tour's.
//
// The tour's waits settle in advance which peer leaves last and who relieves it, though others
// might do as well. So it can visit a table twice where once is enough. This tries the visits on a
// mount table instead. That can take exponential time, so it only does a fixed amount of work.
import ./lasting { Lasting }
import ./model { Propagation, State }
import ./mounts { Table }
import ./tabled { TabledSteps }
import ./ties { Ties }

// Work is counted in the steps that are looked at. One lead can take as much as the square of their
// number, so a longer plan isn't searched at all.
const most_work = 500_000
const most_steps = 500

// The start of an order. The fields before `taken` rank it, as if the rest went as well as it
// could.
data Lead {
  headings: Int,
  visits: List<Int>,    // the tables, in the order of the headings so far
  by_table: List<Int>,  // each table's steps in their new order, one table after another
  taken: List<Int>,
}

Lead is Ordered

type Search {
  tabled: read TabledSteps,
  lasting: read Lasting?,
  mounts: Table,
  turned: Set<Text> = Set(),  // the open rings in which a step has emptied a group
  work_left: Size = most_work,
}

// Returns the best order that it finds, which may be the `known` one. With no `lasting`, an order
// only has to be legal.
pub fn improve(
  start: State,
  tabled: TabledSteps,
  ties: Ties,
  lasting: read Lasting?,
  known: [Int],
) -> List<Int> {
  proved require tabled.has_positions(known)
  claim tabled.has_positions(result)
  claim never panics
  claim terminates

  if tabled.steps.size > most_steps { return copy known }

  var search = Search { tabled, lasting, mounts: Table.of(start, ties) }
  fallback = search.lead(known)
  var leads = Heap.of([search.lead([]), fallback], (a, b) => a < b), seen = Set<List<Int>>()
  while search.work_left > 0 {
    invariant every each in leads.items() { tabled.has_positions(each.taken) }
    decreases search.work_left

    lead = leads.pop((a, b) => a < b) else break
    if lead.taken.size == tabled.steps.size { return lead.taken }
    spec before = search.work_left
    search.spend(1)
    prove search.work_left < before

    // The state depends only on which steps were taken, and the best way to it comes first.
    done = lead.taken.sorted()
    if seen.has(done) { continue }
    seen.add(done)

    longer = search.follow(lead, may_revisit: lead.headings < fallback.headings)
    for next in longer { leads.push(next, (a, b) => a < b) }
  }

  copy known
}

fn Search.spend(edit self, work: Size) { @work_left = max(@work_left - work, 0) }

fn Search.lead(edit self, taken: [Int]) -> Lead {
  proved require @tabled.has_positions(taken)
  claim result.taken == taken, @work_left <= old @work_left

  @spend(@tabled.steps.size)
  left = @left_after(taken)
  visits = @tabled.visits(taken)
  Lead {
    headings: visits.size + Set.of(left.map(at => @tabled.tables[at])).size,
    visits,
    by_table: @tabled.sorted_by_table(taken + left),
    taken: copy taken,
  }
}

fn Search.left_after(self, taken: [Int]) -> List<Int> {
  claim @tabled.has_positions(result)

  done = Set.of(taken)
  @tabled.positions().filter(at => not done.has(at))
}

// Returns the leads that add a visit to this one.
fn Search.follow(edit self, lead: Lead, may_revisit: Bool) -> List<Lead> {
  proved require @tabled.has_positions(lead.taken)
  claim every each in result { @tabled.has_positions(each.taken) }
  claim @work_left <= old @work_left

  var leads = List<Lead>(), earlier = List<Undo>()
  for at in lead.taken { _ = @try_step(at, edit earlier) }

  left = @left_after(lead.taken)
  for _, own in left.group_by(at => @tabled.tables[at]) {
    invariant every each in leads { @tabled.has_positions(each.taken) }

    visit = @try_visit(own)
    for count in 1..=visit.size {
      invariant every each in leads { @tabled.has_positions(each.taken) }

      // A visit may also stop before a step that would be out of its order.
      may_stop = count == visit.size or visit[count] != own[count]
      if count == own.size or (may_revisit and may_stop) {
        leads.push(@lead(copy lead.taken + visit[..count]))
      }
    }
  }

  @take_back(earlier)
  leads
}

// Returns as many of the steps as can be taken, always choosing the first that's legal.
fn Search.try_visit(edit self, own: [Int]) -> List<Int> {
  proved require @tabled.has_positions(own)
  claim @tabled.has_positions(result), result.size <= own.size, @work_left <= old @work_left

  var left = copy own, taken = List<Int>(), undos = List<Undo>()
  while @take_first_legal(left, edit undos) is some(index) { taken.push(left.remove(index)) }

  @take_back(undos)
  taken
}

fn Search.take_first_legal(edit self, left: [Int], edit undos: List<Undo>) -> Int? {
  proved require @tabled.has_positions(left)
  claim if result is some(index) { 0 <= index < left.size }
  claim @work_left <= old @work_left

  var held_up = Set<Text>()
  for index, at in left {
    if not held_up.has(@tabled.steps[at].mount) and @try_step(at, edit undos) { return index }
    held_up.add(@tabled.steps[at].mount)
  }

  none
}

// `ring` is the open ring in which the step emptied a group.
data Undo { mount: Text, was: Propagation, ring: Text? }

fn Search.try_step(edit self, at: Int, edit undos: List<Undo>) -> Bool {
  @spend(1)
  step = @tabled.steps[at]
  was = @mounts.propagation(step.mount) else return false
  var ring: Text? = none
  if was is :shared(group)
      and @lasting is some(lasting)
      and lasting.groups.has(group)
      and not @mounts.has_other_peer(group, step.mount) {
    ring = lasting.ring_to_turn(group, @turned)
    if ring is none { return false }
  }

  if not @mounts.apply(step) { return false }
  if ring is some(name) { @turned.add(name) }
  undos.push(Undo { mount: step.mount, was, ring })
  true
}

fn Search.take_back(edit self, undos: [Undo]) {
  for undo in reverse undos {
    @mounts.set(undo.mount, undo.was)
    if undo.ring is some(name) { _ = @turned.swap_remove(name) }
  }
}

// A plan's steps with the table of each, which is what every way of gathering them starts from.
//
// A step is known by its *position* in the plan, so an *order* is a list of positions. A table is
// known by its *rank* on the command line. A *visit* is a run of steps in one table, and gets one
// heading.
import ./listing
import ./model { State, Step }

// `tables` has the rank of each step's table.
pub type TabledSteps {
  pub readonly steps: [Step],
  pub readonly tables: List<Int>,
  pub readonly table_count: Size,
}
  claim @tables.size == @steps.size, every table in @tables { 0 <= table < @table_count }

pub fn TabledSteps.of(start: State, steps: [Step]) -> TabledSteps {
  proved require every step in steps { start.has(step.mount) }
  claim identical(result.steps, steps)

  ranks = rank_tables(start)
  tables = steps.map(step => ranks[listing.label_in(step.mount)])
  TabledSteps { steps, tables, table_count: ranks.size }
}

// Numbers the labels from 0. The snapshot lists the tables as the command line does.
fn rank_tables(start: State) -> Map<Text, Int> {
  claim every mount, _ in start { result.has(listing.label_in(mount)) }
  claim every _, rank in result { 0 <= rank < result.size }

  var ranks = Map<Text, Int>()
  for mount, _ in start { _ = ranks.get_or_insert(listing.label_in(mount), ranks.size) }
  ranks
}

// Returns the plan's own order.
pub fn TabledSteps.positions(self) -> List<Int> { List.filled_by(@steps.size, at => at) }

// Each table's steps stay as they are in `order`.
pub fn TabledSteps.sorted_by_table(self, order: [Int]) -> List<Int> {
  proved require @has_positions(order)

  order.sorted_by(at => @tables[at])
}

// Returns the table of each visit that the order makes.
pub fn TabledSteps.visits(self, order: [Int]) -> List<Int> {
  proved require @has_positions(order)

  var visits = order.map(at => @tables[at])
  visits.dedup()
  visits
}

pub fn TabledSteps.has_second_visit(self, order: [Int]) -> Bool {
  proved require @has_positions(order)

  visits = @visits(order)
  visits.size > Set.of(visits).size
}

pub fn TabledSteps.in_order(self, order: [Int]) -> List<Step> {
  proved require is_permutation(order, range_list(0, @steps.size))
  claim is_permutation(result, @steps)

  order.map(at => @steps[at])
}

pub spec fn TabledSteps.has_positions(self, order: [Int]) -> Bool {
  every at in order { 0 <= at < @steps.size }
}

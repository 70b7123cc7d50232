// Edits for the tests to generate.
//
// Rings and cycles seldom come up by chance. So each group starts with a peer and perhaps a slave,
// the peers are shuffled among the groups, and generated mounts then get in the way.
import ./model { Propagation, State }

// A group is named by its number, and so is a table.
pub type OfFour = Int where 0 <= it < 4
pub type OfSix = Int where 0 <= it < 6

pub type Role<Group> = peer(Group) | slave(Group) | private

fn propagation_of<Group: Shown>(role: Role<Group>) -> Propagation {
  match role {
    :peer(group) => :shared("{group}")
    :slave(group) => :slave("{group}")
    :private => :private
  }
}

pub data Edit { start: State = State(), goal: State = State() }

pub fn Edit.add<Group: Shown>(edit self, mount: Text, from: Role<Group>, to: Role<Group>) {
  @start[mount] = propagation_of(from)
  @goal[mount] = propagation_of(to)
}

// Adds a group for each rank, whose peers change places as the ranks say. `tables` has the table of
// each peer and then of each slave, if the mounts are to be in any.
pub fn Edit.add_shuffled_groups(edit self, ranks: [u8], has_slave: [Bool], tables: [OfFour] = []) {
  shuffled = List.filled_by(ranks.size, group => group).sorted_by(group => ranks[group])
  for group in 0..ranks.size {
    @add<Int>("{label(tables, group)}peer{group}", :peer(group), :peer(shuffled[group]))
    if has_slave[group] {
      @add<Int>("{label(tables, ranks.size + group)}slave{group}", :slave(group), :slave(group))
    }
  }
}

fn label(tables: [OfFour], at: Int) -> Text {
  if tables.is_empty() { "" } else { "{tables[at]}:" }
}

// A mount table that takes steps one at a time, and refuses those that aren't legal.
import idmap { Groups, Id, NamedIdMap }
import ./model { Propagation, SpecState, State, Step }
import ./ties { Ties }

type Mount { name: Text }
type Group { name: Text }

pub type Table {
  pub readonly ties: read Ties,
  mounts: NamedIdMap<Text, Mount> = NamedIdMap.new(),
  groups: NamedIdMap<Text, Group> = NamedIdMap.new(),
  peers: Groups<Group, Mount> = Groups.new(),
  slaves: Groups<Group, Mount> = Groups.new(),
}
  // No link dangles, and no mount is both a peer and a slave.
  claim @peers.joins(@groups.by_id, @mounts.by_id), @slaves.joins(@groups.by_id, @mounts.by_id)
  claim every mount: Id<Mount> {
    @peers.owner_of(mount) is none or @slaves.owner_of(mount) is none
  }

  // Names and ids stand for each other.
  claim every name: Text {
    if @groups.find(name) is some(id) { @groups.at(id).name == name }
  }
  claim every id: Id<Group> {
    if @groups.has(id) { @groups.find(@groups.at(id).name) == id }
  }
  claim every name: Text {
    if @mounts.find(name) is some(id) { @mounts.at(id).name == name }
  }
  claim every id: Id<Mount> {
    if @mounts.has(id) { @mounts.find(@mounts.at(id).name) == id }
  }

pub fn Table.of(state: State, ties: Ties) -> Table {
  claim result.holds(SpecMap.of(state)), identical(result.ties, ties)

  var table = Table { ties }
  for name, propagation in state {
    invariant every mount: Text {
      table.propagation(mount) == if _rest.has(mount) { none } else { state.get(mount) }
    }

    table.set(name, propagation)
  }

  table
}

pub spec fn Table.holds(self, state: SpecState) -> Bool {
  every mount: Text { @propagation(mount) == state.get(mount) }
}

// Returns none if the table has no such mount.
pub fn Table.propagation(self, name: Text) -> Propagation? {
  mount = try @mounts.find(name)
  if @peers.owner_of(mount) is some(group) { return :shared(@groups.at(group).name) }
  if @slaves.owner_of(mount) is some(group) { return :slave(@groups.at(group).name) }
  :private
}

// Takes a step. If it isn't legal, this returns false and changes nothing.
pub fn Table.apply(edit self, step: Step) -> Bool {
  claim if not result { identical(self, old self) }
  claim identical(@ties, old @ties)

  // It takes just the steps that the model allows, and does what the model says.
  claim every state: SpecState {
    if (old self).holds(state) and model.is_sound(state, @ties) {
      if model.after(state, step, @ties) is some(next) {
        result and @holds(next)
      } else {
        not result
      }
    }
  }

  // A step changes only the mount that it names.
  claim every other: Text {
    other == step.mount or @propagation(other) == (old self).propagation(other)
  }

  // A demoted mount receives from its former group, which still has a peer.
  claim if result and step.action is :slave {
    (old self).propagation(step.mount) is some(:shared(group))
      and @propagation(step.mount) == :slave(group)
      and (@ties.outside.has(group) or any peer: Text { @propagation(peer) == :shared(group) })
  }

  current = @propagation(step.mount) else return false
  next: Propagation = match step.action {
    :share(group) => :shared(group)
    :slave => if current is :shared(group) { :slave(group) } else { return false }
    :private => :private
  }

  // The last peer of a group can't leave any slave or fed group behind, itself included.
  if current is :shared(group) and next != current and not @has_other_peer(group, step.mount) {
    if next is :slave(_) or @has_slaves(group) or @is_feeding(group, step.mount) { return false }
  }

  if next is :shared(group) and @ties.feeders.get(group) is some(feeder) {
    if not @has_other_peer(feeder, step.mount) { return false }
  }

  @set(step.mount, next)
  true
}

pub fn Table.has_other_peer(self, group: Text, mount: Text) -> Bool {
  claim result
    == (@ties.outside.has(group)
      or any peer: Text { peer != mount and @propagation(peer) == :shared(group) })

  if @ties.outside.has(group) { return true }
  id = @groups.find(group) else return false
  @peers.members_of(id).any(peer => @mounts.at(peer).name != mount)
}

fn Table.has_slaves(self, group: Text) -> Bool {
  claim result == any slave: Text { @propagation(slave) == :slave(group) }

  id = @groups.find(group) else return false
  not @slaves.members_of(id).is_empty()
}

// True if the group feeds one that has a peer besides the mount.
fn Table.is_feeding(self, group: Text, mount: Text) -> Bool {
  fed = @ties.fed.get(group) else return false
  fed.any(each => @has_other_peer(each, mount))
}

// Changes a mount, whether or not a legal step could.
pub fn Table.set(edit self, name: Text, to: Propagation) {
  claim @propagation(name) == to, identical(@ties, old @ties)
  claim every other: Text {
    other == name or @propagation(other) == (old self).propagation(other)
  }

  mount = @mounts.find_or_add_by(name, _ => Mount { name })
  _ = @peers.remove_member(mount)
  _ = @slaves.remove_member(mount)
  match to {
    :shared(group) => @peers.put(@groups.find_or_add_by(group, _ => Group { name: group }), mount)
    :slave(group) => @slaves.put(@groups.find_or_add_by(group, _ => Group { name: group }), mount)
    :private => {}
  }
}

// Returns the first slave whose group has no peer.
pub fn find_orphan(state: State, ties: Ties) -> Text? {
  claim (result is none) == model.has_no_orphans(SpecMap.of(state), ties)
  claim if result is some(mount) { state.has(mount) }

  table = Table.of(state, ties)
  for mount, propagation in state {
    if propagation is :slave(group) and not table.has_other_peer(group, mount) { return mount }
  }

  none
}

// Follows the steps, and returns true if all are legal and they end at exactly `goal`.
pub fn reaches(start: State, steps: [Step], goal: State, ties: Ties) -> Bool {
  proved require model.is_sound(SpecMap.of(start), ties)
  claim result == model.leads_to(SpecMap.of(start), steps, SpecMap.of(goal), ties)

  var table = Table.of(start, ties)
  spec var state = SpecMap.of(start)
  for done, step in steps {
    invariant table.holds(state), model.is_sound(state, ties)
    invariant every mount: Text { state.has(mount) == start.has(mount) }
    invariant model.leads_to(SpecMap.of(start), steps, SpecMap.of(goal), ties)
      == model.leads_to(state, steps[done..], SpecMap.of(goal), ties)

    if not table.apply(step) { return false }
    spec state = model.after(state, step, ties) else state
  }

  start.all((mount, _) => goal.has(mount))
    and goal.all((mount, propagation) => table.propagation(mount) == propagation)
}

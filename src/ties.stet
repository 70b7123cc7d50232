// What the kernel's tables say of the groups, besides which mounts are in them.
//
// An *outside* group has a peer that we can't see or change. A *fed* group's peers receive from
// another group, its *feeder*.

pub type Ties {
  pub readonly outside: Set<Text> = Set(),
  pub readonly feeders: Map<Text, Text> = Map(),    // by the fed group
  pub readonly fed: Map<Text, List<Text>> = Map(),  // by the feeder
  depths: Map<Text, Int> = Map(),
}
  claim are_inverses(@feeders, @fed)
  claim every group: Text { not (@outside.has(group) and @feeders.has(group)) }
  claim every _, depth in @depths { depth >= 0 }

  // A group is deeper than its feeder, so the feeds form no circle.
  claim every group: Text {
    if @feeders.get(group) is some(feeder) { depth_in(@depths, feeder) < depth_in(@depths, group) }
  }

// This group feeds itself, directly or not.
pub data Circle { group: Text }

// A snapshot in the program's own format has no ties.
pub fn Ties.empty() -> Ties {
  claim result.outside.is_empty(), result.feeders.is_empty()

  Ties {}
}

pub fn Ties.of(take outside: Set<Text>, take feeders: Map<Text, Text>) -> Ties {
  proved require every group: Text { not (outside.has(group) and feeders.has(group)) }
  claim if fails Circle(circle) { feeders.has(circle.group) }
  claim if succeeds {
    identical(result.outside, outside) and identical(result.feeders, feeders)
  }

  depths = find_depths(feeders)
  var fed = Map<Text, List<Text>>()
  for group, feeder in feeders {
    invariant every each: Text, source: Text {
      is_listed(fed, source, each) == (feeders.get(each) == source and not _rest.has(each))
    }

    fed.get_or_insert(feeder, []).push(group)
  }

  Ties { outside, feeders, fed, depths }
}

// Returns how many feeds lie between the group and one that isn't fed.
pub fn Ties.depth(self, group: Text) -> Int { depth_in(@depths, group) }

fn depth_in(depths: Map<Text, Int>, group: Text) -> Int { depths.get(group) else 0 }

fn find_depths(feeders: Map<Text, Text>) -> Map<Text, Int> {
  claim if succeeds {
    every group: Text {
      if feeders.get(group) is some(feeder) { depth_in(result, feeder) < depth_in(result, group) }
    }
  }

  claim if succeeds {
    every _, depth in result { depth >= 0 }
  }

  claim never panics

  var depths = Map<Text, Int>()
  for first, _ in feeders {
    invariant are_depths(feeders, depths)
    invariant every group: Text { _rest.has(group) or is_known(feeders, depths, group) }

    // Goes upstream to a group whose depth is known, and numbers the others on the way back.
    var chain = List<Text>(), group = copy first
    while not depths.has(group) and feeders.get(group) is some(feeder) {
      invariant chain.size <= feeders.size
      invariant (chain.first() else group) == first
      invariant every i in 0..chain.size { feeders.get(chain[i]) == (chain.get(i + 1) else group) }

      if chain.size == feeders.size { fail Circle { group } }
      chain.push(group)
      group = feeder
    }

    spec earlier = depths
    for at, fed in reverse chain {
      invariant are_depths(feeders, depths), is_known(feeders, depths, chain.get(at) else group)
      invariant every each: Text { depths.has(each) or not earlier.has(each) }

      depths[fed] = depth_in(depths, feeders[fed]) + 1
    }
  }

  depths
}

// The rest is for the proof.

pub spec fn Ties.without_feeds(self) -> Ties { Ties { outside: @outside } }

spec fn are_inverses(feeders: Map<Text, Text>, fed: Map<Text, List<Text>>) -> Bool {
  every group: Text, feeder: Text {
    (feeders.get(group) == feeder) == is_listed(fed, feeder, group)
  }
}

spec fn is_listed(fed: Map<Text, List<Text>>, feeder: Text, group: Text) -> Bool {
  fed.get(feeder) is some(groups) and groups.has(group)
}

spec fn is_known(feeders: Map<Text, Text>, depths: Map<Text, Int>, group: Text) -> Bool {
  depths.has(group) or not feeders.has(group)
}

// True if each group that has a depth is one deeper than its feeder.
spec fn are_depths(feeders: Map<Text, Text>, depths: Map<Text, Int>) -> Bool {
  every group: Text {
    if depths.get(group) is some(depth) {
      1 <= depth <= depths.size
        and feeders.get(group) is some(feeder)
        and is_known(feeders, depths, feeder)
        and depth == depth_in(depths, feeder) + 1
    }
  }
}

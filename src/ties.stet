// What the kernel's tables say of the groups, besides which mounts are in them.
//
// An *outside* group has a peer that we can't see or change. A *fed* group's peers receive from
// another group, its *feeder*.

pub type Ties {
  pub readonly outside: Set<Text> = Set(),
  pub readonly feeders: Map<Text, Text> = Map(),    // by the fed group
  pub readonly fed: Map<Text, List<Text>> = Map(),  // by the feeder
  depths: Map<Text, Int> = Map(),
}
  claim are_inverses(@feeders, @fed)

  // A group is deeper than its feeder, so the feeds form no circle.
  claim every group: Text {
    if @feeders.get(group) is some(feeder) { depth_in(@depths, feeder) < depth_in(@depths, group) }
  }

// This group feeds itself, directly or not.
pub data Circle { group: Text }

// A snapshot in the program's own format has no ties.
pub fn Ties.empty() -> Ties { Ties {} }

pub fn Ties.of(take outside: Set<Text>, take feeders: Map<Text, Text>) -> Ties {
  claim if succeeds {
    identical(result.outside, outside) and identical(result.feeders, feeders)
  }

  depths = find_depths(feeders)
  var fed = Map<Text, List<Text>>()
  for group, feeder in feeders { fed.get_or_insert(feeder, []).push(group) }
  Ties { outside, feeders, fed, depths }
}

// Returns how many feeds lie between the group and one that isn't fed.
pub fn Ties.depth(self, group: Text) -> Int { depth_in(@depths, group) }

fn depth_in(depths: Map<Text, Int>, group: Text) -> Int { depths.get(group) else 0 }

fn find_depths(feeders: Map<Text, Text>) -> Map<Text, Int> {
  var depths = Map<Text, Int>()
  for first, _ in feeders {
    // Goes upstream to a group whose depth is known, and numbers the others on the way back.
    var chain = List<Text>(), group = copy first
    while not depths.has(group) and feeders.get(group) is some(feeder) {
      if chain.size == feeders.size { fail Circle { group } }
      chain.push(group)
      group = feeder
    }

    for _, fed in reverse chain { depths[fed] = depth_in(depths, feeders[fed]) + 1 }
  }

  depths
}

pub spec fn Ties.without_feeds(self) -> Ties { Ties { outside: @outside } }

spec fn are_inverses(feeders: Map<Text, Text>, fed: Map<Text, List<Text>>) -> Bool {
  every group: Text, feeder: Text {
    (feeders.get(group) == feeder) == (fed.get(feeder) is some(groups) and groups.has(group))
  }
}

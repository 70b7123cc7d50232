import ./plain { ties_of }

test "a group's depth is its number of feeds, in whatever order they come" {
  ties = ties_of(each("b<a c<b d<c e<b", "d<c e<b c<b b<a", "c<b b<a e<b d<c"))
  expect ["a", "b", "c", "d", "e", "other"].map(group => ties.depth(group)) == [0, 1, 2, 3, 2, 0]
  expect ties.fed["b"].sorted() == ["c", "e"] and not ties.fed.has("d")
}

fn feeds_itself(feeders: Map<Text, Text>, group: Text) -> Bool {
  var upstream = copy group
  for _ in 0..feeders.size {
    upstream = feeders.get(upstream) else return false
    if upstream == group { return true }
  }

  false
}

test "feeds are refused just if they form a circle, and the group that's named is in it" {
  var feeders = Map<Text, Text>()
  for group in ["a", "b", "c", "d"] { feeders[group] = each("a", "b", "c", "d", "unfed") }
  _ = Ties.of(Set(), feeders) catch circle {
    expect feeds_itself(feeders, circle.group)
    return
  }

  expect not feeders.any((group, _) => feeds_itself(feeders, group))
}

// A set of nodes, of which only the count and the few that a report names are kept.

const max_named = 3

// `lowest` has the lowest numbers, in ascending order.
pub type Tally { pub readonly count: Size = 0, pub readonly lowest: List<u16> = [] }

pub fn Tally.of(nodes: [u16]) -> Tally {
  Tally { count: nodes.size, lowest: nodes.sorted().first_items(max_named) }
}

// The two can't have a node in common.
pub fn Tally.add(edit self, other: Tally) {
  @count += other.count
  @lowest = (@lowest + other.lowest).sorted().first_items(max_named)
}

test "it keeps the three lowest numbers, and counts them all" {
  var tally = Tally.of([9, 4])
  tally.add(Tally.of([10, 5, 7, 0]))
  expect tally.count == 6 and tally.lowest == [0, 4, 5]
}

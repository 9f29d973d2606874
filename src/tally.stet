// A set of nodes, of which only the count and the few that a report names are kept.

// A list in the report could have thousands of items, so it names this many and counts the rest.
pub const max_named = 3

// `lowest` has the lowest numbers, in ascending order. For proofs, `nodes` has them all.
pub type Tally {
  pub readonly count: Size,
  pub readonly lowest: List<u16>,
  pub readonly nodes: ProofOnly<List<u16>>,
}
  claim @count == @nodes.size and @nodes.all_distinct(node => node)
  claim every node in @lowest { @nodes.has(node) }

pub fn Tally.of(nodes: [u16]) -> Tally {
  proved require nodes.all_distinct(node => node)
  claim result.nodes == nodes

  Tally {
    count: nodes.size,
    lowest: nodes.sorted().first_items(max_named),
    nodes: proof_only(nodes),
  }
}

pub fn Tally.add(edit self, other: Tally) {
  proved require every node in other.nodes { not @nodes.has(node) }
  claim @nodes == old @nodes + other.nodes

  @count += other.count
  @lowest = (@lowest + other.lowest).sorted().first_items(max_named)
  @nodes = proof_only(@nodes + other.nodes)
}

// Connectivity is defined by groups of nodes, so a proof sometimes has to build one.

// A proof can only use a call that's known to return, which `Set.of` isn't.
fn set_of(nodes: [u16]) -> Set<u16> {
  require nodes.size <= 65_536
  claim every node: u16 { result.has(node) == nodes.has(node) }
  claim never panics
  claim terminates

  var set = Set<u16>()
  for node in nodes { set.add(node) }

  set
}

pub spec fn nodes_where(is_member: fn(u16) -> Bool) -> Set<u16> {
  claim every node: u16 { result.has(node) == is_member(node) }

  nodes = range_list(0, 65_536).map(node => u16.wrap(node))
  prove every node: u16 { nodes[node] == node }
  members = nodes.filter(is_member)
  prove every node: u16 { members.has(node) == is_member(node) }
  set_of(members)
}

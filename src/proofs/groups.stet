// Connectivity is defined by groups of nodes, so a proof sometimes has to build one.
import graph { UnionFind }
import /src/network { Link, possible_nodes }

// A proof can only use a call that's known to return, which `Set.of` isn't.
fn set_of(nodes: [u16]) -> Set<u16> {
  require nodes.size <= possible_nodes
  claim every node: u16 { result.has(node) == nodes.has(node) }
  claim never panics
  claim terminates

  var set = Set<u16>()
  for node in nodes { set.add(node) }

  set
}

pub spec fn nodes_where(is_member: fn(u16) -> Bool) -> Set<u16> {
  claim every node: u16 { result.has(node) == is_member(node) }

  nodes = range_list(0, possible_nodes).map(node => u16.wrap(node))
  prove every node: u16 { nodes[node] == node }
  members = nodes.filter(is_member)
  prove every node: u16 { members.has(node) == is_member(node) }
  set_of(members)
}

// Each of the parts is either all in the group or all out of it.
pub spec fn splits_no_part(group: Set<u16>, parts: UnionFind) -> Bool {
  every a: u16, b: u16 {
    if parts.smallest_in_set(a) == parts.smallest_in_set(b) { group.has(a) == group.has(b) }
  }
}

// A node without a link in the map would be a closed group there.
pub proof fn keeps_every_node(map: [Link], survey: [Link], node: u16) {
  require network.keeps_connected(map, survey)
  claim if every link in map { link.a != node and link.b != node } {
    every link in survey { link.a != node and link.b != node }
  }

  alone = nodes_where(other => other == node)
  prove if network.is_closed(alone, map) { network.is_closed(alone, survey) }
}

pub proof fn counts_each_once(nodes: [u16], is_member: fn(u16) -> Bool) {
  require nodes.all_distinct(node => node), every node: u16 { nodes.has(node) == is_member(node) }
  claim nodes.size == range_list(0, possible_nodes).count(node => is_member(u16.wrap(node)))

  all = range_list(0, possible_nodes)
  numbers = all.filter(node => is_member(u16.wrap(node)))
  prove every node in nodes { numbers.has(Int(node)) } by { prove all[node] == node }
  pigeonhole(nodes, node => Int(node), numbers)
  pigeonhole(numbers, node => u16.wrap(node), nodes)
}

// The skeleton is the fewest links that connect all that the survey does, and among such sets, the
// one with the best total quality. This is Kruskal's algorithm.
part proofs/skeleton

import graph { UnionFind }
import ./network { Link, best_first, possible_nodes }
import ./proofs/groups

// Returns the skeleton's links, in the order that they were given.
pub fn find(links: [Link]) -> List<Link> {
  claim network.keeps_connected(result, links)
  claim every link in result { links.has(link) }
  claim if network.repeats_no_pair(links) { network.repeats_no_pair(result) }

  // No map connects as much with fewer links, even if it may have links that these don't.
  claim every map: List<Link> {
    if network.keeps_connected(map, links) { result.size <= map.size }
  }

  var is_chosen = List.filled(links.size, false), parts = UnionFind.new()
  spec var tree = List<Link>()
  order = best_first(links)
  for done, at in order {
    // Each link so far lies within one part, and only a chosen link can have joined two parts.
    invariant every i in 0..done {
      parts.smallest_in_set(links[order[i]].a) == parts.smallest_in_set(links[order[i]].b)
    }

    invariant every group: Set<u16> {
      if no_flagged_link_leaves(group, links, is_chosen) { groups.splits_no_part(group, parts) }
    }

    // `tree` has the chosen links, and each of them made one part fewer.
    invariant every node: Int { parts.smallest_in_set(node) == part_of(tree, node) }
    invariant part_count(tree) == possible_nodes - tree.size
    invariant is_chosen.count(flag => flag) <= tree.size
    invariant every link in tree { links.has(link) }

    if parts.union(links[at].a, links[at].b) {
      is_chosen[at] = true
      proof count_after_adding(tree, links[at])
      spec tree += [links[at]]
    }
  }

  prove every map: List<Link> {
    if network.keeps_connected(map, links) { tree.size <= map.size }
  } by {
    no_smaller_map_connects(tree, map, links)
  }

  chosen = network.flagged(links, is_chosen, true)
  prove every group: Set<u16> {
    if network.is_closed(group, chosen) { no_flagged_link_leaves(group, links, is_chosen) }
  }

  chosen
}

spec fn no_flagged_link_leaves(group: Set<u16>, links: [Link], flags: [Bool]) -> Bool {
  flags.size == links.size and every at, link in links {
    if flags[at] { group.has(link.a) == group.has(link.b) }
  }
}

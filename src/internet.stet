// Joins the gateways to one made-up node, the internet. A route to any gateway is then a route to
// that node, so the weak points between the two are the failures that would cut it.
import graph { UnionFind }
import ./network { Link, is_linked, possible_nodes }
import ./proofs/groups

// `links` has a line from `internet` to each gateway that has a link, and then the map's links that
// have a route to a gateway. So they're all connected, and a search of them starts at `internet`.
pub data Online { internet: u16, links: List<Link> }

// If the node had no route, all that the gateways reach would be a closed group without it.
pub spec fn has_route(node: u16, map: [Link], gateways: [u16]) -> Bool {
  every group: Set<u16> {
    if network.is_closed(group, map) and every gateway in gateways { group.has(gateway) } {
      group.has(node)
    }
  }
}

pub spec fn Online.is_built_from(self, map: [Link], gateways: [u16]) -> Bool {
  not is_linked(@internet, map) and every link: Link {
    @links.has(link)
      == if link.a == @internet {
        link.quality == 100 and gateways.has(link.b) and is_linked(link.b, map)
      } else {
        map.has(link) and has_route(link.a, map, gateways)
      }
  }
}

// The nodes that have a route to a gateway while nothing has failed, including the gateways.
pub fn served(map: [Link], gateways: [u16]) -> Set<u16> {
  claim every node: u16 { result.has(node) == has_route(node, map, gateways) }

  var parts = UnionFind.new()
  for done, link in map {
    // Each link so far lies within one part, and only a link can have joined two parts.
    invariant every earlier in map[..done] {
      parts.smallest_in_set(earlier.a) == parts.smallest_in_set(earlier.b)
    }

    invariant every group: Set<u16> {
      if network.is_closed(group, map) { groups.splits_no_part(group, parts) }
    }

    _ = parts.union(link.a, link.b)
  }

  part_of = parts.labels(possible_nodes)
  served_parts = Set.of(gateways.map(gateway => part_of[gateway]))
  var found = Set.of(gateways)
  for done, link in map {
    invariant every node in found { served_parts.has(part_of[node]) }
    invariant every earlier in map[..done] {
      if served_parts.has(part_of[earlier.a]) { found.has(earlier.a) and found.has(earlier.b) }
    }

    if served_parts.has(part_of[link.a]) { found.extend([link.a, link.b]) }
  }

  prove network.is_closed(found, map) and every gateway in gateways { found.has(gateway) }
  found
}

// The map can't link every possible node, which would be far too many for a frame.
pub fn connect(map: [Link], gateways: [u16]) -> Online {
  proved require network.repeats_no_pair(map)
  claim network.repeats_no_pair(result.links)
  claim result.is_built_from(map, gateways)

  var linked = Set<u16>()
  for done, link in map {
    invariant every node: u16 { linked.has(node) == is_linked(node, map[..done]) }

    linked.extend([link.a, link.b])
  }

  var internet: u16 = 0
  while linked.has(internet) { internet += 1 }

  var lines = List<Link>(), seen = Set<u16>()
  for done, gateway in gateways {
    invariant network.repeats_no_pair(lines)
    invariant every node: u16 {
      seen.has(node) == (gateways[..done].has(node) and linked.has(node))
    }

    invariant every line: Link {
      lines.has(line) == (line.a == internet and line.quality == 100 and seen.has(line.b))
    }

    if linked.has(gateway) and seen.add(gateway) {
      lines.push(Link { a: internet, b: gateway, quality: 100 })
    }
  }

  Online { internet, links: lines + served_links(map, gateways) }
}

fn served_links(map: [Link], gateways: [u16]) -> List<Link> {
  proved require network.repeats_no_pair(map)
  claim network.repeats_no_pair(result)
  claim every link: Link {
    result.has(link) == (map.has(link) and has_route(link.a, map, gateways))
  }

  nodes = served(map, gateways)
  network.flagged(map, map.map(link => nodes.has(link.a)), true)
}

// Joins the gateways to one made-up node, the internet. A route to any gateway is then a route to
// that node, so the weak points between the two are the failures that would cut it.
import graph { UnionFind }
import ./network { Link }

// `links` has a line from `internet` to each gateway that has a link, and then the map's links that
// have a route to a gateway. So they're all connected, and a search of them starts at `internet`.
pub data Online { internet: u16, links: List<Link> }

// The nodes that have a route to a gateway while nothing has failed, including the gateways.
pub fn served(map: [Link], gateways: [u16]) -> Set<u16> {
  var parts = UnionFind.new()
  for link in map { _ = parts.union(link.a, link.b) }

  served_parts = Set.of(gateways.map(gateway => parts.find(gateway)))
  var found = Set.of(gateways)
  for link in map {
    if served_parts.has(parts.find(link.a)) { found.extend([link.a, link.b]) }
  }

  found
}

// The map can't link all 65,536 nodes, which would be far too many for a frame.
pub fn connect(map: [Link], gateways: [u16]) -> Online {
  proved require network.repeats_no_pair(map)
  claim network.repeats_no_pair(result.links)
  claim every link in map { link.a != result.internet and link.b != result.internet }
  claim every link in result.links { map.has(link) or link.a == result.internet }

  var linked = Set<u16>()
  for link in map { linked.extend([link.a, link.b]) }

  var internet: u16 = 0
  while linked.has(internet) { internet += 1 }

  var links = List<Link>(), seen = Set<u16>()
  for gateway in gateways {
    invariant network.repeats_no_pair(links)
    invariant every line in links { line.a == internet and seen.has(line.b) }

    if linked.has(gateway) and seen.add(gateway) {
      links.push(Link { a: internet, b: gateway, quality: 100 })
    }
  }

  has_route = served(map, gateways)
  Online {
    internet,
    links: links + network.flagged(map, map.map(link => has_route.has(link.a)), true),
  }
}

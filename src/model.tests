// A slow and obvious model of connectivity, which calls none of the program's code, and small
// networks to try it on.
import random
import ./network { Link }
import ./weak_points { WeakPoint }

// Links with the given ends, all of one quality.
pub fn links_between(ends: [(u16, u16)]) -> List<Link> {
  ends.map(((a, b)) => Link { a, b, quality: 50 })
}

// Up to `max_links` links among `node_count` nodes. Few qualities are used, so that there are ties.
pub fn random_links(seed: u64, node_count: Size, max_links: Size) -> List<Link> {
  var rng = random.new(seed), links = List<Link>()
  for a in 0..node_count {
    for b in 0..a {
      (from, to) = if rng.below(2) == 0 { (a, b) } else { (b, a) }
      links.push(Link { a: u16(from), b: u16(to), quality: u8(25 + 25 * rng.below(4)) })
    }
  }

  rng.shuffle(edit links)
  links.truncate(rng.below(max_links + 1))
  links
}

// A survey that's built to have `part_count` parts, however large, so that no search is needed to
// know them. Nodes are in the same part if their numbers leave the same remainder by that count.
pub fn links_in_parts(seed: u64, node_count: Size, part_count: Size) -> List<Link> {
  var rng = random.new(seed), links = List<Link>()
  for node in part_count..node_count {
    earlier = node / part_count
    reach = 1 + rng.below(earlier)
    for steps in Set.of(List.filled_by(1 + rng.below(3), _ => 1 + rng.below(reach))) {
      other = node - steps * part_count
      (a, b) = if rng.below(2) == 0 { (node, other) } else { (other, node) }
      links.push(Link { a: u16(a), b: u16(b), quality: u8(1 + rng.below(100)) })
    }
  }

  rng.shuffle(edit links)
  links
}

pub fn has_route(links: [Link], from: u16, to: u16) -> Bool {
  var reached = Set.of([from])
  loop {
    next = links.first_where(link => reached.has(link.a) != reached.has(link.b))
      else return reached.has(to)
    reached.extend([next.a, next.b])
  }
}

pub fn connects(map: [Link], survey: [Link]) -> Bool {
  survey.all(link => has_route(map, link.a, link.b))
}

// Every choice of the links that connects all that they do.
pub fn connecting_maps(links: [Link]) -> List<List<Link>> {
  var maps: List<List<Link>> = [[]]
  for link in links { maps.append(maps.map(map => map + [link])) }
  maps.filter(map => connects(map, links))
}

pub fn nodes_of(links: [Link]) -> List<u16> {
  var nodes = Set<u16>()
  for link in links { nodes.extend([link.a, link.b]) }
  nodes.keys()
}

// Switches off each link and each other node in turn, and lists those that `from` needs to reach
// `to`.
pub fn needed_between(map: [Link], from: u16, to: u16) -> List<WeakPoint> {
  var needed = List<WeakPoint>()
  if not has_route(map, from, to) { return needed }
  for broken in map {
    if not has_route(map.filter(link => link != broken), from, to) { needed.push(:link(broken)) }
  }

  for dark in nodes_of(map) {
    working = map.filter(link => link.a != dark and link.b != dark)
    if dark != from and dark != to and not has_route(working, from, to) { needed.push(:node(dark)) }
  }

  needed
}

pub fn weak_point_count(map: [Link]) -> Int {
  var found = Set<WeakPoint>()
  nodes = nodes_of(map)
  for at, from in nodes {
    for to in nodes[..at] { found.extend(needed_between(map, from, to)) }
  }

  found.size
}

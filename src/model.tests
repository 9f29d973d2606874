// A slow and obvious model of connectivity, which calls none of the program's code, and small
// networks to try it on.
import random
import ./network { Link }

// Links with the given ends, all of one quality.
pub fn links_between(ends: [(u16, u16)]) -> List<Link> {
  ends.map(((a, b)) => Link { a, b, quality: 50 })
}

// Up to `max_links` links among `node_count` nodes. Few qualities are used, so that there are ties.
pub fn random_links(seed: u64, node_count: Size, max_links: Size) -> List<Link> {
  var rng = random.new(seed), links = List<Link>()
  for a in 0..node_count {
    for b in 0..a {
      (from, to) = if rng.below(2) == 0 { (a, b) } else { (b, a) }
      links.push(Link { a: u16(from), b: u16(to), quality: u8(25 + 25 * rng.below(4)) })
    }
  }

  rng.shuffle(edit links)
  links.truncate(rng.below(max_links + 1))
  links
}

pub fn has_route(links: [Link], from: u16, to: u16) -> Bool {
  var reached = Set.of([from])
  loop {
    next = links.first_where(link => reached.has(link.a) != reached.has(link.b))
      else return reached.has(to)
    reached.extend([next.a, next.b])
  }
}

pub fn connects(map: [Link], survey: [Link]) -> Bool {
  survey.all(link => has_route(map, link.a, link.b))
}

// Every choice of the links that connects all that they do.
pub fn connecting_maps(links: [Link]) -> List<List<Link>> {
  var maps: List<List<Link>> = [[]]
  for link in links { maps.append(maps.map(map => map + [link])) }
  maps.filter(map => connects(map, links))
}

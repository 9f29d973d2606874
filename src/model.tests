// A slow and obvious model of connectivity, which calls none of the program's code, and small
// networks to try it on.
import random
import ./network { Link, Quality }
import ./weak_points { WeakPoint }

pub fn link(a: u16, b: u16, quality: Quality = 50) -> Link { Link { a, b, quality } }

// Links with the given ends, all of one quality.
pub fn links_between(ends: [(u16, u16)]) -> List<Link> { ends.map(((a, b)) => link(a, b)) }

// Up to `max_links` links among `node_count` nodes. Few qualities are used, so that there are ties.
pub fn random_links(seed: u64, node_count: Size, max_links: Size) -> List<Link> {
  var rng = random.new(seed), links = List<Link>()
  for a in 0..node_count {
    for b in 0..a {
      (from, to) = if rng.below(2) == 0 { (a, b) } else { (b, a) }
      links.push(Link { a: u16(from), b: u16(to), quality: u8(25 + 25 * rng.below(4)) })
    }
  }

  rng.shuffle(edit links)
  links.truncate(rng.below(max_links + 1))
  links
}

// A survey that's built to have `part_count` parts, however large, so that no search is needed to
// know them. Nodes are in the same part if their numbers leave the same remainder by that count.
pub fn links_in_parts(seed: u64, node_count: Size, part_count: Size) -> List<Link> {
  var rng = random.new(seed), links = List<Link>()
  for node in part_count..node_count {
    earlier = node / part_count
    reach = 1 + rng.below(earlier)
    for steps in Set.of(List.filled_by(1 + rng.below(3), _ => 1 + rng.below(reach))) {
      other = node - steps * part_count
      (a, b) = if rng.below(2) == 0 { (node, other) } else { (other, node) }
      links.push(Link { a: u16(a), b: u16(b), quality: u8(1 + rng.below(100)) })
    }
  }

  rng.shuffle(edit links)
  links
}

// A small survey that's either dense, or sparse with long routes and several parts.
pub fn any_survey(seed: u64) -> List<Link> {
  var rng = random.new(seed)
  if rng.below(2) == 0 { return random_links(seed, 8, 16) }
  links_in_parts(seed, 18, 1 + rng.below(2)).filter(_ => rng.below(4) > 0)
}

// The survey's text, in which node 7 is named "Roof 7". It needs a node even if it has no links.
pub fn text_of(links: [Link]) -> Text {
  if links.is_empty() { return "node 0 Roof 0\n" }
  var text = ""
  for node in nodes_of(links) { text.add("node {node} Roof {node}\n") }
  for link in links { text.add("link {link.a} {link.b} {link.quality}\n") }
  text
}

pub fn has_route(links: [Link], from: u16, to: u16) -> Bool {
  var reached = Set.of([from])
  loop {
    next = links.first_where(link => reached.has(link.a) != reached.has(link.b))
      else return reached.has(to)
    reached.extend([next.a, next.b])
  }
}

pub fn connects(map: [Link], survey: [Link]) -> Bool {
  survey.all(link => has_route(map, link.a, link.b))
}

// Every choice of the links that connects all that they do.
pub fn connecting_maps(links: [Link]) -> List<List<Link>> {
  var maps: List<List<Link>> = [[]]
  for link in links { maps.append(maps.map(map => map + [link])) }
  maps.filter(map => connects(map, links))
}

pub fn nodes_of(links: [Link]) -> List<u16> {
  var nodes = Set<u16>()
  for link in links { nodes.extend([link.a, link.b]) }
  nodes.keys()
}

// The links and nodes along one route that repeats no node, apart from its two ends.
fn walk(links: [Link], from: u16, to: u16) -> List<WeakPoint> {
  onward = without_node(links, from)
  for link in links {
    if link.a != from and link.b != from { continue }
    next = if link.a == from { link.b } else { link.a }
    if next == to { return [:link(link)] }
    if has_route(onward, next, to) { return [:link(link), :node(next)] + walk(onward, next, to) }
  }

  []
}

fn without_node(links: [Link], node: u16) -> List<Link> {
  links.filter(link => link.a != node and link.b != node)
}

fn without(map: [Link], failure: WeakPoint) -> List<Link> {
  match failure {
    :link(broken) => map.filter(link => link != broken)
    :node(dark) => without_node(map, dark)
  }
}

// Switches off each link and node along a route in turn, and lists those that `from` needs to reach
// `to`. Every route passes them in the same order.
pub fn needed_between(map: [Link], from: u16, to: u16) -> List<WeakPoint> {
  walk(map, from, to).filter(point => not has_route(without(map, point), from, to))
}

pub fn weak_point_count(map: [Link]) -> Int {
  var found = Set<WeakPoint>()
  nodes = nodes_of(map)
  for at, from in nodes {
    for to in nodes[..at] { found.extend(needed_between(map, from, to)) }
  }

  found.size
}

// One to three of the nodes in `text_of(links)`, perhaps with a repeat.
pub fn any_gateways(seed: u64, links: [Link]) -> List<u16> {
  var rng = random.new(~seed)
  List.filled_by(1 + rng.below(3), _ => rng.choice(nodes_of(links)) else 0)
}

// Each test that calls this is run without gateways, and then with some.
pub fn each_choice_of_gateways(seed: u64, links: [Link]) -> List<u16> {
  if each(false, true) { any_gateways(seed, links) } else { [] }
}

// The quality of one of the links, or one more, so that links often lie on each side of the line.
pub fn any_poor_below(seed: u64, links: [Link]) -> Quality {
  var rng = random.new(seed +% 1)
  quality = rng.choice(links)?.quality else 100
  Quality.of(Int(quality) + rng.below(2)) else 100
}

// Each test that calls this is run without `--poor-below`, and then with it.
pub fn each_choice_of_poor_below(seed: u64, links: [Link]) -> Quality? {
  if each(false, true) { any_poor_below(seed, links) } else { none }
}

pub fn reached(map: [Link], gateways: [u16]) -> Set<u16> {
  var found = Set.of(gateways)
  while map.first_where(link => found.has(link.a) != found.has(link.b)) is some(next) {
    found.extend([next.a, next.b])
  }

  found
}

// Every single failure: the nodes by number, and then the links in order.
pub fn failures(map: [Link]) -> List<WeakPoint> {
  nodes_of(map).sorted().map(node => WeakPoint.node(node)) + map.map(link => WeakPoint.link(link))
}

// The working nodes that had a route to a gateway, and now have none to a working one.
pub fn cut_off(map: [Link], gateways: [u16], failure: WeakPoint) -> List<u16> {
  still = reached(without(map, failure), gateways.filter(gateway => failure != :node(gateway)))
  reached(map, gateways).keys().filter(node => failure != :node(node) and not still.has(node))
}

pub fn exposure(map: [Link], gateways: [u16]) -> Int {
  failures(map).sum(failure => cut_off(map, gateways, failure).size)
}

fn name(point: WeakPoint) -> Text {
  match point {
    :node(node) => "node {node} (Roof {node})"
    :link(weak) => "link {weak.a}-{weak.b}"
  }
}

// The two lines that the report should have for a link that isn't in the map.
pub fn omission(map: [Link], link: Link) -> Text {
  names = needed_between(map, link.a, link.b).map(point => name(point))
  reason = match names.size {
    0 => "Spare: no single failure separates its ends in this map."
    1..=3 => "No room: it would bypass {names.join(", ")}."
    else => "No room: it would bypass {names[..3].join(", ")} and {names.size - 3} more."
  }

  "{link.a}-{link.b}, Roof {link.a} to Roof {link.b}, quality {link.quality}\n  {reason}\n"
}

fn node_list(nodes: [u16]) -> Text {
  names = nodes.sorted().map(node => "{node} (Roof {node})")
  if names.size <= 3 {
    names.join(", ")
  } else {
    "{names[..3].join(", ")} and {names.size - 3} more"
  }
}

// The lines that the report should have about who has no route, and who could be cut off.
pub fn risks(map: [Link], survey: [Link], gateways: [u16]) -> Text {
  unserved = nodes_of(survey).filter(node => not reached(map, gateways).has(node))
  var text = if unserved.is_empty() {
    ""
  } else {
    "No route to a gateway: {node_list(unserved)}.\n"
  }

  for failure in failures(survey).sorted_by(failure => -cut_off(map, gateways, failure).size) {
    nodes = cut_off(map, gateways, failure)
    if nodes.is_empty() { continue }
    text.add("Losing {name(failure)} cuts off {nodes.size} in this map, ")
    text.add("{cut_off(survey, gateways, failure).size} in the survey.\n  {node_list(nodes)}\n")
  }

  text
}

pub fn is_poor(link: Link, poor_below: Quality?) -> Bool {
  link.quality < (poor_below else return false)
}

// All of a survey's links, in the order that README.md gives them room.
pub data Ranking { skeleton: List<Link> = [], bypasses: List<Link> = [], spares: List<Link> = [] }

// Each list is filled from the good links, and then in the same way from the poor ones.
pub fn rank(survey: [Link], gateways: [u16] = [], poor_below: Quality? = none) -> Ranking {
  good = survey.filter(link => not is_poor(link, poor_below))
  turns = [good, survey.filter(link => not good.has(link))]
  var ranking = Ranking {}
  for links in turns {
    for link in links.sorted_by(link => -Int(link.quality)) {
      if has_route(ranking.skeleton, link.a, link.b) {
        ranking.spares.push(link)
      } else {
        ranking.skeleton.push(link)
      }
    }
  }

  for links in turns { ranking.add_bypasses(links, gateways) }
  ranking
}

fn Ranking.add_bypasses(edit self, allowed: [Link], gateways: [u16]) {
  loop {
    map = @skeleton + @bypasses
    before = exposure(map, gateways)
    gains = @spares.map(link => {
      if not allowed.has(link) { return (0, 0) }
      (before - exposure(map + [link], gateways), needed_between(map, link.a, link.b).size)
    })

    most = gains.max() else (0, 0)
    if most == (0, 0) { return }
    @bypasses.push(@spares.remove(gains.find(most) else panic("it's the maximum")))
  }
}

// The map that has room for this many of the survey's links.
pub fn Ranking.map(self, survey: [Link], room: Size) -> List<Link> {
  in_order = @skeleton + @bypasses + @spares
  survey.filter(link => in_order.first_items(room).has(link))
}

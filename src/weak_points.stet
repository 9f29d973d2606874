// Finds a map's single points of failure, and keeps track of them as links are added.
//
// A block is a part of the map that no single node's failure can split. Blocks meet at the nodes
// that are weak points, and a block of just one link is a weak point itself. A new link makes a
// loop, which merges all the blocks between its ends.
//
// Every run uses `bypassed_by` and `count`. Only a run with gateways uses `branches`, which shows
// the blocks to relief.stet, and `separated_from`, which tells exposure.stet who's behind each
// point.
part proofs/block_tree, proofs/changes, proofs/misses_none, proofs/invents_none, proofs/handing_up

import graph { UnionFind }
import ./network { Link }
import ./proofs/groups
import ./tally { Tally }

// A node or a link whose failure alone would separate nodes that are still working.
pub type WeakPoint = node(u16) | link(Link)

pub spec fn survives(link: Link, failure: WeakPoint) -> Bool {
  match failure {
    :node(node) => link.a != node and link.b != node
    :link(broken) => link != broken
  }
}

// After this failure, no working link leads out of the group.
pub spec fn is_closed_after(failure: WeakPoint, group: Set<u16>, map: [Link]) -> Bool {
  every link in map {
    if survives(link, failure) { group.has(link.a) == group.has(link.b) }
  }
}

// If this point failed, the link would still work, but the map would have no route between its
// ends.
pub spec fn would_bypass(link: Link, point: WeakPoint, map: [Link]) -> Bool {
  survives(link, point) and any group: Set<u16> {
    is_closed_after(point, group, map) and group.has(link.a) != group.has(link.b)
  }
}

// If this point failed, both nodes would still work, but the map would have no route between them.
pub spec fn separates(point: WeakPoint, a: u16, b: u16, map: [Link]) -> Bool {
  point != :node(a) and point != :node(b) and any group: Set<u16> {
    is_closed_after(point, group, map) and group.has(a) != group.has(b)
  }
}

// The link would bypass nothing: no single failure separates its ends in the map.
pub spec fn is_spare(link: Link, map: [Link]) -> Bool {
  opaque
  every point: WeakPoint { not would_bypass(link, point, map) }
}

// Each of the bypasses goes around a weak point that the map has with those before it.
pub spec fn are_needed(map: [Link], bypasses: [Link]) -> Bool {
  every at, link in bypasses { not is_spare(link, map + bypasses[..at]) }
}

// These are all the points that the link would bypass, each of them once, and no others.
pub spec fn are_bypassed(points: [WeakPoint], link: Link, map: [Link]) -> Bool {
  points.all_distinct(point => point)
    and every point: WeakPoint { points.has(point) == would_bypass(link, point, map) }
}

// A node's place in a breadth-first search of the map. Places are numbered in that order, so a
// parent's number is always the lower.
type Place { node: u16, uplink: Uplink? }
type Uplink { parent: Size, link: Link, is_bypassed: Bool = false }

// `blocks` groups the places whose uplinks are in one block. A block goes by its lowest number,
// so that place's parent is where the block meets the ones above it. For proofs, `block_of` is a
// plain copy of `blocks`, and `map` has all the links so far.
pub type WeakPoints {
  places: List<Place> = [],
  place_of: Map<u16, Size> = Map(),
  blocks: UnionFind = UnionFind.new(),
  block_of: ProofOnly<List<Int>> = proof_only([]),
  pub readonly map: ProofOnly<List<Link>> = proof_only([]),
}
  claim every place: Int { @blocks.smallest_in_set(place) == @tree().block(place) }
  claim @tree().is_well_formed()
  claim @tree().has_solid_blocks()     // No single failure splits a block.
  claim @tree().has_links_in_blocks()  // No link leads around one.

pub fn WeakPoints.of(map: [Link]) -> WeakPoints {
  proved require network.repeats_no_pair(map)
  claim result.map == map

  var links_at = Map<u16, List<Link>>()
  links_at.reserve(min(map.size, network.possible_nodes))
  for link in map {
    invariant are_links_at(links_at, map)

    links_at.get_or_insert(link.a, []).push(link)
    links_at.get_or_insert(link.b, []).push(link)
  }

  var found = WeakPoints {}, next = 0
  found.places.reserve(links_at.size)
  found.place_of.reserve(links_at.size)
  for start, _ in links_at {
    invariant found.has_only_uplinks_from(map)

    found.visit(start, none)
    while next < found.places.size {
      invariant found.has_only_uplinks_from(map)

      node = found.places[next].node
      for link in links_at.get(node) else panic("a placed node has links") {
        invariant found.has_only_uplinks_from(map)
        invariant next < found.places.size and found.places[next].node == node

        found.visit(if link.a == node { link.b } else { link.a }, Uplink { parent: next, link })
      }

      next += 1
    }
  }

  uplinks = Set.of(found.places.filter_map(place => place.uplink?.link))
  for done, link in map {
    invariant every other: Link {
      found.map.has(other) == (uplinks.has(other) or map[..done].has(other))
    }

    if not uplinks.has(link) { found.add(link) }
  }

  spec before = found.tree()
  found.map = proof_only(map)
  proof order_of_links_is_ignored(before, found.tree())
  found
}

fn WeakPoints.visit(edit self, node: u16, uplink: Uplink?) {
  proved require if uplink is some(up) {
    up.parent < @places.size
      and not up.is_bypassed
      and network.joins(up.link, node, @places[up.parent].node)
  }

  claim @places
    == if old @place_of.has(node) { old @places } else { old @places + [Place { node, uplink }] }
  claim @map
    == if not old @place_of.has(node) and uplink is some(up) {
      old @map + [up.link]
    } else {
      old @map
    }

  if @place_of.has(node) { return }
  spec before = @tree()
  @block_of = proof_only(@block_of + [@places.size])
  @map = proof_only(if uplink is some(up) { @map + [up.link] } else { @map })
  @place_of[node] = @places.size
  @places.push(Place { node, uplink })
  proof visiting_keeps_blocks_solid(before, Place { node, uplink }, @tree())
  proof visiting_keeps_links_in_blocks(before, Place { node, uplink }, @tree())
}

// The places of the link's two ends, or none if either isn't in the map.
pub fn WeakPoints.places_of_ends(self, link: Link) -> [Size; 2]? {
  [try @place_of.get(link.a), try @place_of.get(link.b)]
}

// What every route between two nodes passes through, in order.
type Route { blocks: List<Size> = [], weak_points: List<WeakPoint> = [] }

// Climbs from both of the link's ends, a block at a time, until they meet.
fn WeakPoints.route_between(edit self, link: Link) -> Route {
  spec tree = old @tree()
  spec a = tree.place(link.a)
  spec b = tree.place(link.b)
  claim identical(@tree(), tree)
  claim tree.has(a) and tree.has(b) and tree.meet(a, b)
  claim result.weak_points == tree.between(a, b)
  claim tree.are_blocks_between(a, b, result.blocks)

  var ends = @places_of_ends(link) else panic("the link's ends aren't in the map")
  var halves = [Route {}, Route {}]
  while ends[0] != ends[1] {
    // The two halves so far, with the route between `ends`, make up the whole route.
    invariant tree.has(ends[0]) and tree.has(ends[1])
    invariant every place: Int { @blocks.smallest_in_set(place) == tree.block(place) }
    invariant tree.meet(a, b) == tree.meet(ends[0], ends[1])
    invariant tree.between(a, b)
      == halves[0].weak_points + tree.between(ends[0], ends[1]) + halves[1].weak_points.reversed()
    invariant every block: Size {
      tree.crosses(a, b, block)
        == (halves[0].blocks.has(block)
          or halves[1].blocks.has(block)
          or tree.crosses(ends[0], ends[1], block))
    }

    blocks = [@blocks.find(ends[0]), @blocks.find(ends[1])]
    side = if blocks[0] > blocks[1] { 0 } else { 1 }
    edit half = halves[side]
    half.blocks.push(blocks[side])
    if blocks[0] == blocks[1] { break }

    uplink = @places[blocks[side]].uplink else panic("the link's ends aren't connected in the map")
    if not uplink.is_bypassed { half.weak_points.push(:link(uplink.link)) }
    ends[side] = uplink.parent
    if ends[0] != ends[1] { half.weak_points.push(:node(@places[uplink.parent].node)) }
  }

  Route {
    blocks: halves[0].blocks + halves[1].blocks.reversed(),
    weak_points: halves[0].weak_points + halves[1].weak_points.reversed(),
  }
}

// The weak points that separate this new link's ends, in order from `a` to `b`. Its ends have to be
// connected in the map. This only edits self to shorten later searches.
pub fn WeakPoints.bypassed_by(edit self, link: Link) -> List<WeakPoint> {
  proved require not @map.has(link)
  claim @map == old @map
  claim are_bypassed(result, link, @map)
  claim result.is_empty() == is_spare(link, @map)

  points = @route_between(link).weak_points
  proof finds_just_the_weak_points(@tree(), link)
  prove points.is_empty() or would_bypass(link, points[0], @map)
  points
}

// Adds a link whose ends are already connected in the map.
pub fn WeakPoints.add(edit self, link: Link) {
  proved require not @map.has(link)
  claim @map == old @map + [link]

  spec before = @tree()
  blocks = @route_between(link).blocks
  proof route_has_blocks(before, link, blocks)
  for done, block in blocks {
    invariant is_merging(before, blocks, done, @places, @blocks)

    edit uplink = @places[block].uplink else panic("a block has an uplink")
    uplink.is_bypassed = true
    _ = @blocks.union(blocks[0], block)
  }

  spec lowest = @blocks.smallest_in_set(blocks[0])
  @block_of = proof_only(merged_blocks(before, blocks, lowest))
  @map = proof_only(@map + [link])
  proof merging_adds_the_link(before, link, blocks, @blocks, @tree())
  proof merging_keeps_the_form(before, link, lowest, @tree())
  proof merging_keeps_blocks_solid(before, link, lowest, @tree())
  proof merging_keeps_links_in_blocks(before, link, lowest, @tree())
}

// How many of the map's nodes and links are weak points.
pub fn WeakPoints.count(self) -> Int {
  block_of = @blocks.labels(@places.size)
  var blocks_at = List.filled(@places.size, 0), weak_links = 0
  for at, place in @places {
    uplink = place.uplink else continue
    blocks_at[at] += 1
    if block_of[at] == at {
      blocks_at[uplink.parent] += 1
      if not uplink.is_bypassed { weak_links += 1 }
    }
  }

  weak_links + blocks_at.count(blocks => blocks > 1)
}

// A place's uplink. `is_weak` says that it's the only link in its block.
pub data Branch { parent: Size, block: Size, is_weak: Bool }

// Each place's uplink, in order. A place where the search began is its own parent.
pub fn WeakPoints.branches(self) -> List<Branch> {
  block_of = @blocks.labels(@places.size)
  List.filled_by(@places.size, at => {
    uplink = @places[at].uplink else return Branch { parent: at, block: at, is_weak: false }
    Branch { parent: uplink.parent, block: block_of[at], is_weak: not uplink.is_bypassed }
  })
}

// The node is in this point's tally.
pub spec fn is_tallied(tallies: Map<WeakPoint, Tally>, point: WeakPoint, node: u16) -> Bool {
  tallies.get(point) is some(tally) and tally.nodes.has(node)
}

// The nodes that each weak point separates from `root`. The map has to be connected, and its first
// link has to start at `root`.
pub fn WeakPoints.separated_from(self, root: u16) -> Map<WeakPoint, Tally> {
  claim every _, tally in result { tally.count > 0 }
  claim every point: WeakPoint, node: u16 {
    is_tallied(result, point, node)
      == (network.is_linked(node, @map) and separates(point, node, root, @map))
  }

  var found = Map<WeakPoint, Tally>()
  first = @places.first() else return found
  if first.node != root { panic("the search began elsewhere") }

  // Each place in turn hands the nodes that depend on it up to the top of its block.
  block_of = @blocks.labels(@places.size)
  var loads = @places.map(place => Tally.of([place.node]))
  spec tree = @tree()
  spec var holders = range_list(0, @places.size)
  for at in reverse 1..@places.size {
    invariant tree.hangs_from_root(at)
    invariant are_held(tree, holders, at, loads) and are_tallied(tree, holders, found)
    invariant every load in loads { load.count > 0 }
    invariant every _, tally in found { tally.count > 0 }

    uplink = @places[block_of[at]].uplink else panic("the map isn't connected")
    prove uplink.parent == tree.top(at)
    proof steps_up(tree, at)
    load = loads[at]
    if not uplink.is_bypassed { add_to_tally(edit found, :link(uplink.link), load) }
    if uplink.parent != 0 {
      add_to_tally(edit found, :node(@places[uplink.parent].node), load)
    }

    loads[uplink.parent].add(load)
    spec holders = holders.map(holder => if holder == at { tree.top(at) } else { holder })
  }

  prove every point: WeakPoint, node: u16 {
    is_tallied(found, point, node)
      == (network.is_linked(node, @map) and separates(point, node, root, @map))
  } by {
    tallies_just_what_is_separated(tree, holders, found, point, node)
  }

  found
}

fn add_to_tally(edit found: Map<WeakPoint, Tally>, point: WeakPoint, load: Tally) {
  proved require every node in load.nodes { not is_tallied(found, point, node) }
  claim every other: WeakPoint, node: u16 {
    is_tallied(found, other, node)
      == (is_tallied(old found, other, node) or (other == point and load.nodes.has(node)))
  }

  found.get_or_insert(point, Tally.of([])).add(load)
}

// More links make no new weak point between two nodes.
pub proof fn spares_stay_spare(map: [Link], larger: [Link]) {
  require every link in map { larger.has(link) }
  claim every link: Link {
    if is_spare(link, map) or larger.has(link) { is_spare(link, larger) }
  }
}

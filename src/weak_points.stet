// Finds a map's single points of failure, and keeps track of them as links are added.
//
// A block is a part of the map that no single node's failure can split. Blocks meet at the nodes
// that are weak points, and a block of just one link is a weak point itself. A new link makes a
// loop, which merges all the blocks between its ends.
import graph { UnionFind }
import ./network { Link }

// A node or a link whose failure alone would separate nodes that are still working.
pub type WeakPoint = node(u16) | link(Link)

// A node's place in a breadth-first search of the map. Places are numbered in that order, so a
// parent's number is always the lower.
type Place { node: u16, uplink: Uplink? }
type Uplink { parent: Size, link: Link, is_bypassed: Bool = false }

// `blocks` groups the places whose uplinks are in one block. A block goes by its lowest number,
// so that place's parent is where the block meets the ones above it.
pub type WeakPoints {
  places: List<Place> = [],
  place_of: Map<u16, Size> = Map(),
  blocks: UnionFind = UnionFind.new(),
}

pub fn WeakPoints.of(map: [Link]) -> WeakPoints {
  proved require network.repeats_no_pair(map)

  var links_at = Map<u16, List<Link>>()
  for link in map {
    links_at.get_or_insert(link.a, []).push(link)
    links_at.get_or_insert(link.b, []).push(link)
  }

  var found = WeakPoints {}, next = 0
  for start, _ in links_at {
    found.visit(start, none)
    while next < found.places.size {
      node = found.places[next].node
      for link in links_at.get(node) else panic("a placed node has links") {
        found.visit(if link.a == node { link.b } else { link.a }, Uplink { parent: next, link })
      }

      next += 1
    }
  }

  uplinks = Set.of(found.places.filter_map(place => place.uplink?.link))
  for link in map {
    if not uplinks.has(link) { found.add(link) }
  }

  found
}

fn WeakPoints.visit(edit self, node: u16, uplink: Uplink?) {
  if @place_of.has(node) { return }
  @place_of[node] = @places.size
  @places.push(Place { node, uplink })
}

fn WeakPoints.place_of_node(self, node: u16) -> Size {
  @place_of.get(node) else panic("the link's ends aren't in the map")
}

fn WeakPoints.uplink(self, place: Size) -> edit Uplink {
  edit uplink = @places[place].uplink else panic("the link's ends aren't connected in the map")
  uplink
}

// What every route between two nodes passes through, in order.
type Route { blocks: List<Size> = [], weak_points: List<WeakPoint> = [] }

// Climbs from both of the link's ends, a block at a time, until they meet.
fn WeakPoints.route_between(edit self, link: Link) -> Route {
  var ends = [@place_of_node(link.a), @place_of_node(link.b)]
  var halves = [Route {}, Route {}]
  while ends[0] != ends[1] {
    blocks = [@blocks.find(ends[0]), @blocks.find(ends[1])]
    side = if blocks[0] > blocks[1] { 0 } else { 1 }
    edit half = halves[side]
    half.blocks.push(blocks[side])
    if blocks[0] == blocks[1] { break }

    uplink = @uplink(blocks[side])
    if not uplink.is_bypassed { half.weak_points.push(:link(uplink.link)) }
    ends[side] = uplink.parent
    if ends[0] != ends[1] { half.weak_points.push(:node(@places[uplink.parent].node)) }
  }

  Route {
    blocks: halves[0].blocks + halves[1].blocks.reversed(),
    weak_points: halves[0].weak_points + halves[1].weak_points.reversed(),
  }
}

// The weak points that separate this new link's ends, in order from `a` to `b`. Its ends have to be
// connected in the map. This only edits self to shorten later searches.
pub fn WeakPoints.bypassed_by(edit self, link: Link) -> List<WeakPoint> {
  @route_between(link).weak_points
}

// Adds a link whose ends are already connected in the map.
pub fn WeakPoints.add(edit self, link: Link) {
  blocks = @route_between(link).blocks
  for block in blocks {
    @uplink(block).is_bypassed = true
    _ = @blocks.union(blocks[0], block)
  }
}

// How many of the map's nodes and links are weak points.
pub fn WeakPoints.count(self) -> Int {
  block_of = @blocks.labels(@places.size)
  var blocks_at = List.filled(@places.size, 0), weak_links = 0
  for at, place in @places {
    uplink = place.uplink else continue
    blocks_at[at] += 1
    if block_of[at] == at {
      blocks_at[uplink.parent] += 1
      if not uplink.is_bypassed { weak_links += 1 }
    }
  }

  weak_links + blocks_at.count(blocks => blocks > 1)
}

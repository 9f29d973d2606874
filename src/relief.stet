// Works out how much a new link would lower a map's exposure, in a few steps however long its loop.
//
// With the internet at the root of the blocks, each block's top node cuts off all that's behind the
// block, and so does its link, if it has only one. A new link merges the blocks between its ends,
// and then the only one of those failures that still cuts them off is the highest top.
import ./internet
import ./network { Link }
import ./weak_points { WeakPoints }

// A place's block: its `top`, and how many nodes are `behind` it that its top would cut off.
// `exposure` is that of all the blocks from there to the internet.
type Standing { top: Size = 0, behind: Size = 0, exposure: Int = 0 }

// `weak` has the map with the internet, and `standings` has an item for each of its places.
pub type Relief { weak: WeakPoints, parents: List<Size>, standings: List<Standing> }

pub spec fn Relief.has(self, link: Link) -> Bool { @weak.map.has(link) }

// A link's loop in the search tree, which later links don't change. A leg goes up from an `end` of
// the link to the `last` place below the fork. There's just one if the other end is the fork.
pub type Loop { leg: Leg, other_leg: Leg? }
type Leg { end: Size, last: Size }

pub fn Relief.of(map: [Link], gateways: [u16]) -> Relief {
  proved require network.repeats_no_pair(map)

  // Its only other links are the lines from the internet, which is a node that the map doesn't use.
  claim every link: Link {
    if result.has(link) {
      map.has(link) or every other in map { other.a != link.a and other.b != link.a }
    }
  }

  weak = WeakPoints.of(internet.connect(map, gateways).links)
  parents = weak.branches().map(branch => branch.parent)
  standings = standings_in(weak)
  Relief { weak, parents, standings }
}

fn standings_in(weak: WeakPoints) -> List<Standing> {
  branches = weak.branches()
  var below = List.filled(branches.size, 1), behind = List.filled(branches.size, 0)
  for at in reverse 1..branches.size {
    block = branches[at].block
    top = branches[block].parent
    if top == 0 { continue }  // Neither the internet nor a line to it can fail.
    below[top] += below[at]
    behind[block] += below[at]
  }

  var standings = List.filled(branches.size, Standing {})
  for at in 1..branches.size {
    block = branches[at].block
    top = branches[block].parent
    failures = if branches[block].is_weak { 2 } else { 1 }
    exposure = standings[top].exposure + failures * behind[block]
    standings[at] = Standing { top, behind: behind[block], exposure }
  }

  standings
}

// The link's ends have to be connected in the map. It's none if they have no route to a gateway.
pub fn Relief.loop_of(self, link: Link) -> Loop? {
  ends = try @weak.places_of_ends(link)
  var reached = copy ends, legs: [Leg?; 2] = [none, none]
  while reached[0] != reached[1] {
    side = if reached[0] > reached[1] { 0 } else { 1 }
    legs[side] = Leg { end: ends[side], last: reached[side] }
    reached[side] = @parents[reached[side]]
  }

  // The end with the higher number is never the fork.
  side = if ends[0] > ends[1] { 0 } else { 1 }
  Loop { leg: legs[side] else panic("a link has two ends"), other_leg: legs[1 - side] }
}

// How much the exposure would fall if this loop were closed.
pub fn Relief.from_closing(self, closed: Loop) -> Int {
  top = @standings[closed.leg.last].top
  other_leg = closed.other_leg else return @along(closed.leg, top)
  highest_top = min(top, @standings[other_leg.last].top)
  @along(closed.leg, highest_top) + @along(other_leg, highest_top)
}

fn Relief.along(self, leg: Leg, highest_top: Size) -> Int {
  last = @standings[leg.last]
  remaining = if last.top == highest_top { last.behind } else { 0 }
  @standings[leg.end].exposure - @standings[last.top].exposure - remaining
}

// Adds a link that has a loop.
pub fn Relief.add(edit self, link: Link) {
  proved require not @has(link)
  claim every other: Link { @has(other) == (other == link or old @has(other)) }

  @weak.add(link)
  @standings = standings_in(@weak)
}

// How `visit` and `add` change a BlockTree, and why it stays well formed.
part of weak_points

spec fn are_links_at(links_at: Map<u16, List<Link>>, map: [Link]) -> Bool {
  every node, links in links_at {
    every link in links { map.has(link) and (link.a == node or link.b == node) }
  }
}

// True during the breadth-first search, before any other link is added.
spec fn WeakPoints.has_only_uplinks_from(self, map: [Link]) -> Bool {
  @map == @places.filter_map(place => place.uplink?.link) and every link in @map { map.has(link) }
}

// `after` is `before` with a new place, whose uplink is a block by itself.
spec fn is_visit(before: BlockTree, new: Place, after: BlockTree) -> Bool {
  last = before.places.size
  before.is_well_formed()
    and before.place(new.node) == -1
    and after.places == before.places + [new]
    and after.block_of == before.block_of + [last]
    and (every node: u16 {
      after.place(node) == if node == new.node { last } else { before.place(node) }
    })
    and if new.uplink is some(uplink) {
      uplink.parent < last
        and not uplink.is_bypassed
        and network.joins(uplink.link, new.node, before.node(uplink.parent))
        and after.map == before.map + [uplink.link]
    } else {
      after.map == before.map
    }
}

proof fn visiting_keeps_the_form(before: BlockTree, new: Place, after: BlockTree) {
  require is_visit(before, new, after)
  claim after.is_well_formed()
  claim every place in 0..before.places.size {
    after.node(place) == before.node(place)
      and after.block(place) == before.block(place)
      and after.uplink(place) == before.uplink(place)
  }
}

// What `add` does: the blocks between x and y become one, which goes by the `lowest` of them.
spec fn BlockTree.is_merged_from(self, before: BlockTree, x: Int, y: Int, lowest: Int) -> Bool {
  identical(@place_of, before.place_of)
    and @places.size == before.places.size
    and @block_of.size == before.block_of.size
    and before.has(lowest)
    and before.crosses(x, y, lowest)
    and every place in 0..@places.size {
      (not before.crosses(x, y, place) or lowest <= place)
        and @block(place)
          == (if before.crosses(x, y, before.block(place)) { lowest } else { before.block(place) })
        and @places[place]
          == (if before.crosses(x, y, place) {
            before.places[place].bypassed()
          } else {
            before.places[place]
          })
    }
}

spec fn Place.bypassed(self) -> Place {
  uplink = @uplink else return self
  Place { ..self, uplink: Uplink { ..uplink, is_bypassed: true } }
}

// `after` is `before` with this link added.
spec fn is_addition(before: BlockTree, link: Link, lowest: Int, after: BlockTree) -> Bool {
  (x, y) = (before.place(link.a), before.place(link.b))
  before.is_well_formed()
    and before.has(x)
    and before.has(y)
    and before.meet(x, y)
    and not before.map.has(link)
    and after.map == before.map + [link]
    and after.is_merged_from(before, x, y, lowest)
}

proof fn merging_keeps_the_form(before: BlockTree, link: Link, lowest: Int, after: BlockTree) {
  require is_addition(before, link, lowest, after)
  claim after.is_well_formed()
  claim every place: Int {
    after.node(place) == before.node(place) and after.parent(place) == before.parent(place)
  }

  claim before.parent(lowest) == before.summit(before.place(link.a), before.place(link.b))

  route_hangs_together(before, before.place(link.a), before.place(link.b))
  prove every place: Int {
    after.node(place) == before.node(place) and after.parent(place) == before.parent(place)
  }

  prove every place in 0..after.places.size { after.is_well_placed(place) } by {
    merging_keeps_a_place(before, link, lowest, after, place)
  }
}

proof fn merging_keeps_a_place(
  before: BlockTree,
  link: Link,
  lowest: Int,
  after: BlockTree,
  place: Int,
) {
  require is_addition(before, link, lowest, after), before.has(place)
  claim after.is_well_placed(place)

  (x, y) = (before.place(link.a), before.place(link.b))
  route_hangs_together(before, x, y)
  prove before.is_well_placed(place)
  prove after.node(after.parent(place)) == before.node(before.parent(place))
}

// `add` has merged the first `done` of these blocks.
spec fn is_merging(
  before: BlockTree,
  blocks: [Size],
  done: Int,
  places: [Place],
  sets: UnionFind,
) -> Bool {
  if not (0 <= done <= blocks.size) or blocks.is_empty() { return false }
  lowest = sets.smallest_in_set(blocks[0])
  merged = blocks[..max(done, 1)]
  is_among(lowest, merged)
    and (every block in merged { lowest <= block })
    and (every place: Int {
      sets.smallest_in_set(place)
        == if is_among(before.block(place), merged) { lowest } else { before.block(place) }
    })
    and places.size == before.places.size
    and every at, place in before.places {
      places[at] == if is_among(at, blocks[..done]) { place.bypassed() } else { place }
    }
}

spec fn is_among(number: Int, blocks: [Size]) -> Bool {
  any block in blocks { block == number }
}

spec fn merged_blocks(before: BlockTree, blocks: [Size], lowest: Int) -> List<Int> {
  before.block_of.map(block => if is_among(block, blocks) { lowest } else { block })
}

spec fn is_route(tree: BlockTree, link: Link, blocks: [Size]) -> Bool {
  (x, y) = (tree.place(link.a), tree.place(link.b))
  tree.is_well_formed()
    and tree.has(x)
    and tree.has(y)
    and tree.meet(x, y)
    and tree.are_blocks_between(x, y, blocks)
}

proof fn route_has_blocks(tree: BlockTree, link: Link, blocks: [Size]) {
  require is_route(tree, link, blocks)
  claim blocks.size > 0
  claim every block in blocks { tree.has(block) and tree.block(block) == block }
  claim every block in 0..tree.places.size {
    is_among(block, blocks) == tree.crosses(tree.place(link.a), tree.place(link.b), block)
  }

  (x, y) = (tree.place(link.a), tree.place(link.b))
  route_hangs_together(tree, x, y)
  prove every block in 0..tree.places.size { blocks.has(block) == tree.crosses(x, y, block) }
}

proof fn merging_adds_the_link(
  before: BlockTree,
  link: Link,
  blocks: [Size],
  sets: UnionFind,
  after: BlockTree,
) {
  require is_route(before, link, blocks),
    is_merging(before, blocks, blocks.size, after.places, sets)
  require identical(after.place_of, before.place_of),
    after.map == before.map + [link],
    not before.map.has(link)
  require after.block_of == merged_blocks(before, blocks, sets.smallest_in_set(blocks[0]))
  claim is_addition(before, link, sets.smallest_in_set(blocks[0]), after)
  claim every place: Int { sets.smallest_in_set(place) == after.block(place) }

  route_has_blocks(before, link, blocks)
}

proof fn order_of_links_is_ignored(before: BlockTree, after: BlockTree) {
  require identical(after, BlockTree { ..before, map: after.map })
  require every link: Link { after.map.has(link) == before.map.has(link) }
  require before.is_well_formed(), before.has_solid_blocks(), before.has_links_in_blocks()
  claim after.is_well_formed() and after.has_solid_blocks() and after.has_links_in_blocks()

  prove every failure: WeakPoint, group: Set<u16> {
    if is_closed_after(failure, group, after.map) { after.splits_no_block(group, failure) }
  } by {
    prove is_closed_after(failure, group, before.map)
    prove every block in 0..after.places.size { after.holds_together(block, group, failure) } by {
      prove before.holds_together(block, group, failure)
    }
  }
}

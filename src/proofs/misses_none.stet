// Why no weak point is missed. No single failure splits a block, so one that separates two nodes
// has to be at a joint between the blocks on their route, or be a block's only link.
part of weak_points

spec fn BlockTree.is_working(self, place: Int, failure: WeakPoint) -> Bool {
  not (failure is :node(node) and node == @node(place))
}

spec fn BlockTree.is_broken(self, block: Int, failure: WeakPoint) -> Bool {
  failure is :link(link) and @weak_link(block) == link
}

spec fn BlockTree.are_together(self, x: Int, y: Int, group: Set<u16>) -> Bool {
  group.has(@node(x)) == group.has(@node(y))
}

// The block's working nodes are all in the group or all out of it, unless its only link failed.
spec fn BlockTree.holds_together(self, block: Int, group: Set<u16>, failure: WeakPoint) -> Bool {
  @is_broken(block, failure) or every x in 0..@places.size {
    every y in 0..@places.size {
      if @touches(block, x)
          and @touches(block, y)
          and @is_working(x, failure)
          and @is_working(y, failure) {
        @are_together(x, y, group)
      }
    }
  }
}

spec fn BlockTree.splits_no_block(self, group: Set<u16>, failure: WeakPoint) -> Bool {
  every block in 0..@places.size { @holds_together(block, group, failure) }
}

spec fn BlockTree.has_solid_blocks(self) -> Bool {
  every failure: WeakPoint, group: Set<u16> {
    if is_closed_after(failure, group, @map) { @splits_no_block(group, failure) }
  }
}

proof fn ends_stay_together(tree: BlockTree, x: Int, y: Int, group: Set<u16>, failure: WeakPoint) {
  require tree.is_well_formed(), tree.has(x), tree.has(y), tree.meet(x, y)
  require tree.splits_no_block(group, failure)
  claim if tree.is_working(x, failure) and tree.is_working(y, failure) {
    tree.between(x, y).has(failure) or tree.are_together(x, y, group)
  }

  decreases x + y

  if tree.can_climb(x, y) {
    prove tree.touches(tree.block(x), x) and tree.touches(tree.block(x), tree.top(x))
    ends_stay_together(tree, tree.top(x), y, group, failure)
  } else if tree.can_climb(y, x) {
    prove tree.touches(tree.block(y), y) and tree.touches(tree.block(y), tree.top(y))
    ends_stay_together(tree, x, tree.top(y), group, failure)
  } else {
    prove tree.touches(tree.block(x), x) and tree.touches(tree.block(x), y)
  }
}

// The block that a node or an uplink belongs to.
spec fn BlockTree.home(self, point: WeakPoint) -> Int {
  match point {
    :node(node) => @block(@place(node))
    :link(link) => max(@block(@place(link.a)), @block(@place(link.b)))
  }
}

// The climb only goes to lower numbers, so it never comes back to a block, or to where it began.
proof fn climb_goes_down(tree: BlockTree, x: Int, y: Int) {
  require tree.is_well_formed(), tree.has(x), tree.has(y)
  claim every point in tree.between(x, y) {
    tree.home(point) <= max(tree.block(x), tree.block(y))
      and tree.is_working(x, point)
      and tree.is_working(y, point)
      and if point is :link(link) { tree.map.has(link) } else { true }
  }

  decreases x + y

  if tree.can_climb(x, y) {
    climb_goes_down(tree, tree.top(x), y)
  } else if tree.can_climb(y, x) {
    climb_goes_down(tree, x, tree.top(y))
  }
}

// Whatever fails, each working node along a route can still reach one of the route's ends.
proof fn reaches_an_end(
  tree: BlockTree,
  x: Int,
  y: Int,
  block: Int,
  place: Int,
  group: Set<u16>,
  failure: WeakPoint,
) {
  require tree.is_well_formed(), tree.has(x), tree.has(y), tree.meet(x, y)
  require tree.splits_no_block(group, failure)
  require tree.crosses(x, y, block), tree.touches(block, place), tree.is_working(place, failure)
  claim (tree.is_working(x, failure) and tree.are_together(place, x, group))
    or (tree.is_working(y, failure) and tree.are_together(place, y, group))
  decreases x + y

  if tree.can_climb(x, y) {
    top = tree.top(x)
    if block != tree.block(x) { reaches_an_end(tree, top, y, block, place, group, failure) }
    if not tree.is_working(x, failure) or tree.is_broken(tree.block(x), failure) {
      // The failure is in this block, so it isn't further on, and the rest of the route leads to y.
      prove tree.home(failure) == tree.block(x)
      ends_stay_together(tree, top, y, group, failure)
    }
  } else if tree.can_climb(y, x) {
    top = tree.top(y)
    prove tree.touches(tree.block(y), y) and tree.touches(tree.block(y), top)
    if block != tree.block(y) { reaches_an_end(tree, x, top, block, place, group, failure) }
    if not tree.is_working(y, failure) or tree.is_broken(tree.block(y), failure) {
      climb_goes_down(tree, x, top)
      ends_stay_together(tree, x, top, group, failure)
    }
  }
}

// The new link closes a loop through the merged blocks, and no single failure splits a loop.
proof fn merging_leaves_no_block_split(
  before: BlockTree,
  link: Link,
  lowest: Int,
  after: BlockTree,
  group: Set<u16>,
  failure: WeakPoint,
) {
  require is_addition(before, link, lowest, after), before.has_solid_blocks()
  require is_closed_after(failure, group, after.map)
  claim after.splits_no_block(group, failure)

  (x, y) = (before.place(link.a), before.place(link.b))
  prove before.splits_no_block(group, failure)
  prove if before.is_working(x, failure) and before.is_working(y, failure) {
    before.are_together(x, y, group)
  } by {
    climb_goes_down(before, x, y)
    ends_stay_together(before, x, y, group, failure)
  }

  end = if before.is_working(x, failure) { x } else { y }
  prove every place in 0..after.places.size {
    if after.touches(lowest, place) and after.is_working(place, failure) {
      after.are_together(place, end, group)
    }
  } by {
    block = if place == before.parent(lowest) { lowest } else { before.block(place) }
    reaches_an_end(before, x, y, block, place, group, failure)
  }

  prove every block in 0..after.places.size {
    every place in 0..after.places.size {
      if block != lowest and after.touches(block, place) {
        before.touches(block, place) and after.weak_link(block) == before.weak_link(block)
      }
    }
  }
}

proof fn merging_keeps_blocks_solid(before: BlockTree, link: Link, lowest: Int, after: BlockTree) {
  require is_addition(before, link, lowest, after), before.has_solid_blocks()
  claim after.has_solid_blocks()

  prove every failure: WeakPoint, group: Set<u16> {
    if is_closed_after(failure, group, after.map) { after.splits_no_block(group, failure) }
  } by {
    merging_leaves_no_block_split(before, link, lowest, after, group, failure)
  }
}

proof fn visiting_leaves_no_block_split(
  before: BlockTree,
  new: Place,
  after: BlockTree,
  group: Set<u16>,
  failure: WeakPoint,
) {
  require is_visit(before, new, after), before.has_solid_blocks()
  require is_closed_after(failure, group, after.map)
  claim after.splits_no_block(group, failure)

  visiting_keeps_the_form(before, new, after)
  last = before.places.size
  prove every block in 0..last {
    every place in 0..=last { after.touches(block, place) == before.touches(block, place) }
  }

  prove every block in 0..last { after.holds_together(block, group, failure) } by {
    prove before.holds_together(block, group, failure)
  }
}

proof fn visiting_keeps_blocks_solid(before: BlockTree, new: Place, after: BlockTree) {
  require is_visit(before, new, after), before.has_solid_blocks()
  claim after.has_solid_blocks()

  prove every failure: WeakPoint, group: Set<u16> {
    if is_closed_after(failure, group, after.map) { after.splits_no_block(group, failure) }
  } by {
    visiting_leaves_no_block_split(before, new, after, group, failure)
  }
}

// Why each weak point that's found is a real one, and is found once. Every link lies within a
// block, so all that's below a block is a closed group if its top node fails, or its only link.
part of weak_points

// The link leads from x to the top of its block, and is that block's link if it has only one.
spec fn BlockTree.leads_up(self, link: Link, x: Int, y: Int) -> Bool {
  @top(x) == y and (@weak_link(@block(x)) is none or @weak_link(@block(x)) == link)
}

spec fn BlockTree.is_in_a_block(self, link: Link) -> Bool {
  (x, y) = (@place(link.a), @place(link.b))
  @has(x) and @has(y) and (@block(x) == @block(y) or @leads_up(link, x, y) or @leads_up(link, y, x))
}

spec fn BlockTree.has_links_in_blocks(self) -> Bool {
  every link in @map { @is_in_a_block(link) }
}

proof fn visiting_keeps_links_in_blocks(before: BlockTree, new: Place, after: BlockTree) {
  require is_visit(before, new, after), before.has_links_in_blocks()
  claim after.has_links_in_blocks()
}

proof fn merging_keeps_links_in_blocks(
  before: BlockTree,
  link: Link,
  lowest: Int,
  after: BlockTree,
) {
  require is_addition(before, link, lowest, after), before.has_links_in_blocks()
  claim after.has_links_in_blocks()

  route_hangs_together(before, before.place(link.a), before.place(link.b))
  prove every other in before.map { after.is_in_a_block(other) } by {
    merging_keeps_a_way_up(
      before,
      link,
      lowest,
      after,
      other,
      before.place(other.a),
      before.place(other.b),
    )
    merging_keeps_a_way_up(
      before,
      link,
      lowest,
      after,
      other,
      before.place(other.b),
      before.place(other.a),
    )
  }
}

proof fn merging_keeps_a_way_up(
  before: BlockTree,
  link: Link,
  lowest: Int,
  after: BlockTree,
  other: Link,
  x: Int,
  y: Int,
) {
  require is_addition(before, link, lowest, after), before.has(x), before.has(y)
  claim if before.block(x) == before.block(y) or before.leads_up(other, x, y) {
    after.block(x) == after.block(y) or after.leads_up(other, x, y)
  }

  merging_keeps_the_form(before, link, lowest, after)
  route_hangs_together(before, before.place(link.a), before.place(link.b))
  prove after.weak_link(lowest) is none
  prove before.is_well_placed(x)
}

// The place is in this block, or hangs from it.
spec fn BlockTree.is_below(self, place: Int, block: Int) -> Bool {
  decreases max(place, 0)

  if @block(place) <= block { return @block(place) == block }
  0 <= @top(place) < place and @is_below(@top(place), block)
}

spec fn BlockTree.is_way_out(self, point: WeakPoint, block: Int) -> Bool {
  @has(@parent(block)) and (not @is_working(@parent(block), point) or @is_broken(block, point))
}

// Finds the block that hangs from this point of the route, with just one of the two ends below it.
spec fn BlockTree.block_behind(self, point: WeakPoint, x: Int, y: Int) -> Int {
  decreases max(x, 0) + max(y, 0)

  if @can_climb(x, y) {
    if @step(x, y).has(point) { @block(x) } else { @block_behind(point, @top(x), y) }
  } else if @can_climb(y, x) {
    if @step(y, x).has(point) { @block(y) } else { @block_behind(point, x, @top(y)) }
  } else {
    -1
  }
}

proof fn has_a_block_behind(tree: BlockTree, point: WeakPoint, x: Int, y: Int) {
  require tree.is_well_formed(), tree.has(x), tree.has(y), tree.between(x, y).has(point)

  spec block = tree.block_behind(point, x, y)
  claim block <= max(tree.block(x), tree.block(y)) and tree.is_way_out(point, block)
  claim tree.is_below(x, block) != tree.is_below(y, block)

  decreases x + y

  if tree.can_climb(x, y) {
    if not tree.step(x, y).has(point) { has_a_block_behind(tree, point, tree.top(x), y) }
  } else if not tree.step(y, x).has(point) {
    has_a_block_behind(tree, point, x, tree.top(y))
  }
}

proof fn stays_below(tree: BlockTree, link: Link, point: WeakPoint, block: Int) {
  require tree.is_well_formed(),
    tree.is_in_a_block(link),
    tree.is_way_out(point, block),
    survives(link, point)
  claim tree.is_below(tree.place(link.a), block) == tree.is_below(tree.place(link.b), block)
}

proof fn really_separates(tree: BlockTree, point: WeakPoint, x: Int, y: Int) {
  require tree.is_well_formed(), tree.has_links_in_blocks()
  require tree.has(x), tree.has(y), tree.between(x, y).has(point)
  claim separates(point, tree.node(x), tree.node(y), tree.map)

  climb_goes_down(tree, x, y)
  has_a_block_behind(tree, point, x, y)
  block = tree.block_behind(point, x, y)
  group = groups.nodes_where(node => tree.is_below(tree.place(node), block))
  prove every other in tree.map {
    if survives(other, point) { group.has(other.a) == group.has(other.b) }
  } by {
    stays_below(tree, other, point, block)
  }
}

proof fn passes_each_point_once(tree: BlockTree, x: Int, y: Int) {
  require tree.is_well_formed(), tree.has(x), tree.has(y)
  claim tree.between(x, y).all_distinct(point => point)
  decreases x + y

  if tree.can_climb(x, y) {
    passes_each_point_once(tree, tree.top(x), y)

    // So the rest of the route has none of this step's points.
    climb_goes_down(tree, tree.top(x), y)
  } else if tree.can_climb(y, x) {
    passes_each_point_once(tree, x, tree.top(y))
    climb_goes_down(tree, x, tree.top(y))
  }
}

proof fn finds_just_the_weak_points(tree: BlockTree, link: Link) {
  spec x = tree.place(link.a)
  spec y = tree.place(link.b)

  require tree.is_well_formed(), tree.has_solid_blocks(), tree.has_links_in_blocks()
  require tree.has(x), tree.has(y), tree.meet(x, y), not tree.map.has(link)

  claim are_bypassed(tree.between(x, y), link, tree.map)

  passes_each_point_once(tree, x, y)
  prove every point in tree.between(x, y) { would_bypass(link, point, tree.map) } by {
    climb_goes_down(tree, x, y)
    really_separates(tree, point, x, y)
  }

  prove every point: WeakPoint, group: Set<u16> {
    if survives(link, point) and is_closed_after(point, group, tree.map) {
      tree.between(x, y).has(point) or group.has(link.a) == group.has(link.b)
    }
  } by {
    ends_stay_together(tree, x, y, group, point)
  }
}

// What proofs see of a WeakPoints, and the climb that `route_between` makes, as a recursion.
part of weak_points

spec data BlockTree {
  places: List<Place>,
  place_of: Map<u16, Size>,
  block_of: List<Int>,
  map: List<Link>,
}

spec fn WeakPoints.tree(self) -> BlockTree {
  BlockTree { places: @places, place_of: @place_of, block_of: @block_of, map: @map }
}

spec fn BlockTree.has(self, place: Int) -> Bool { 0 <= place < @places.size }
spec fn BlockTree.node(self, place: Int) -> u16 { @places.get(place)?.node else 0 }
spec fn BlockTree.place(self, node: u16) -> Int { @place_of.get(node) else -1 }
spec fn BlockTree.block(self, place: Int) -> Int { @block_of.get(place) else place }

spec fn BlockTree.uplink(self, place: Int) -> Uplink? {
  if @has(place) { @places[place].uplink } else { none }
}

spec fn BlockTree.parent(self, place: Int) -> Int { @uplink(place)?.parent else -1 }

// Where the place's block meets the ones above it.
spec fn BlockTree.top(self, place: Int) -> Int { @parent(@block(place)) }

// The block's one link, if that's all that it has.
spec fn BlockTree.weak_link(self, block: Int) -> Link? {
  if @uplink(block) is some(uplink) and not uplink.is_bypassed { uplink.link } else { none }
}

spec fn BlockTree.touches(self, block: Int, place: Int) -> Bool {
  @has(place) and @block(block) == block and (@block(place) == block or @parent(block) == place)
}

spec fn BlockTree.is_well_formed(self) -> Bool {
  @block_of.size == @places.size
    and (every node: u16 {
      @place(node) == -1 or (@has(@place(node)) and @node(@place(node)) == node)
    })
    and every place in 0..@places.size { @is_well_placed(place) }
}

spec fn BlockTree.is_well_placed(self, place: Int) -> Bool {
  block = @block(place)
  @place(@node(place)) == place
    and 0 <= block <= place
    and @block(block) == block
    and (block == place or (@uplink(block) is some(shared) and shared.is_bypassed))
    and if @uplink(place) is some(uplink) {
      uplink.parent < place
        and @map.has(uplink.link)
        and network.joins(uplink.link, @node(place), @node(uplink.parent))
    } else {
      true
    }
}

spec fn BlockTree.can_climb(self, from: Int, to: Int) -> Bool {
  @block(from) > @block(to) and 0 <= @top(from) < from
}

// The climb from these two places ends with them in one block.
spec fn BlockTree.meet(self, x: Int, y: Int) -> Bool {
  decreases max(x, 0) + max(y, 0)

  if @can_climb(x, y) { return @meet(@top(x), y) }
  if @can_climb(y, x) { return @meet(x, @top(y)) }
  @block(x) == @block(y)
}

spec fn BlockTree.crosses(self, x: Int, y: Int, block: Int) -> Bool {
  decreases max(x, 0) + max(y, 0)

  if @can_climb(x, y) { return block == @block(x) or @crosses(@top(x), y, block) }
  if @can_climb(y, x) { return block == @block(y) or @crosses(x, @top(y), block) }
  x != y and block == @block(x)
}

// The weak points that are passed in climbing out of `from`'s block.
spec fn BlockTree.step(self, from: Int, to: Int) -> List<WeakPoint> {
  links: List<WeakPoint> = if @weak_link(@block(from)) is some(link) { [:link(link)] } else { [] }
  if @top(from) == to { links } else { links + [WeakPoint.node(@node(@top(from)))] }
}

spec fn BlockTree.between(self, x: Int, y: Int) -> List<WeakPoint> {
  decreases max(x, 0) + max(y, 0)

  if @can_climb(x, y) { return @step(x, y) + @between(@top(x), y) }
  if @can_climb(y, x) { return @between(x, @top(y)) + @step(y, x).reversed() }
  []
}

spec fn BlockTree.are_blocks_between(self, x: Int, y: Int, blocks: [Size]) -> Bool {
  every block: Size { blocks.has(block) == @crosses(x, y, block) }
}

// Where the route is nearest to the root.
spec fn BlockTree.summit(self, x: Int, y: Int) -> Int {
  decreases max(x, 0) + max(y, 0)

  if @can_climb(x, y) { return @summit(@top(x), y) }
  if @can_climb(y, x) { return @summit(x, @top(y)) }
  if x == y { x } else { @top(x) }
}

spec fn BlockTree.is_on_route(self, x: Int, y: Int, place: Int) -> Bool {
  @crosses(x, y, @block(place)) or place == @summit(x, y)
}

// The blocks of a route hang from each other, or from its summit.
proof fn route_hangs_together(tree: BlockTree, x: Int, y: Int) {
  require tree.is_well_formed(), tree.has(x), tree.has(y), tree.meet(x, y)
  claim 0 <= tree.summit(x, y) <= min(x, y)
  claim tree.is_on_route(x, y, x) and tree.is_on_route(x, y, y)
  claim every block: Int {
    if tree.crosses(x, y, block) {
      tree.has(block)
        and tree.block(block) == block
        and tree.uplink(block) is not none
        and tree.summit(x, y) < block
        and tree.is_on_route(x, y, tree.parent(block))
    }
  }

  decreases x + y

  if tree.can_climb(x, y) {
    route_hangs_together(tree, tree.top(x), y)
  } else if tree.can_climb(y, x) {
    route_hangs_together(tree, x, tree.top(y))
  }
}

// Why `separated_from` counts each node once for each weak point on its route to the root. Each
// node is held by one place on that route, and it's been counted for just the weak points below
// that place.
part of weak_points

// The root is place 0, and every other place's block hangs from an earlier one.
spec fn BlockTree.hangs_from_root(self, from: Int) -> Bool {
  every place in from..@places.size { @uplink(@block(place)) is not none }
}

spec fn BlockTree.is_cut_by(self, point: WeakPoint, place: Int) -> Bool {
  @between(place, 0).has(point)
}

// `holders` has the place that holds each place's node, when only the first `left` places hold any.
spec fn are_held(tree: BlockTree, holders: [Int], left: Int, loads: [Tally]) -> Bool {
  holders.size == tree.places.size
    and loads.size == tree.places.size
    and 0 <= left <= loads.size
    and (every holder in holders { 0 <= holder < left })
    and every place in 0..left {
      every node: u16 {
        loads[place].nodes.has(node) == (holders.get(tree.place(node)) == place)
      }
    }
}

spec fn are_tallied(tree: BlockTree, holders: [Int], found: Map<WeakPoint, Tally>) -> Bool {
  every point: WeakPoint, node: u16 {
    if holders.get(tree.place(node)) is some(holder) {
      Int(tree.is_cut_by(point, tree.place(node)))
        == Int(is_tallied(found, point, node)) + Int(tree.is_cut_by(point, holder))
    } else {
      not is_tallied(found, point, node)
    }
  }
}

proof fn steps_up(tree: BlockTree, place: Int) {
  require tree.is_well_formed(),
    0 < place < tree.places.size,
    tree.uplink(tree.block(place)) is not none
  claim 0 <= tree.top(place) < place
  claim every point: WeakPoint {
    Int(tree.is_cut_by(point, place))
      == Int(tree.step(place, 0).has(point)) + Int(tree.is_cut_by(point, tree.top(place)))
  }

  passes_each_point_once(tree, place, 0)
}

proof fn meets_the_root(tree: BlockTree, place: Int) {
  require tree.is_well_formed(), tree.has(place), tree.hangs_from_root(1)
  claim tree.meet(place, 0)
  decreases place

  if place > 0 { meets_the_root(tree, tree.top(place)) }
}

proof fn cuts_just_what_it_separates(tree: BlockTree, point: WeakPoint, place: Int) {
  require tree.is_well_formed(), tree.has_solid_blocks(), tree.has_links_in_blocks()
  require tree.has(place), tree.hangs_from_root(1)
  claim tree.is_cut_by(point, place) == separates(point, tree.node(place), tree.node(0), tree.map)

  meets_the_root(tree, place)
  if tree.is_cut_by(point, place) {
    really_separates(tree, point, place, 0)
  } else {
    prove every group: Set<u16> {
      if tree.is_working(place, point)
          and tree.is_working(0, point)
          and is_closed_after(point, group, tree.map) {
        tree.are_together(place, 0, group)
      }
    } by {
      ends_stay_together(tree, place, 0, group, point)
    }
  }
}

// Otherwise, even a link that isn't in the map would separate it from the root.
proof fn has_a_link(tree: BlockTree, place: Int) {
  require tree.is_well_formed(), tree.has_solid_blocks(), tree.has_links_in_blocks()
  require 0 < place < tree.places.size, tree.hangs_from_root(1)
  claim network.is_linked(tree.node(place), tree.map)

  prove tree.is_well_placed(0) and tree.is_well_placed(place)

  if not network.is_linked(tree.node(place), tree.map) {
    absent = WeakPoint.link(Link { a: tree.node(place), b: tree.node(0), quality: 1 })
    alone = groups.nodes_where(node => node == tree.node(place))
    prove is_closed_after(absent, alone, tree.map)
    cuts_just_what_it_separates(tree, absent, place)
    climb_goes_down(tree, place, 0)
  }
}

proof fn tallies_just_what_is_separated(
  tree: BlockTree,
  holders: [Int],
  found: Map<WeakPoint, Tally>,
  point: WeakPoint,
  node: u16,
) {
  require tree.is_well_formed(), tree.has_solid_blocks(), tree.has_links_in_blocks()
  require tree.has(0), tree.hangs_from_root(1), are_tallied(tree, holders, found)
  require holders.size == tree.places.size, every holder in holders { holder == 0 }
  claim is_tallied(found, point, node)
    == (network.is_linked(node, tree.map) and separates(point, node, tree.node(0), tree.map))

  place = tree.place(node)
  prove not tree.is_cut_by(point, 0)
  if tree.has(place) {
    cuts_just_what_it_separates(tree, point, place)
    if place > 0 { has_a_link(tree, place) }
  }
}

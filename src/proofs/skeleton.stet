// Why no map can connect a survey with fewer links than its skeleton. Every node starts as a part
// of its own. A link joins at most two parts, each link of the skeleton does join two, and a map
// that connects the survey is left with no more parts than the skeleton.
part of skeleton

// A part goes by the lowest number of a node in it.
spec fn part_of(links: [Link], node: Int) -> Int {
  claim result <= node and (node < 0 or result >= 0)

  last = links.last() else return node
  earlier = links[..links.size - 1]
  (part, a, b) = (part_of(earlier, node), part_of(earlier, last.a), part_of(earlier, last.b))
  if part == max(a, b) { min(a, b) } else { part }
}

spec fn part_count(links: [Link]) -> Int {
  range_list(0, possible_nodes).count(node => part_of(links, node) == node)
}

spec fn is_within_parts(link: Link, map: [Link]) -> Bool {
  part_of(map, link.a) == part_of(map, link.b)
}

proof fn parts_name_themselves(links: [Link]) {
  claim every node: Int { part_of(links, part_of(links, node)) == part_of(links, node) }

  if not links.is_empty() { parts_name_themselves(links[..links.size - 1]) }
}

proof fn links_are_within_parts(links: [Link]) {
  claim every link in links { is_within_parts(link, links) }

  if not links.is_empty() { links_are_within_parts(links[..links.size - 1]) }
}

proof fn count_after_adding(links: [Link], link: Link) {
  claim part_count(links + [link]) == part_count(links) - Int(not is_within_parts(link, links))

  parts_name_themselves(links)
  count_differs_at(
    range_list(0, possible_nodes),
    max(part_of(links, link.a), part_of(links, link.b)),
    node => part_of(links, node) == node,
    node => part_of(links + [link], node) == node,
  )
}

proof fn a_link_joins_two_parts_at_most(links: [Link]) {
  claim part_count(links) >= possible_nodes - links.size
  claim part_count(links) <= possible_nodes

  if links.last() is some(last) {
    earlier = links[..links.size - 1]
    a_link_joins_two_parts_at_most(earlier)
    count_after_adding(earlier, last)
  }
}

// The part that one end is in is closed in the map, so it is in the survey too.
proof fn stays_within_parts(map: [Link], survey: [Link], link: Link) {
  require network.keeps_connected(map, survey), survey.has(link)
  claim is_within_parts(link, map)

  group = groups.nodes_where(node => part_of(map, node) == part_of(map, link.a))
  links_are_within_parts(map)
  prove network.is_closed(group, map)
}

proof fn parts_lie_within(tree: [Link], map: [Link]) {
  require every link in tree { is_within_parts(link, map) }
  claim every node: Int { part_of(map, part_of(tree, node)) == part_of(map, node) }

  if not tree.is_empty() { parts_lie_within(tree[..tree.size - 1], map) }
}

proof fn no_smaller_map_connects(tree: [Link], map: [Link], survey: [Link]) {
  require part_count(tree) == possible_nodes - tree.size
  require every link in tree { survey.has(link) }
  require network.keeps_connected(map, survey)
  claim tree.size <= map.size

  prove every link in tree { is_within_parts(link, map) } by {
    stays_within_parts(map, survey, link)
  }

  parts_lie_within(tree, map)
  prove part_count(map) <= part_count(tree)
  a_link_joins_two_parts_at_most(map)
}

// Why a failure cuts a node off just when it separates that node from the internet. A group that
// shows the one can be turned into a group that shows the other.
part of exposure

proof fn only_linked_nodes_are_cut_off(
  online: Online,
  map: [Link],
  gateways: [u16],
  failure: WeakPoint,
  node: u16,
) {
  require online.is_built_from(map, gateways), cuts_off(failure, node, map, gateways)
  claim is_linked(node, online.links) and node != online.internet

  others = groups.nodes_where(other => other != node)
  prove not network.is_closed(others, map)
}

proof fn only_the_maps_own_points_cut_off(
  online: Online,
  map: [Link],
  gateways: [u16],
  failure: WeakPoint,
  node: u16,
  group: Set<u16>,
) {
  require online.is_built_from(map, gateways),
    has_route(node, map, gateways),
    node != online.internet
  require is_closed_after(failure, group, map),
    holds_working(group, gateways, failure),
    not group.has(node)
  claim not is_line(failure, online.internet) and failure != :node(online.internet)
  claim failure == :node(node) or separates(failure, node, online.internet, online.links)

  larger = groups.nodes_where(other => other == online.internet or group.has(other))
  prove is_closed_after(failure, larger, online.links)
}

proof fn what_separates_cuts_off(
  online: Online,
  map: [Link],
  gateways: [u16],
  failure: WeakPoint,
  node: u16,
  group: Set<u16>,
) {
  require online.is_built_from(map, gateways),
    is_linked(node, online.links),
    not is_line(failure, online.internet)
  require failure != :node(node), failure != :node(online.internet)
  require is_closed_after(failure, group, online.links),
    group.has(node) != group.has(online.internet)
  claim cuts_off(failure, node, map, gateways)

  prove is_linked(node, map) and has_route(node, map, gateways)

  unharmed = groups.nodes_where(other => {
    group.has(other) == group.has(online.internet)
      or not is_linked(other, map)
      or not has_route(other, map, gateways)
  })

  prove every link in map {
    if weak_points.survives(link, failure) { unharmed.has(link.a) == unharmed.has(link.b) }
  } by {
    prove online.links.has(link) == has_route(link.a, map, gateways)
  }

  prove every gateway in gateways { failure == :node(gateway) or unharmed.has(gateway) } by {
    if is_linked(gateway, map) {
      prove online.links.has(Link { a: online.internet, b: gateway, quality: 100 })
    }
  }

  // So this is the group that `cuts_off` asks for.
  prove is_closed_after(failure, unharmed, map)
    and holds_working(unharmed, gateways, failure)
    and not unharmed.has(node)
}

proof fn is_separated_from_the_internet(
  online: Online,
  map: [Link],
  gateways: [u16],
  failure: WeakPoint,
  node: u16,
) {
  require online.is_built_from(map, gateways)
  claim cuts_off(failure, node, map, gateways)
    == (not is_line(failure, online.internet)
      and is_linked(node, online.links)
      and separates(failure, node, online.internet, online.links))

  if cuts_off(failure, node, map, gateways) {
    only_linked_nodes_are_cut_off(online, map, gateways, failure, node)
    prove every group: Set<u16> {
      if is_closed_after(failure, group, map)
          and holds_working(group, gateways, failure)
          and not group.has(node) {
        not is_line(failure, online.internet)
          and separates(failure, node, online.internet, online.links)
      }
    } by {
      only_the_maps_own_points_cut_off(online, map, gateways, failure, node, group)
    }
  } else if not is_line(failure, online.internet)
      and is_linked(node, online.links)
      and failure != :node(node)
      and failure != :node(online.internet) {
    prove every group: Set<u16> {
      if is_closed_after(failure, group, online.links)
          and group.has(node) != group.has(online.internet) {
        cuts_off(failure, node, map, gateways)
      }
    } by {
      what_separates_cuts_off(online, map, gateways, failure, node, group)
    }
  }
}

proof fn counts_are_true(exposure: Exposure, map: [Link], gateways: [u16], failure: WeakPoint) {
  require exposure.is_true_of(map, gateways)
  claim exposure.count(failure) == count_cut_off(failure, map, gateways)

  if exposure.cut_off_by.get(failure) is some(tally) {
    groups.counts_each_once(tally.nodes, node => cuts_off(failure, node, map, gateways))
  }
}

proof fn nobody_is_cut_off_without_gateways(map: [Link]) {
  claim every failure: WeakPoint { count_cut_off(failure, map, []) == 0 }

  prove network.is_closed(groups.nodes_where(_ => false), map)
  prove every node: u16 { not has_route(node, map, []) }
}

proof fn more_links_cut_off_no_more(
  map: [Link],
  larger: [Link],
  gateways: [u16],
  failure: WeakPoint,
) {
  require network.keeps_connected(map, larger), every link in map { larger.has(link) }
  claim count_cut_off(failure, larger, gateways) <= count_cut_off(failure, map, gateways)

  prove every node: u16 {
    if cuts_off(failure, node, larger, gateways) { cuts_off(failure, node, map, gateways) }
  }
}

// Finds the nodes that each single failure would cut off from every gateway.
part proofs/cut_off

import ./internet { Online, has_route }
import ./network { Link, is_linked, possible_nodes }
import ./proofs/groups
import ./tally { Tally }
import ./weak_points { WeakPoint, WeakPoints, is_closed_after, separates }

// The node still works, and had a route to a gateway. But now the working gateways are all in a
// group that no working link leads out of, and the node isn't.
pub spec fn cuts_off(failure: WeakPoint, node: u16, map: [Link], gateways: [u16]) -> Bool {
  failure != :node(node) and has_route(node, map, gateways) and any group: Set<u16> {
    is_closed_after(failure, group, map)
      and holds_working(group, gateways, failure)
      and not group.has(node)
  }
}

spec fn holds_working(group: Set<u16>, gateways: [u16], failure: WeakPoint) -> Bool {
  every gateway in gateways { failure == :node(gateway) or group.has(gateway) }
}

pub spec fn count_cut_off(failure: WeakPoint, map: [Link], gateways: [u16]) -> Int {
  range_list(0, possible_nodes).count(node => cuts_off(failure, u16.wrap(node), map, gateways))
}

// Each failure cuts off as many nodes in the map as in the survey. None can cut off fewer in a map
// that keeps the survey connected, so this is the only way for that map to have the survey's
// exposure.
pub spec fn matches(map: [Link], survey: [Link], gateways: [u16]) -> Bool {
  opaque
  every failure: WeakPoint {
    count_cut_off(failure, map, gateways) == count_cut_off(failure, survey, gateways)
  }
}

// `cut_off_by` has just the failures that cut off a node.
pub data Exposure { cut_off_by: Map<WeakPoint, Tally> }

pub spec fn Exposure.is_true_of(self, map: [Link], gateways: [u16]) -> Bool {
  (every _, tally in @cut_off_by { tally.count > 0 }) and every failure: WeakPoint, node: u16 {
    weak_points.is_tallied(@cut_off_by, failure, node) == cuts_off(failure, node, map, gateways)
  }
}

pub fn Exposure.of(map: [Link], gateways: [u16]) -> Exposure {
  proved require network.repeats_no_pair(map)
  claim result.is_true_of(map, gateways)
  claim every failure: WeakPoint {
    result.count(failure) == count_cut_off(failure, map, gateways)
  } by {
    counts_are_true(result, map, gateways, failure)
  }

  online = internet.connect(map, gateways)
  var cut_off_by = WeakPoints.of(online.links).separated_from(online.internet)
  cut_off_by.retain((failure, _) => not is_line(failure, online.internet))
  prove every failure: WeakPoint, node: u16 {
    weak_points.is_tallied(cut_off_by, failure, node) == cuts_off(failure, node, map, gateways)
  } by {
    is_separated_from_the_internet(online, map, gateways, failure, node)
  }

  Exposure { cut_off_by }
}

// A gateway's line to the internet isn't one of the map's links, so it never fails.
fn is_line(failure: WeakPoint, internet_node: u16) -> Bool {
  failure is :link(line) and line.a == internet_node
}

pub fn Exposure.count(self, failure: WeakPoint) -> Size { @cut_off_by.get(failure)?.count else 0 }

pub fn Exposure.total(self) -> Int { @cut_off_by.values().sum(nodes => nodes.count) }

pub fn is_match(map: [Link], survey: [Link], gateways: [u16]) -> Bool {
  proved require network.repeats_no_pair(map) and network.repeats_no_pair(survey)
  claim result == matches(map, survey, gateways)

  if gateways.is_empty() {
    proof nobody_is_cut_off_without_gateways(map)
    proof nobody_is_cut_off_without_gateways(survey)
    return true
  }

  (in_map, in_survey) = (Exposure.of(map, gateways), Exposure.of(survey, gateways))
  failures = in_map.cut_off_by.keys() + in_survey.cut_off_by.keys()
  failures.all(failure => in_map.count(failure) == in_survey.count(failure))
}

// More of the survey's links can't undo a match.
pub proof fn stays_matched(map: [Link], larger: [Link], survey: [Link], gateways: [u16]) {
  require network.keeps_connected(map, survey)
  claim if matches(map, survey, gateways)
      and (every link in map { larger.has(link) })
      and every link in larger { survey.has(link) } {
    matches(larger, survey, gateways)
  }

  if (every link in map { larger.has(link) }) and every link in larger { survey.has(link) } {
    prove every failure: WeakPoint {
      count_cut_off(failure, survey, gateways)
        <= count_cut_off(failure, larger, gateways)
        <= count_cut_off(failure, map, gateways)
    } by {
      more_links_cut_off_no_more(map, larger, gateways, failure)
      more_links_cut_off_no_more(larger, survey, gateways, failure)
    }
  }
}

// Finds the nodes that each single failure would cut off from every gateway.
import ./internet
import ./network { Link }
import ./tally { Tally }
import ./weak_points { WeakPoint, WeakPoints }

// `cut_off_by` has just the failures that cut off a node.
pub data Exposure { cut_off_by: Map<WeakPoint, Tally> }

pub fn Exposure.of(map: [Link], gateways: [u16]) -> Exposure {
  proved require network.repeats_no_pair(map)

  online = internet.connect(map, gateways)
  var cut_off_by = WeakPoints.of(online.links).separated_from(online.internet)

  // A gateway's line to the internet isn't one of the map's links, so it never fails.
  cut_off_by.retain((failure, _) => not (failure is :link(line) and line.a == online.internet))
  Exposure { cut_off_by }
}

pub fn Exposure.count(self, failure: WeakPoint) -> Size { @cut_off_by.get(failure)?.count else 0 }

pub fn Exposure.total(self) -> Int { @cut_off_by.values().sum(nodes => nodes.count) }

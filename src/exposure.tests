import ./model { link }

// Each failure's count, and the nodes that it would name.
fn Exposure.summary(self) -> Map<WeakPoint, (Int, List<u16>)> {
  Map.of_pairs(
    @cut_off_by.map((failure, nodes) => (failure, (Int(nodes.count), copy nodes.lowest)))
  )
}

const row = [link(1, 2), link(2, 3), link(3, 4)]

test "each failure cuts off what's behind it, and a gateway's cuts off everyone else" {
  exposure = Exposure.of(row, [1])
  expect exposure.summary() == Map.of_pairs([
    (WeakPoint.node(1), (3, [2, 3, 4])),
    (:link(link(1, 2)), (3, [2, 3, 4])),
    (:node(2), (2, [3, 4])),
    (:link(link(2, 3)), (2, [3, 4])),
    (:node(3), (1, [4])),
    (:link(link(3, 4)), (1, [4])),
  ])

  expect exposure.total() == 12 and exposure.count(:node(4)) == 0
}

test "with a gateway at each end, no single failure cuts off a row of roofs" {
  expect Exposure.of(row, [4, 1, 4]).cut_off_by.is_empty()
}

// 0 is also the number that's made up for the internet.
test "a node that never had a route isn't cut off" {
  expect Exposure.of(row, [each(u16(0), u16(9))]).cut_off_by.is_empty()
  expect Exposure.of(row + [link(5, 6)], [0, 5]).total() == 2
}

test "it agrees with switching off each node and link in turn" (seed: u64) {
  map = model.any_survey(seed)
  gateways = model.any_gateways(seed, map)
  var expected = Map<WeakPoint, (Int, List<u16>)>()
  for failure in model.failures(map) {
    nodes = model.cut_off(map, gateways, failure)
    if not nodes.is_empty() {
      expected[failure] = (nodes.size, copy nodes.sorted().first_items(3))
    }
  }

  exposure = Exposure.of(map, gateways)
  expect exposure.summary() == expected and exposure.total() == model.exposure(map, gateways)
  expect internet.served(map, gateways) == model.reached(map, gateways)
}

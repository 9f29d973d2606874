import ./model { link }

expect WeakPoints.of([]).count() == 0

test "two loops that share a node have no weak link, but that node is weak" {
  var weak = WeakPoints.of(model.links_between([(1, 2), (2, 3), (3, 1), (3, 4), (4, 5), (5, 3)]))
  expect weak.count() == 1 and weak.bypassed_by(link(1, 5)) == [:node(3)]
  weak.add(link(1, 5))
  expect weak.count() == 0 and weak.bypassed_by(link(2, 4)).is_empty()
}

test "a hub is one weak point, however many links it has" {
  spokes = each(2..7)
  expect WeakPoints.of(List.filled_by(spokes, at => link(0, u16(at + 1)))).count() == spokes + 1
}

test "weak points are listed in order along the route" {
  var weak = WeakPoints.of([link(2, 3), link(1, 2), link(3, 4)])
  expect weak.bypassed_by(link(1, 4))
    == [:link(link(1, 2)), :node(2), :link(link(2, 3)), :node(3), :link(link(3, 4))]
}

test "it agrees with switching off each node and link in turn" (seed: u64, given: u8) {
  links = model.random_links(seed, 9, 16)
  var map = copy links.first_items(Int(given) % 16)
  var weak = WeakPoints.of(map)
  for next in links[map.size..] {
    if model.has_route(map, next.a, next.b) {
      expect weak.bypassed_by(next) == model.needed_between(map, next.a, next.b)
      weak.add(next)
      map.push(next)
    } else {
      map.push(next)
      weak = WeakPoints.of(map)
    }

    expect weak.count() == model.weak_point_count(map)
  }

  expect weak.count() == model.weak_point_count(map)
}

import ./model { link }
import ./skeleton

test "a worse link that closes a long loop beats a better one that closes a short loop" {
  survey = model.links_between([(1, 2), (2, 3), (3, 4), (4, 5)]) + [link(1, 3, 50), link(1, 5, 5)]

  expect pick(survey, survey[..4], 0).is_empty()
  expect pick(survey, survey[..4], each(1, 2)) == [survey[5]]
}

test "it matches trying every link at every step" (seed: u64) {
  survey = model.random_links(seed, 8, 16)
  tree = skeleton.find(survey)
  var map = copy tree, expected = List<Link>()
  loop {
    var best = (0, 0, 0)
    for at, link in survey {
      if map.has(link) { continue }
      score = (model.needed_between(map, link.a, link.b).size, Int(link.quality), -at)
      if score > best { best = score }
    }

    if best.0 == 0 { break }
    expected.push(survey[-best.2])
    map.push(survey[-best.2])
  }

  for room in 0..=expected.size + 1 {
    expect pick(survey, tree, room) == expected.first_items(room)
  }
}

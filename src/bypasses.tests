import ./model
import ./skeleton

// The positions of the links that are picked, in order.
fn picked(survey: [Link], in_skeleton: [Bool], room: Size) -> List<Int> {
  var is_kept = copy in_skeleton
  links = pick(
    survey,
    network.flagged(survey, in_skeleton, true),
    edit is_kept,
    room,
    [],
    Settings { limit: 0 },
  )
  links.map(link => survey.find(link) else panic("it isn't in the survey"))
}

test "a worse link that closes a long loop beats a better one that closes a short loop" {
  survey = model.links_between([(1, 2), (2, 3), (3, 4), (4, 5)])
    + [Link { a: 1, b: 3, quality: 50 }, Link { a: 1, b: 5, quality: 5 }]

  in_skeleton = [true, true, true, true, false, false]
  expect picked(survey, in_skeleton, 0).is_empty()
  expect picked(survey, in_skeleton, each(1, 2)) == [5]
}

test "it matches trying every link at every step" (seed: u64) {
  survey = model.random_links(seed, 8, 16)
  in_skeleton = network.flags_for(skeleton.find(survey), survey)
  var map = network.flagged(survey, in_skeleton, true), expected = List<Int>()
  loop {
    var best = (0, 0, 0)
    for at, link in survey {
      if map.has(link) { continue }
      score = (model.needed_between(map, link.a, link.b).size, Int(link.quality), -at)
      if score > best { best = score }
    }

    if best.0 == 0 { break }
    expected.push(-best.2)
    map.push(survey[-best.2])
  }

  for room in 0..=expected.size + 1 {
    expect picked(survey, in_skeleton, room) == expected.first_items(room)
  }
}

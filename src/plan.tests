import ./legacy { Legacy }
import ./model

fn limit_for(link_count: Int) -> u16 { u16(7 + 5 * link_count) }

test "a village that's listed last stays connected" {
  survey = model.links_between([(1, 2), (2, 3), (3, 1), (3, 4)])
  plan = choose(survey, limit_for(3))
  expect plan.map == model.links_between([(1, 2), (2, 3), (3, 4)])
  expect plan.omitted == model.links_between([(3, 1)])
  expect choose(survey, limit_for(3) - 1) fails TooSmall { skeleton_size: 3 }
}

test "an empty survey needs room for an empty map" {
  expect choose([], 7).map.is_empty()
  expect choose([], 6) fails TooSmall { skeleton_size: 0 }
}

test "a limit is refused only if no connecting map fits" (seed: u64) {
  survey = model.random_links(seed, 6, 7)
  fewest = model.connecting_maps(survey).map(map => map.size).min() else panic("the survey is one")
  expect choose(survey, limit_for(fewest) - 1) fails TooSmall { .. }
  for room in fewest..=survey.size {
    plan = choose(survey, limit_for(room) + 4)
    expect plan.skeleton_size == fewest and plan.map.size == room
    expect model.connects(plan.map, survey)
    expect plan.map == survey.filter(link => not plan.omitted.has(link))
    expect plan.omitted == survey.filter(link => not plan.map.has(link))
  }
}

test "when everything fits, the bytes are the old writer's" (seed: u64, slack: u8) {
  survey = model.random_links(seed, 9, 30)
  limit = limit_for(survey.size) + slack
  expect frame.encode(choose(survey, limit).map) == Legacy.encode(survey, limit)
}

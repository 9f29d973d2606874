import ./legacy { Legacy }
import ./model { link }
import ./network { Quality }

fn limit_for(link_count: Int) -> u16 { u16(7 + 5 * link_count) }

fn room_for(link_count: Int, gateways: [u16] = [], poor_below: Quality? = none) -> Settings {
  Settings { limit: limit_for(link_count), gateways, poor_below }
}

const chain: List<Link> = [link(1, 2, 99), link(2, 3, 99), link(3, 4, 99), link(4, 5, 99)]

test "a village that's listed last stays connected" {
  survey = model.links_between([(1, 2), (2, 3), (3, 1), (3, 4)])
  plan = choose(survey, room_for(3))
  expect plan.map == model.links_between([(1, 2), (2, 3), (3, 4)])
  expect plan.omitted == model.links_between([(3, 1)])
  expect choose(survey, Settings { limit: limit_for(3) - 1 }) fails TooSmall { skeleton_size: 3 }
}

test "an empty survey needs room for an empty map" {
  expect choose([], Settings { limit: 7 }).map.is_empty()
  expect choose([], Settings { limit: 6 }) fails TooSmall { skeleton_size: 0 }
}

test "a limit is refused only if no connecting map fits" (seed: u64) {
  survey = model.random_links(seed, 6, 7)
  gateways = model.each_choice_of_gateways(seed, survey)
  fewest = model.connecting_maps(survey).map(map => map.size).min() else panic("the survey is one")
  expect choose(survey, Settings { limit: limit_for(fewest) - 1, gateways }) fails TooSmall { .. }
  for room in fewest..=survey.size {
    plan = choose(survey, Settings { limit: limit_for(room) + 4, gateways })
    expect plan.skeleton.size == fewest and plan.map.size == room
    expect model.connects(plan.map, survey)
    expect plan.map == survey.filter(link => not plan.omitted.has(link))
    expect plan.omitted == survey.filter(link => not plan.map.has(link))
  }
}

test "a large survey needs a link for each node but one in each part" (seed: u64, size: u8) {
  parts = 1 + Int(seed % 5)
  fewest = 2 * Int(size)
  survey = model.links_in_parts(seed, fewest + parts, parts)
  expect choose(survey, Settings { limit: limit_for(fewest) - 1 }) fails TooSmall { .. }
  expect choose(survey, room_for(fewest)).map.size == fewest
}

test "when everything fits, the bytes are the old writer's" (seed: u64, slack: u8) {
  survey = model.random_links(seed, 9, 30)
  limit = limit_for(survey.size) + slack
  gateways = model.each_choice_of_gateways(seed, survey)
  expect frame.encode(choose(survey, Settings { limit, gateways }).map)
    == Legacy.encode(survey, limit)
}

test "a bypass comes before a better link, and the best of the rest is the spare" {
  path: List<Link> = [link(1, 2, 100), link(2, 3, 100), link(3, 4, 100)]
  fair = link(1, 3, 60)
  good = link(2, 4, 70)
  bypass = link(1, 4, 5)
  survey = path + [fair, good, bypass]
  expect choose(survey, room_for(4)).omitted == [fair, good]
  expect choose(survey, room_for(5)).omitted == [fair]
}

// The first one's room could go to the last, but room is never taken back.
test "a bypass keeps its room even if later ones do its job too" {
  ends: List<(u16, u16)> = [
    (1, 2),
    (2, 3),
    (3, 4),
    (4, 5),
    (5, 6),
    (3, 7),
    (2, 5),
    (1, 4),
    (3, 6),
    (4, 7),
  ]
  survey = model.links_between(ends)
  plan = choose(survey, room_for(9))
  expect plan.bypasses == survey[6..9] and plan.omitted == survey[9..]
  expect model.needed_between(plan.map.filter(link => link != survey[6]), 2, 5).is_empty()
  expect not model.needed_between(plan.map, 4, 7).is_empty()
}

// The fourth side would close a loop, but the skeleton is chosen for quality.
test "a skeleton link keeps its room even if the map would be sturdier without it" {
  sides = model.links_between([(1, 2), (2, 3), (3, 4), (4, 1)])
  diagonal = link(1, 3, 99)
  plan = choose(sides + [diagonal], room_for(4))
  expect plan.skeleton.has(diagonal) and plan.omitted == [sides[3]]
  expect model.weak_point_count(plan.map) == 2 and model.weak_point_count(sides) == 0
}

test "a bypass that lowers nothing comes after one that does, and before a spare" {
  lowers = link(3, 5, 10)
  lowers_nothing = link(1, 4, 20)
  spare = link(1, 3, 90)
  survey = chain + [spare, lowers_nothing, lowers]
  plan = choose(survey, room_for(6, [1, 4]))
  expect plan.bypasses == [lowers, lowers_nothing] and plan.omitted == [spare]
}

test "the order of the gateways and their repeats don't matter" (seed: u64, extra: u8) {
  survey = model.any_survey(seed)
  gateways = model.any_gateways(seed, survey)
  room = model.rank(survey).skeleton.size + Int(extra) % 10
  expect choose(survey, room_for(room, gateways))
    == choose(survey, room_for(room, gateways.reversed() + gateways))
}

test "a good bypass comes before a poor one that does more, and the named quality is good" {
  (short, long) = (link(1, 3, 30), link(1, 5, 29))
  survey = chain + [long, short]
  expect choose(survey, room_for(6, poor_below: 30)).bypasses == [short, long]
  expect choose(survey, room_for(6, poor_below: each(29, 31))).bypasses == [long]
}

test "a poor bypass comes before a good spare, and a poor spare comes last" {
  (good_bypass, good_spare) = (link(1, 4, 60), link(1, 3, 90))
  (poor_bypass, poor_spare) = (link(1, 5, 5), link(2, 4, 20))
  survey = chain + [poor_spare, poor_bypass, good_spare, good_bypass]
  expect choose(survey, room_for(5, poor_below: 30)).map == chain + [good_bypass]
  expect choose(survey, room_for(6, poor_below: 30)).omitted == [poor_spare, good_spare]
  expect choose(survey, room_for(7, poor_below: 30)).omitted == [poor_spare]
}

test "a poor link that connects a farm comes before a good bypass" {
  survey = chain + [link(1, 5, 90), link(5, 6, 1)]
  expect choose(survey, room_for(5, poor_below: 30)).omitted == [link(1, 5, 90)]
  expect choose(survey, Settings { limit: limit_for(5) - 1, poor_below: 30 }) fails TooSmall {
    skeleton_size: 5,
  }
}

test "a good bypass that lowers nothing comes before a poor one that would, and a spare doesn't" {
  (lowers, lowers_nothing, spare) = (link(3, 5, 10), link(1, 4, 40), link(1, 3, 90))
  survey = chain + [lowers, spare, lowers_nothing]
  plan = choose(survey, room_for(6, [1, 4], 30))
  expect plan.bypasses == [lowers_nothing, lowers] and plan.omitted == [spare]
  expect plan.matching_size == 6
}

test "if good links match the survey, the suggested limit has no room for other bypasses" {
  (lowers, lowers_nothing, poor) = (link(3, 5, 30), link(1, 4, 40), link(1, 5, 10))
  plan = choose(chain + [poor, lowers_nothing, lowers], room_for(6, [1, 4], 30))
  expect plan.bypasses == [lowers, lowers_nothing] and plan.matching_size == 5
}

// Among the good links alone, no node would have a route to the gateway, and 1-3 would win the tie.
test "a good bypass is weighed with the poor links that the skeleton has" {
  (near, far) = (link(3, 5, 50), link(1, 3, 60))
  survey = chain + [link(5, 6, 10), far, near]
  expect choose(survey, room_for(6, [6], 30)).bypasses == [near]
}

// This judges the maps alone: it adds room for one link at a time, and looks at what got it.
test "a spare waits for every bypass, and a poor link for the good ones of its kind" (seed: u64) {
  survey = each(model.random_links(seed, 8, 18), model.any_survey(seed))
  gateways = model.each_choice_of_gateways(seed, survey)
  poor_below = model.each_choice_of_poor_below(seed, survey)
  fewest = model.rank(survey).skeleton.size
  var map = choose(survey, room_for(fewest, gateways, poor_below)).map
  expect map == choose(survey, room_for(fewest)).map
  for room in fewest + 1..=survey.size {
    larger = choose(survey, room_for(room, gateways, poor_below)).map
    added = larger.filter(link => not map.has(link))
    expect larger.size == room and added.size == 1
    omitted = survey.filter(link => not map.has(link))
    useful = omitted.filter(link => not model.needed_between(map, link.a, link.b).is_empty())
    rivals = if useful.is_empty() { omitted } else { useful }
    expect rivals.has(added[0])
    expect not model.is_poor(added[0], poor_below)
      or rivals.all(link => model.is_poor(link, poor_below))
    map = larger
  }
}

test "the plan is the model's, whatever the room" (seed: u64) {
  survey = model.any_survey(seed)
  gateways = model.each_choice_of_gateways(seed, survey)
  poor_below = model.each_choice_of_poor_below(seed, survey)
  ranking = model.rank(survey, gateways, poor_below)
  fewest = ranking.skeleton.size
  for room in fewest..=max(survey.size, fewest + 9) {
    plan = choose(survey, room_for(room, gateways, poor_below))
    expect plan.map == ranking.map(survey, room)
    expect plan.skeleton == survey.filter(link => ranking.skeleton.has(link))
    expect plan.bypasses == ranking.bypasses.first_items(room - fewest)
  }
}

import ./model { link }

fn Relief.from_adding(self, link: Link) -> Int { @from_closing(@loop_of(link) else return 0) }

// Nodes 3, 4 and 6 hang from node 2. A link from the gateway to 4 only helps 3 once those are
// linked.
test "a link can be worth more after another is added" {
  map = model.links_between([(1, 2), (2, 5), (5, 1), (2, 3), (2, 4), (4, 6), (6, 2)])
  var relief = Relief.of(map, [1])
  expect relief.from_adding(link(1, 4)) == 2
  relief.add(link(3, 4))
  expect relief.from_adding(link(1, 4)) == 3
}

test "it's the fall in the model's exposure, for each link after each addition" (seed: u64) {
  survey = model.any_survey(seed)
  gateways = model.any_gateways(seed, survey)
  var map = model.rank(survey).skeleton
  var relief = Relief.of(map, gateways)
  others = survey.filter(link => not map.has(link))
  for at, next in others {
    before = model.exposure(map, gateways)
    for link in others[at..] {
      expect relief.from_adding(link) == before - model.exposure(map + [link], gateways)
    }

    if relief.loop_of(next) is not none { relief.add(next) }
    map.push(next)
  }

  expect model.exposure(map, gateways) == model.exposure(survey, gateways)
}

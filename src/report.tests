import ./model

// A street of four roofs with three longer links over it, and a roof that has no link.
const street = """
  node 1 Campanar
  node 2 Escola
  node 3 Molí
  node 4 Mas
  node 5 Ermita
  link 1 2 90
  link 2 3 90
  link 1 3 60
  link 3 4 90
  link 2 4 50
  link 4 1 10

  """

fn report_for(text: Str, room: Int, gateways: [u16] = []) -> Text {
  surveyed = survey.parse(text)
  settings = Settings { limit: u16(7 + 5 * room), gateways }
  chosen = plan.choose(surveyed.links, settings)
  describe(surveyed, chosen, surveyed.links.first_items(room), settings)
}

test "with room for just the skeleton, each omission names what it would have bypassed" {
  expect report_for(street, 3) == """
    Wrote 22 bytes: 3 skeleton links, 0 bypasses and 0 spares.

                 links  separate parts  single points of failure
    Survey           6               2                         0
    This map         3               2                         5
    Old writer       3               3                         0

    The frame is full, which leaves out 3 links:
    1-3, Campanar to Molí, quality 60
      No room: it would bypass link 1-2, node 2 (Escola), link 2-3.
    2-4, Escola to Mas, quality 50
      No room: it would bypass link 2-3, node 3 (Molí), link 3-4.
    4-1, Mas to Campanar, quality 10
      No room: it would bypass link 3-4, node 3 (Molí), link 2-3 and 2 more.

    """
}

test "once the loop is closed, what's left out is spare" {
  expect report_for(street, 5) == """
    Wrote 32 bytes: 3 skeleton links, 1 bypass and 1 spare.

                 links  separate parts  single points of failure
    Survey           6               2                         0
    This map         5               2                         0
    Old writer       5               2                         0

    The frame is full, which leaves out 1 link:
    2-4, Escola to Mas, quality 50
      Spare: no single failure separates its ends in this map.

    """
}

expect report_for(each(street, "node 1 Mas\n"), 6).ends_with("\n\nNothing was left out.\n")

test "every omitted link is listed, with a reason that's true" (seed: u64, extra: u8) {
  links = model.any_survey(seed)
  room = skeleton.find(links).size + Int(extra) % 5
  map = plan.choose(links, Settings { limit: u16(7 + 5 * room) }).map
  expected = links.filter(link => not map.has(link)).map(link => model.omission(map, link))
  expect report_for(model.text_of(links), room).lines()[8..] == expected.join("").lines()
}

test "with a gateway, it says who has no route, and who each failure would cut off" {
  expect report_for(street, 3, [2]).lines()[6..21]
    == """

      Exposure: 8 in this map, 3 in the survey.
      A limit of 27 is enough to match the survey.
      No route to a gateway: 5 (Ermita).
      Losing node 2 (Escola) cuts off 3 in this map, 3 in the survey.
        1 (Campanar), 3 (Molí), 4 (Mas)
      Losing link 2-3 cuts off 2 in this map, 0 in the survey.
        3 (Molí), 4 (Mas)
      Losing node 3 (Molí) cuts off 1 in this map, 0 in the survey.
        4 (Mas)
      Losing link 1-2 cuts off 1 in this map, 0 in the survey.
        1 (Campanar)
      Losing link 3-4 cuts off 1 in this map, 0 in the survey.
        4 (Mas)


      """.lines()
}

test "a gateway without links has a route, and gives nobody else one" {
  expect report_for(street, 3, [5]).lines()[7..11] == [
    "Exposure: 0 in this map, 0 in the survey.",
    "A limit of 22 is enough to match the survey.",
    "No route to a gateway: 1 (Campanar), 2 (Escola), 3 (Molí) and 1 more.",
    "",
  ]
}

test "just the failures that cut a node off are listed, with true counts" (seed: u64, extra: u8) {
  links = model.any_survey(seed)
  gateways = model.any_gateways(seed, links)
  room = skeleton.find(links).size + Int(extra) % 5
  map = plan.choose(links, Settings { limit: u16(7 + 5 * room), gateways }).map
  section = report_for(model.text_of(links), room, gateways).split_text("\n\n").list()[2].lines()
  (in_map, in_survey) = (model.exposure(map, gateways), model.exposure(links, gateways))
  expect section[0] == "Exposure: {in_map} in this map, {in_survey} in the survey."
  expect section[2..] == model.risks(map, links, gateways).lines()
}

expect suggestion(65_532) == "A limit of 65532 is enough to match the survey.\n"
expect suggestion(65_537) == "No limit is enough to match the survey.\n"

test "the counts of poor links have no thousands separators" {
  links = List.filled_by(1200, at => Link { a: u16(at), b: u16(at + 1), quality: 99 })
  expect poor_counts(links[..1000], links, 100)
    == "Below quality 100: 1000 in this map, 1200 in the survey.\n"
}

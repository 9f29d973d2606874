// Why the suggested limit is the smallest that matches the survey. `bypasses.rank` checks that
// its first links match it, and that they don't without the last. A map has either all of them, or
// only some of those before the last, and more links can't undo a match.
part of plan

proof fn matches_once_all_are_kept(
  survey: [Link],
  gateways: [u16],
  tree: [Link],
  matching: [Link],
  map: [Link],
  room: Size,
) {
  require network.keeps_connected(tree, survey), network.keeps_connected(map, survey)
  require every link in tree + matching + map { survey.has(link) }
  require exposure.matches(tree + matching, survey, gateways)
  require matching.is_empty()
    or not exposure.matches(tree + matching[..matching.size - 1], survey, gateways)
  require if room < matching.size {
    every link in map { (tree + matching[..room]).has(link) }
  } else {
    every link in tree + matching { map.has(link) }
  }

  claim exposure.matches(map, survey, gateways) == (matching.size <= room)

  // A short map would pass its match on to all but the last link. A full one inherits theirs.
  if room < matching.size {
    exposure.stays_matched(map, tree + matching[..matching.size - 1], survey, gateways)
  } else {
    exposure.stays_matched(tree + matching, map, survey, gateways)
  }
}

// Nothing calls this. It states the rule about two runs: the second matches the survey if its limit
// is at least what the first suggested, and otherwise it's refused or doesn't match.
pub fn suggestion_holds(survey: [Link], settings: Settings, next_limit: u16) -> ProofOnly<Bool> {
  proved require network.repeats_no_pair(survey)
  claim result

  first = choose(survey, settings) catch _ { return proof_only(true) }
  is_enough = next_limit >= frame.size_for(first.matching_size)
  next = choose(survey, Settings { ..settings, limit: next_limit }) catch _ {
    return proof_only(not is_enough)
  }

  proof bypasses.matching_count_ignores_the_limit(
    survey,
    first.skeleton,
    settings,
    first.bypass_room(settings.limit),
    next_limit,
    next.bypass_room(next_limit),
  )
  proof_only(exposure.matches(next.map, survey, settings.gateways) == is_enough)
}

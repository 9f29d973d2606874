// Why poor links wait. A stage of poor links only picks any once no good bypass is left, and more
// links never make a spare into a bypass again.
part of bypasses

proof fn adding_a_stage(
  survey: [Link],
  skeleton: [Link],
  earlier: [Link],
  stage: [Link],
  settings: Settings,
) {
  require poor_ones_waited(survey, skeleton, earlier, settings)
  require (every link in stage { settings.is_good(link) })
    or no_good_bypass_is_left(survey, skeleton + earlier, settings)
  claim poor_ones_waited(survey, skeleton, earlier + stage, settings)
  claim every link: Link {
    if is_spare(link, skeleton + earlier) { is_spare(link, skeleton + earlier + stage) }
  }
}

// A link that's in the map already bypasses nothing.
proof fn repeats_no_link(survey: [Link], skeleton: [Link], bypasses: [Link]) {
  require network.is_connected_map(skeleton, survey), are_needed(skeleton, bypasses)
  require every link in bypasses { survey.has(link) }
  claim network.repeats_no_pair(skeleton + bypasses)
}

// The limit that the report suggests doesn't depend on the one that was given.
pub proof fn matching_count_ignores_the_limit(
  survey: [Link],
  skeleton: [Link],
  settings: Settings,
  room: Int,
  other_limit: u16,
  other_room: Int,
) {
  require network.is_connected_map(skeleton, survey)
  claim if rank(survey, skeleton, settings, room) returns one {
    if rank(
      survey,
      skeleton,
      Settings { ..settings, limit: other_limit },
      other_room,
    ) returns other {
      one.matching_count == other.matching_count
    }
  }
}

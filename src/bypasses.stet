// Puts the bypasses in the order that they get room, which has the four stages in README.md.
part proofs/stages

import ./exposure { is_match, matches }
import ./network { Link }
import ./protection
import ./settings { Settings }
import ./sturdiness
import ./weak_points { are_needed, is_spare }

// The first `matching_count` bypasses, and no fewer, give the skeleton the survey's exposure.
pub data Ranking { bypasses: List<Link>, matching_count: Size }

pub spec fn no_good_bypass_is_left(survey: [Link], map: [Link], settings: Settings) -> Bool {
  every link in survey { not settings.is_good(link) or is_spare(link, map) }
}

// No poor bypass was chosen while one of the survey's good links would still bypass a weak point.
pub spec fn poor_ones_waited(
  survey: [Link],
  skeleton: [Link],
  bypasses: [Link],
  settings: Settings,
) -> Bool {
  every at, link in bypasses {
    settings.is_good(link) or no_good_bypass_is_left(survey, skeleton + bypasses[..at], settings)
  }
}

// Ranks enough bypasses to fill the room. The report suggests a limit that would match the survey's
// exposure, so if that takes more, it ranks those too. `protection` isn't proved to find that
// match, so it's checked here.
pub fn rank(survey: [Link], skeleton: [Link], settings: Settings, room: Int) -> Ranking {
  proved require network.is_connected_map(skeleton, survey)
  claim every link in result.bypasses { survey.has(link) }
  claim are_needed(skeleton, result.bypasses)
  claim network.repeats_no_pair(skeleton + result.bypasses)
  claim poor_ones_waited(survey, skeleton, result.bypasses, settings)
  claim result.bypasses.size >= room
    or every link in survey { is_spare(link, skeleton + result.bypasses) }
  claim result.matching_count <= result.bypasses.size
  claim matches(skeleton + result.bypasses[..result.matching_count], survey, settings.gateways)
  claim result.matching_count == 0
    or not matches(
      skeleton + result.bypasses[..result.matching_count - 1],
      survey,
      settings.gateways,
    )

  gateways = settings.gateways
  good = network.flagged(survey, survey.map(link => settings.is_poor(link)), false)
  poor = network.flagged(survey, survey.map(link => settings.is_poor(link)), true)

  // 1. Good links that lower the exposure.
  var bypasses = protection.pick(good, skeleton, gateways)
  proof repeats_no_link(survey, skeleton, bypasses)
  var matching_count = bypasses.size
  needs_poor_links = not is_match(skeleton + bypasses, survey, gateways)

  // 2. The other good bypasses. If the match needs poor links, it has to wait for all of these.
  wanted = if needs_poor_links { Size.largest() } else { room - bypasses.size }
  bypasses += sturdiness.pick(good, skeleton + bypasses, wanted)
  proof repeats_no_link(survey, skeleton, bypasses)
  spec good_ones = bypasses

  // 3. Poor links that lower the exposure.
  if needs_poor_links {
    bypasses += protection.pick(poor, skeleton + bypasses, gateways)
    proof repeats_no_link(survey, skeleton, bypasses)
    matching_count = bypasses.size
    if not is_match(skeleton + bypasses, survey, gateways) {
      panic("the ranked links don't match the survey")
    }
  }

  // 4. The other poor bypasses.
  bypasses += sturdiness.pick(poor, skeleton + bypasses, room - bypasses.size)
  proof adding_a_stage(survey, skeleton, good_ones, bypasses[good_ones.size..], settings)

  if matching_count > 0 and is_match(skeleton + bypasses[..matching_count - 1], survey, gateways) {
    panic("the last ranked link isn't needed to match the survey")
  }

  Ranking { bypasses, matching_count }
}

// Chooses which of the survey's links go in the map, in README.md's order: the skeleton, then the
// bypasses, and then the spares. The skeleton and the spares go by quality, so only the bypasses
// have to be told which links are poor.
part proofs/suggested_limit

import ./bypasses
import ./exposure
import ./frame
import ./network { Link, best_first, flagged }
import ./settings { Settings }
import ./skeleton
import ./weak_points { are_needed, is_spare }

// `map` and `omitted` are in the survey's order, which is how the old writer lists links.
// `bypasses` is in the order that they were chosen. What else the map has is spare. With room for
// `matching_size` links, and no fewer, the map would have the survey's exposure.
pub data Plan {
  map: List<Link>,
  omitted: List<Link>,
  skeleton: List<Link>,
  bypasses: List<Link>,
  matching_size: Size,
}

spec fn Plan.bypass_room(self, limit: u16) -> Int {
  (frame.capacity(limit) else 0) - @skeleton.size
}

// The limit has no room for the skeleton.
pub data TooSmall { skeleton_size: Size }

pub spec fn no_connected_map_fits(survey: [Link], limit: u16) -> Bool {
  every map: List<Link> {
    if network.keeps_connected(map, survey) { frame.size_for(map.size) > limit }
  }
}

pub fn choose(survey: [Link], settings: Settings) -> Plan {
  spec limit = settings.limit
  proved require network.repeats_no_pair(survey)
  claim if succeeds { frame.size_for(result.map.size) <= limit }
  claim if succeeds {
    every link in result.map { survey.has(link) }
  }

  claim if succeeds { network.keeps_connected(result.map, survey) }
  claim if frame.size_for(survey.size) <= limit { succeeds and result.map == survey }
  claim if fails { no_connected_map_fits(survey, limit) }

  // No link goes unaccounted for, and none is left out while there's room for it.
  claim if succeeds {
    every link in survey { result.map.has(link) or result.omitted.has(link) }
  }

  claim if succeeds {
    result.omitted.is_empty() or frame.size_for(result.map.size + 1) > limit
  }

  // Each link is in exactly one of the lists, once, and they hold nothing else.
  claim if succeeds {
    result.map == survey.filter(link => result.map.has(link))
      and result.omitted == survey.filter(link => not result.map.has(link))
  }

  claim if succeeds { network.repeats_no_pair(result.map) }

  // The skeleton and the bypasses are what they're called.
  claim if succeeds {
    network.keeps_connected(result.skeleton, survey)
      and (every map: List<Link> {
        if network.keeps_connected(map, survey) { result.skeleton.size <= map.size }
      })
      and are_needed(result.skeleton, result.bypasses)
      and every link in result.skeleton + result.bypasses { result.map.has(link) }
  }

  // No other link gets room while one that would bypass a weak point is left out.
  claim if succeeds {
    (every link in result.map { result.skeleton.has(link) or result.bypasses.has(link) })
      or every link in result.omitted { is_spare(link, result.map) }
  }

  // No poor link is chosen as a bypass while a good one would still bypass a weak point.
  claim if succeeds {
    bypasses.poor_ones_waited(survey, result.skeleton, result.bypasses, settings)
  }

  // A good link that would bypass one is never left out for a poor link beyond the skeleton.
  claim if succeeds {
    (every link in result.map { settings.is_good(link) or result.skeleton.has(link) })
      or every link in result.omitted { not settings.is_good(link) or is_spare(link, result.map) }
  }

  // The map has the survey's exposure just when there's room for `matching_size` links. That size
  // is never refused, and doesn't depend on the limit.
  claim if succeeds {
    exposure.matches(result.map, survey, settings.gateways)
      == (frame.size_for(result.matching_size) <= limit)
  }

  claim if succeeds { result.skeleton.size <= result.matching_size }
  claim if succeeds { result.skeleton == skeleton.find(survey) }
  claim if succeeds {
    room_left = result.bypass_room(limit)
    bypasses.rank(survey, result.skeleton, settings, room_left) returns _
      and result.matching_size
        == result.skeleton.size
          + bypasses.rank(survey, result.skeleton, settings, room_left).matching_count
  }

  // 1. The skeleton.
  tree = skeleton.find(survey)
  room = frame.capacity(settings.limit) else fail TooSmall { skeleton_size: tree.size }
  if tree.size > room { fail TooSmall { skeleton_size: tree.size } }

  // 2. The bypasses.
  ranking = bypasses.rank(survey, tree, settings, room - tree.size)
  kept_bypasses = ranking.bypasses.first_items(room - tree.size)

  // 3. The spares.
  var is_kept = network.flags_for(tree + kept_bypasses, survey)
  keep_first(edit is_kept, best_first(survey), room)
  map = flagged(survey, is_kept, true)

  prove network.are_flagged(map, survey, is_kept)
  proof weak_points.spares_stay_spare(tree + kept_bypasses, map)
  prove if kept_bypasses.size == room - tree.size {
    every link in map { (tree + kept_bypasses).has(link) }
  }

  prove every at, link in kept_bypasses {
    settings.is_good(link) or bypasses.no_good_bypass_is_left(survey, map, settings)
  } by {
    weak_points.spares_stay_spare(tree + kept_bypasses[..at], map)
  }

  proof matches_once_all_are_kept(
    survey,
    settings.gateways,
    tree,
    ranking.bypasses[..ranking.matching_count],
    map,
    room - tree.size,
  )
  Plan {
    map,
    omitted: flagged(survey, is_kept, false),
    skeleton: tree,
    bypasses: kept_bypasses,
    matching_size: tree.size + ranking.matching_count,
  }
}

// Keeps the links at these positions in turn, until `room` links are kept in all.
fn keep_first(edit is_kept: [Bool], wanted: [Int], room: Size) {
  proved require is_kept.count(flag => flag) <= room
  proved require every at in wanted { 0 <= at < is_kept.size }
  claim is_kept.count(flag => flag) <= room
  claim every at, was_kept in old is_kept {
    if was_kept { is_kept[at] }
  }

  claim if (old is_kept).count(flag => flag) == room { is_kept == old is_kept }
  claim is_kept.count(flag => flag) == room or every at in wanted { is_kept[at] }

  var kept = is_kept.count(flag => flag)
  for at in wanted {
    if kept < room and not is_kept[at] {
      is_kept[at] = true
      kept += 1
    }
  }
}

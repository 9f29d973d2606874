// Chooses which of the survey's links go in the map: first the skeleton, then links that bypass its
// weak points, and then the best of the rest, as spares.
import ./bypasses
import ./frame
import ./network { Link, best_first, flagged }
import ./skeleton

// Both lists are in the survey's order, which is how the old writer lists links.
pub data Plan { map: List<Link>, omitted: List<Link>, skeleton_size: Size, bypass_count: Size }

// The limit has no room for the skeleton.
pub data TooSmall { skeleton_size: Size }

pub spec fn no_connected_map_fits(survey: [Link], limit: u16) -> Bool {
  every map: List<Link> {
    if network.keeps_connected(map, survey) { frame.size_for(map.size) > limit }
  }
}

pub fn choose(survey: [Link], limit: u16) -> Plan {
  proved require network.repeats_no_pair(survey)
  claim if succeeds { frame.size_for(result.map.size) <= limit }
  claim if succeeds {
    every link in result.map { survey.has(link) }
  }

  claim if succeeds { network.keeps_connected(result.map, survey) }
  claim if frame.size_for(survey.size) <= limit { succeeds and result.map == survey }
  claim if fails { no_connected_map_fits(survey, limit) }

  // No link goes unaccounted for, and none is left out while there's room for it.
  claim if succeeds {
    every link in survey { result.map.has(link) or result.omitted.has(link) }
  }

  claim if succeeds {
    result.omitted.is_empty() or frame.size_for(result.map.size + 1) > limit
  }

  // Each link is in exactly one of the lists, once, and they hold nothing else.
  claim if succeeds {
    result.map == survey.filter(link => result.map.has(link))
      and result.omitted == survey.filter(link => not result.map.has(link))
  }

  claim if succeeds { network.repeats_no_pair(result.map) }

  var is_kept = skeleton.find(survey)
  skeleton_size = is_kept.count(flag => flag)
  room = frame.capacity(limit) else fail TooSmall { skeleton_size }
  if skeleton_size > room { fail TooSmall { skeleton_size } }

  backups = bypasses.pick(survey, is_kept, room - skeleton_size)
  keep_first(edit is_kept, backups + best_first(survey), room)
  Plan {
    map: flagged(survey, is_kept, true),
    omitted: flagged(survey, is_kept, false),
    skeleton_size,
    bypass_count: backups.size,
  }
}

// Keeps the links at these positions in turn, until `room` links are kept in all.
fn keep_first(edit is_kept: [Bool], wanted: [Int], room: Size) {
  proved require is_kept.count(flag => flag) <= room
  proved require every at in wanted { 0 <= at < is_kept.size }
  claim is_kept.count(flag => flag) <= room
  claim every at, was_kept in old is_kept {
    if was_kept { is_kept[at] }
  }

  claim is_kept.count(flag => flag) == room or every at in wanted { is_kept[at] }

  var kept = is_kept.count(flag => flag)
  for at in wanted {
    if kept < room and not is_kept[at] {
      is_kept[at] = true
      kept += 1
    }
  }
}

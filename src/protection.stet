// Ranks the links that would lower the skeleton's exposure.
import ./bypasses
import ./exposure { is_match, matches }
import ./network { Link, best_first }
import ./proofs/groups
import ./relief { Loop, Relief }
import ./settings { Settings }
import ./weak_points { WeakPoints, is_spare }

// `most_points` is how many weak points the link bypassed when that was last worked out. Adding a
// link never raises that for another.
type Candidate { link: Link, closes: Loop, relief: Int = 0, most_points: Int = Int.max_value() }

// Returns links to add to the skeleton until its exposure is the survey's. Each lowers it the most,
// given those before it. The limit plays no part, so a larger one only gets more of the same list.
//
// If the good links aren't enough, the list goes on with every other good bypass, though those
// lower nothing, and only then with poor links.
pub fn rank(survey: [Link], skeleton: [Link], settings: Settings) -> List<Link> {
  proved require is_connected_map(skeleton, survey)
  claim every link in result { survey.has(link) }
  claim bypasses.are_needed(skeleton, result)
  claim bypasses.poor_ones_waited(survey, skeleton, result, settings)
  claim matches(skeleton + result, survey, settings.gateways)
  claim result.is_empty()
    or not matches(skeleton + result[..result.size - 1], survey, settings.gateways)

  // The suggested limit rests on these checks, and `Relief` isn't proved.
  var ranked = by_relief(survey, skeleton, settings)
  if not is_match(skeleton + ranked, survey, settings.gateways) {
    good = bypasses.all_good(survey, skeleton, ranked, settings)
    ranked = good + by_relief(survey, skeleton + good, Settings { ..settings, poor_below: none })
    if not is_match(skeleton + ranked, survey, settings.gateways) {
      panic("the ranked links don't match the survey")
    }
  }

  map = skeleton + ranked
  if not ranked.is_empty() and is_match(map[..map.size - 1], survey, settings.gateways) {
    panic("the last ranked link isn't needed to match the survey")
  }

  ranked
}

spec fn is_connected_map(map: [Link], survey: [Link]) -> Bool {
  network.repeats_no_pair(survey)
    and network.repeats_no_pair(map)
    and network.keeps_connected(map, survey)
    and every link in map { survey.has(link) }
}

// Returns good links to add to the map, for as long as one lowers its exposure.
fn by_relief(survey: [Link], map: [Link], settings: Settings) -> List<Link> {
  proved require is_connected_map(map, survey)
  claim every link in result { survey.has(link) and settings.is_good(link) }
  claim bypasses.are_needed(map, result) and network.repeats_no_pair(map + result)

  if settings.gateways.is_empty() { return [] }

  var relief = Relief.of(map, settings.gateways), weak = WeakPoints.of(map)
  var candidates = List<Candidate>(), ranked = List<Link>()
  in_map = Set.of(map)
  for at in best_first(survey) {
    link = survey[at]
    if settings.is_poor(link) { continue }
    proof groups.keeps_every_node(map, survey, link.a)
    if not in_map.has(link) and relief.loop_of(link) is some(closes) {
      candidates.push(Candidate { link, closes })
    }
  }

  loop {
    invariant are_new(candidates, survey, weak, relief)
    invariant every candidate in candidates { settings.is_good(candidate.link) }
    invariant weak.map == map + ranked and network.repeats_no_pair(weak.map)

    // Adding a link can raise another's relief, so they're all worked out again.
    var most = 0
    for edit candidate in candidates {
      candidate.relief = relief.from_closing(candidate.closes)
      most = max(most, candidate.relief)
    }

    if most == 0 { return ranked }
    best = break_tie(edit candidates, most, edit weak)
    candidates.retain(candidate => candidate.link != best)
    relief.add(best)
    weak.add(best)
    ranked.push(best)
  }
}

spec fn are_new(candidates: [Candidate], survey: [Link], weak: WeakPoints, relief: Relief) -> Bool {
  every candidate in candidates {
    survey.has(candidate.link)
      and not weak.map.has(candidate.link)
      and not relief.has(candidate.link)
  }
}

// Of the candidates with this much relief, returns the first that bypasses the most weak points.
fn break_tie(edit candidates: [Candidate], relief: Int, edit weak: WeakPoints) -> Link {
  proved require every candidate in candidates { not weak.map.has(candidate.link) }
  claim weak.map == old weak.map and not is_spare(result, weak.map)
  claim every at, candidate in old candidates { candidates[at].link == candidate.link }
  claim any candidate in old candidates { candidate.link == result }

  var best: Link? = none, best_points = 0
  for edit candidate in candidates {
    if candidate.relief != relief or candidate.most_points <= best_points { continue }
    candidate.most_points = weak.bypassed_by(candidate.link).size
    if candidate.most_points > best_points {
      best = candidate.link
      best_points = candidate.most_points
    }
  }

  best else panic("a link that lowers the exposure bypasses a weak point")
}

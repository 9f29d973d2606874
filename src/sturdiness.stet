// Picks the bypasses that go around the most weak points, whoever is behind those.
import ./network { Link, Quality }
import ./weak_points { WeakPoints, are_needed, is_spare }

// `gain` is how many weak points the link bypassed when that was last worked out.
type Candidate { at: Size, gain: Size, quality: Quality }

fn is_better(first: Candidate, second: Candidate) -> Bool {
  (first.gain, first.quality, -first.at) > (second.gain, second.quality, -second.at)
}

spec fn is_waiting(at: Int, candidates: Heap<Candidate>) -> Bool {
  any candidate in candidates.items() { candidate.at == at }
}

// Returns up to `room` of the links to add to the map. Each bypasses the most weak points, given
// those before it.
pub fn pick(links: [Link], map: [Link], room: Int) -> List<Link> {
  proved require network.repeats_no_pair(links) and network.repeats_no_pair(map)
  claim every link in result { links.has(link) }
  claim result.size <= max(room, 0) and are_needed(map, result)

  // It only stops short when no link bypasses anything.
  claim result.size >= room or every link in links { is_spare(link, map + result) }

  if room <= 0 or links.is_empty() { return [] }

  var weak = WeakPoints.of(map)
  var candidates = Heap<Candidate>(), picked = List<Link>()
  in_map = Set.of(map)
  for at, link in links {
    invariant every candidate in candidates.items() {
      candidate.at < at and not map.has(links[candidate.at])
    }

    invariant every other in 0..at { map.has(links[other]) or is_waiting(other, candidates) }

    if in_map.has(link) { continue }
    gain = weak.bypassed_by(link).size
    candidates.push(Candidate { at, gain, quality: link.quality }, is_better)
  }

  // Adding a link never raises another's gain. So if the best candidate's is still right, it's the
  // best of all, and the others needn't be looked at.
  while picked.size < room {
    invariant every candidate in candidates.items() {
      candidate.at < links.size and not weak.map.has(links[candidate.at])
    }

    invariant candidates.items().all_distinct(candidate => candidate.at)

    // A link only stops being a candidate when it's picked or found to be spare.
    invariant weak.map == map + picked
    invariant every at, link in links { is_waiting(at, candidates) or is_spare(link, weak.map) }

    best = candidates.pop(is_better) else break
    prove (candidates.items() + [best]).all_distinct(candidate => candidate.at)
    prove every candidate in candidates.items() { links[candidate.at] != links[best.at] }
    gain = weak.bypassed_by(links[best.at]).size
    if gain == 0 { continue }
    if gain < best.gain {
      candidates.push(Candidate { ..best, gain }, is_better)
    } else {
      proof weak_points.spares_stay_spare(weak.map, weak.map + [links[best.at]])
      weak.add(links[best.at])
      picked.push(links[best.at])
    }
  }

  picked
}

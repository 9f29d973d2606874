// Ranks the links that would give the skeleton backup routes.
import ./network { Link, Quality }
import ./settings { Settings }
import ./weak_points { WeakPoints, is_spare }

// `gain` is how many weak points the link bypassed when that was last worked out.
type Candidate { at: Size, is_good: Bool, gain: Size, quality: Quality }

fn is_better(first: Candidate, second: Candidate) -> Bool {
  (first.is_good, first.gain, first.quality, -first.at)
    > (second.is_good, second.gain, second.quality, -second.at)
}

spec fn is_waiting(at: Int, candidates: Heap<Candidate>) -> Bool {
  any candidate in candidates.items() { candidate.at == at }
}

spec fn are_in_order(candidates: Heap<Candidate>, survey: [Link], settings: Settings) -> Bool {
  is_heap(candidates.items(), is_better) and every candidate in candidates.items() {
    candidate.at < survey.size and candidate.is_good == settings.is_good(survey[candidate.at])
  }
}

// Each of the backups goes around a weak point that the skeleton and those before it have.
pub spec fn are_needed(skeleton: [Link], backups: [Link]) -> Bool {
  every at, link in backups { not is_spare(link, skeleton + backups[..at]) }
}

pub spec fn no_good_bypass_is_left(survey: [Link], map: [Link], settings: Settings) -> Bool {
  every link in survey { not settings.is_good(link) or is_spare(link, map) }
}

// No poor backup was chosen while one of the survey's good links would still bypass a weak point.
pub spec fn poor_ones_waited(
  survey: [Link],
  skeleton: [Link],
  backups: [Link],
  settings: Settings,
) -> Bool {
  every at, link in backups {
    settings.is_good(link) or no_good_bypass_is_left(survey, skeleton + backups[..at], settings)
  }
}

// Flags and returns up to `room` links to add to the skeleton, whose own are flagged already. The
// `preferred` ones come first. Each after them bypasses the most weak points that are left, but a
// poor link waits until no good one bypasses any.
pub fn pick(
  survey: [Link],
  skeleton: [Link],
  edit is_kept: [Bool],
  room: Size,
  preferred: [Link],
  settings: Settings,
) -> List<Link> {
  proved require network.repeats_no_pair(survey) and network.repeats_no_pair(skeleton)
  proved require network.are_flagged(skeleton, survey, is_kept)
  proved require are_needed(skeleton, preferred) and every link in preferred { survey.has(link) }
  proved require poor_ones_waited(survey, skeleton, preferred, settings)
  claim result.starts_with(preferred.first_items(room))
  claim every link in result { survey.has(link) }
  claim network.are_flagged(skeleton + result, survey, is_kept)
  claim is_kept.count(flag => flag) == (old is_kept).count(flag => flag) + result.size
  claim result.size <= room and are_needed(skeleton, result)
  claim poor_ones_waited(survey, skeleton, result, settings)

  // It only stops short when no link bypasses anything.
  claim result.size == room or every link in survey { is_spare(link, skeleton + result) }

  var weak = WeakPoints.of(skeleton)
  var candidates = Heap<Candidate>(), picked = List<Link>()
  for done, link in preferred.first_items(room) {
    invariant picked == preferred[..done] and weak.map == skeleton + picked
    invariant network.are_flagged(weak.map, survey, is_kept)

    proof weak_points.spares_stay_spare(weak.map, weak.map)
    weak.add(link)
    picked.push(link)
    is_kept[survey.find(link) else panic("it's one of the survey's")] = true
  }

  for at, link in survey {
    invariant every candidate in candidates.items() {
      candidate.at < at and not is_kept[candidate.at]
    }

    invariant are_in_order(candidates, survey, settings)
    invariant every other in 0..at { is_kept[other] or is_waiting(other, candidates) }

    if is_kept[at] { continue }
    gain = weak.bypassed_by(link).size
    is_good = not settings.is_poor(link)
    candidates.push(Candidate { at, is_good, gain, quality: link.quality }, is_better)
  }

  // Adding a link never raises another's gain. So if the best candidate's is still right, it's the
  // best of all, and the others needn't be looked at.
  while picked.size < room {
    invariant every candidate in candidates.items() {
      candidate.at < survey.size and not weak.map.has(survey[candidate.at])
    }

    invariant candidates.items().all_distinct(candidate => candidate.at)

    // A link only stops being a candidate when it's picked or found to be spare.
    invariant weak.map == skeleton + picked
    invariant every at, link in survey { is_waiting(at, candidates) or is_spare(link, weak.map) }

    // So a poor link only comes first once every good one is spare.
    invariant are_in_order(candidates, survey, settings)
    invariant poor_ones_waited(survey, skeleton, picked, settings)

    best = candidates.pop(is_better) else break
    prove (candidates.items() + [best]).all_distinct(candidate => candidate.at)
    prove every candidate in candidates.items() { survey[candidate.at] != survey[best.at] }
    gain = weak.bypassed_by(survey[best.at]).size
    if gain == 0 { continue }
    if gain < best.gain {
      candidates.push(Candidate { ..best, gain }, is_better)
    } else {
      proof weak_points.spares_stay_spare(weak.map, weak.map + [survey[best.at]])
      weak.add(survey[best.at])
      picked.push(survey[best.at])
      is_kept[best.at] = true
    }
  }

  picked
}

// The good links that `pick` would return if it had room for them all.
pub fn all_good(
  survey: [Link],
  skeleton: [Link],
  preferred: [Link],
  settings: Settings,
) -> List<Link> {
  proved require network.repeats_no_pair(survey) and network.repeats_no_pair(skeleton)
  proved require are_needed(skeleton, preferred)
  proved require every link in preferred { survey.has(link) and settings.is_good(link) }
  claim every link in result { survey.has(link) and settings.is_good(link) }
  claim are_needed(skeleton, result) and no_good_bypass_is_left(survey, skeleton + result, settings)

  good = network.flagged(survey, survey.map(link => not settings.is_poor(link)), true)
  in_skeleton = Set.of(skeleton)
  var is_kept = good.map(link => in_skeleton.has(link))
  pick(good, skeleton, edit is_kept, Size.largest(), preferred, settings)
}

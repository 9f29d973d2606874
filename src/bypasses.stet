// Ranks the links that would give the skeleton backup routes.
import ./network { Link }
import ./weak_points { WeakPoints }

// `gain` is how many weak points the link bypassed when that was last worked out.
type Candidate { at: Size, gain: Size, quality: Int }

fn is_better(first: Candidate, second: Candidate) -> Bool {
  (first.gain, first.quality, -first.at) > (second.gain, second.quality, -second.at)
}

// Returns the positions of up to `room` links to add to the skeleton. Each bypasses the most weak
// points that those before it left, and the list only stops short when no link bypasses any.
pub fn pick(survey: [Link], in_skeleton: [Bool], room: Size) -> List<Int> {
  require in_skeleton.size == survey.size
  proved require network.repeats_no_pair(survey)
  claim every at in result { 0 <= at < survey.size }

  var weak = WeakPoints.of(network.flagged(survey, in_skeleton, true))
  var candidates = Heap<Candidate>(), picked = List<Int>()
  for at, link in survey {
    invariant every candidate in candidates.items() {
      candidate.at < at and not in_skeleton[candidate.at]
    }

    invariant candidates.items().all_distinct(candidate => candidate.at)

    if in_skeleton[at] { continue }
    gain = weak.bypassed_by(link).size
    candidates.push(Candidate { at, gain, quality: link.quality }, is_better)
  }

  // Adding a link never raises another's gain. So if the best candidate's is still right, it's the
  // best of all, and the others needn't be looked at.
  while picked.size < room {
    invariant every candidate in candidates.items() {
      candidate.at < survey.size and not weak.map.has(survey[candidate.at])
    }

    invariant candidates.items().all_distinct(candidate => candidate.at)

    best = candidates.pop(is_better) else break
    prove (candidates.items() + [best]).all_distinct(candidate => candidate.at)
    prove every candidate in candidates.items() { candidate.at != best.at }
    prove every candidate in candidates.items() { survey[candidate.at] != survey[best.at] }
    gain = weak.bypassed_by(survey[best.at]).size
    if gain == 0 { continue }
    if gain < best.gain {
      candidates.push(Candidate { ..best, gain }, is_better)
    } else {
      weak.add(survey[best.at])
      picked.push(best.at)
    }
  }

  picked
}

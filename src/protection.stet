// Ranks the links that would lower the skeleton's exposure.
import ./network { Link, best_first }
import ./relief { Loop, Relief }
import ./weak_points { WeakPoints }

// `most_points` is how many weak points the link bypassed when that was last worked out. Adding a
// link never raises that for another.
type Candidate {
  at: Size,
  link: Link,
  closes: Loop,
  relief: Int = 0,
  most_points: Int = Int.max_value(),
}

// Returns the positions of links to add to the skeleton until its exposure is the survey's. Each
// lowers it the most, given those before it. The limit plays no part, so a larger one only gets
// more of the same list.
pub fn rank(survey: [Link], skeleton: [Link], gateways: [u16]) -> List<Size> {
  if gateways.is_empty() { return [] }

  var relief = Relief.of(skeleton, gateways), weak = WeakPoints.of(skeleton)
  var candidates = List<Candidate>(), ranked = List<Size>()
  in_skeleton = Set.of(skeleton)
  for at in best_first(survey) {
    link = survey[at]
    if not in_skeleton.has(link) and relief.loop_of(link) is some(closes) {
      candidates.push(Candidate { at, link, closes })
    }
  }

  loop {
    // Adding a link can raise another's relief, so they're all worked out again.
    var most = 0
    for edit candidate in candidates {
      candidate.relief = relief.from_closing(candidate.closes)
      most = max(most, candidate.relief)
    }

    if most == 0 { return ranked }
    best = break_tie(edit candidates, most, edit weak)
    candidates.retain(candidate => candidate.link != best.link)
    relief.add(best.link)
    weak.add(best.link)
    ranked.push(best.at)
  }
}

// Of the candidates with this much relief, returns the first that bypasses the most weak points.
fn break_tie(edit candidates: [Candidate], relief: Int, edit weak: WeakPoints) -> Candidate {
  var best: Candidate? = none, best_points = 0
  for edit candidate in candidates {
    if candidate.relief != relief or candidate.most_points <= best_points { continue }
    candidate.most_points = weak.bypassed_by(candidate.link).size
    if candidate.most_points > best_points {
      best = candidate
      best_points = candidate.most_points
    }
  }

  best else panic("a link that lowers the exposure bypasses a weak point")
}

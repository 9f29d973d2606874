// Picks the bypasses that protect routes to the gateways.
import ./network { Link, best_first }
import ./proofs/groups
import ./relief { Loop, Relief }
import ./weak_points { WeakPoints, are_needed, is_spare }

// `most_points` is how many weak points the link bypassed when that was last worked out. Adding a
// link never raises that for another.
type Candidate { link: Link, closes: Loop, relief: Int = 0, most_points: Int = Int.max_value() }

// Returns some of the links to add to the map, for as long as one lowers its exposure. Each lowers
// it the most, given those before it.
pub fn pick(links: [Link], map: [Link], gateways: [u16]) -> List<Link> {
  proved require network.repeats_no_pair(links) and network.repeats_no_pair(map)
  proved require network.keeps_connected(map, links)
  claim every link in result { links.has(link) }
  claim are_needed(map, result)

  if gateways.is_empty() { return [] }

  var relief = Relief.of(map, gateways), weak = WeakPoints.of(map)
  var candidates = List<Candidate>(), picked = List<Link>()
  in_map = Set.of(map)
  for at in best_first(links) {
    link = links[at]
    proof groups.keeps_every_node(map, links, link.a)
    if not in_map.has(link) and relief.loop_of(link) is some(closes) {
      candidates.push(Candidate { link, closes })
    }
  }

  loop {
    invariant are_new(candidates, links, weak, relief)
    invariant weak.map == map + picked

    // Adding a link can raise another's relief, so they're all worked out again.
    var most = 0
    for edit candidate in candidates {
      candidate.relief = relief.from_closing(candidate.closes)
      most = max(most, candidate.relief)
    }

    if most == 0 { return picked }
    best = break_tie(edit candidates, most, edit weak)
    candidates.retain(candidate => candidate.link != best)
    relief.add(best)
    weak.add(best)
    picked.push(best)
  }
}

spec fn are_new(candidates: [Candidate], links: [Link], weak: WeakPoints, relief: Relief) -> Bool {
  every candidate in candidates {
    links.has(candidate.link)
      and not weak.map.has(candidate.link)
      and not relief.has(candidate.link)
  }
}

// Of the candidates with this much relief, returns the first that bypasses the most weak points.
fn break_tie(edit candidates: [Candidate], relief: Int, edit weak: WeakPoints) -> Link {
  proved require every candidate in candidates { not weak.map.has(candidate.link) }
  claim weak.map == old weak.map and not is_spare(result, weak.map)
  claim every at, candidate in old candidates { candidates[at].link == candidate.link }
  claim any candidate in old candidates { candidate.link == result }

  var best: Link? = none, best_points = 0
  for edit candidate in candidates {
    if candidate.relief != relief or candidate.most_points <= best_points { continue }
    candidate.most_points = weak.bypassed_by(candidate.link).size
    if candidate.most_points > best_points {
      best = candidate.link
      best_points = candidate.most_points
    }
  }

  best else panic("a link that lowers the exposure bypasses a weak point")
}

// The words that every module uses for the network.

// A node's number is a u16.
pub const possible_nodes = 65_536

// The percentage of probes that got through.
pub type Quality = u8 where 1 <= it <= 100

// A radio link between the nodes with these two numbers. It works in both directions.
pub data Link { a: u16, b: u16, quality: Quality } where a != b

// Surveys and options both write these numbers in digits alone, with no sign.
pub fn parse_node(word: Str) -> u16? { u16.of(try word.parse_digits(10)) }
pub fn parse_quality(word: Str) -> Quality? { Quality.of(try word.parse_digits(10)) }

pub spec fn joins(link: Link, one: u16, other: u16) -> Bool {
  (link.a == one and link.b == other) or (link.a == other and link.b == one)
}

// No two of the links join the same two nodes, in either direction.
pub spec fn repeats_no_pair(links: [Link]) -> Bool {
  every at, link in links {
    every earlier in 0..at { not joins(links[earlier], link.a, link.b) }
  }
}

pub spec fn is_linked(node: u16, links: [Link]) -> Bool {
  any link in links { link.a == node or link.b == node }
}

// No link leads out of the group.
pub spec fn is_closed(group: Set<u16>, links: [Link]) -> Bool {
  every link in links { group.has(link.a) == group.has(link.b) }
}

// Nodes that can reach each other in the survey can in the map too. If two couldn't, all that one
// of them reaches in the map would be a group that's closed there, but not in the survey.
pub spec fn keeps_connected(map: [Link], survey: [Link]) -> Bool {
  every group: Set<u16> {
    if is_closed(group, map) { is_closed(group, survey) }
  }
}

// The map is made of the survey's links, and keeps it connected.
pub spec fn is_connected_map(map: [Link], survey: [Link]) -> Bool {
  repeats_no_pair(survey)
    and repeats_no_pair(map)
    and keeps_connected(map, survey)
    and every link in map { survey.has(link) }
}

// The links' positions, with the best quality first. Ties stay in order.
pub fn best_first(links: [Link]) -> List<Int> {
  claim every at in result { 0 <= at < links.size }
  claim every at in 0..links.size { result.has(at) }

  var order = List.filled_by(links.size, at => at)
  order.sort_by_int(at => -Int(links[at].quality))
  order
}

pub spec fn are_flagged(chosen: [Link], links: [Link], flags: [Bool]) -> Bool {
  flags.size == links.size and every at, link in links { chosen.has(link) == flags[at] }
}

// A flag for each of the links, which is set if it's one of the chosen.
pub fn flags_for(chosen: [Link], links: [Link]) -> List<Bool> {
  proved require repeats_no_pair(chosen) and repeats_no_pair(links)
  proved require every link in chosen { links.has(link) }
  claim are_flagged(chosen, links, result) and result.count(flag => flag) == chosen.size

  in_chosen = Set.of(chosen)
  flags = links.map(link => in_chosen.has(link))
  spec found = links.filter(link => in_chosen.has(link))
  proof pigeonhole(chosen, link => link, found)
  proof pigeonhole(found, link => link, chosen)
  flags
}

// The links whose flag is `wanted`.
pub fn flagged(links: [Link], flags: [Bool], wanted: Bool) -> List<Link> {
  require flags.size == links.size
  claim result.size == flags.count(flag => flag == wanted)
  claim every link in result { links.has(link) }
  claim every at, link in links {
    if flags[at] == wanted { result.has(link) }
  }

  claim if every flag in flags { flag == wanted } { result == links }

  claim every other: List<Link> {
    if are_flagged(other, links, flags) {
      result == links.filter(link => other.has(link) == wanted)
    }
  }

  claim if wanted and repeats_no_pair(links) { are_flagged(result, links, flags) }

  claim every link in result {
    any at in 0..links.size { links[at] == link and flags[at] == wanted }
  }

  claim if repeats_no_pair(links) { repeats_no_pair(result) }

  var found = List<Link>()
  for at, link in links {
    invariant every kept in found { links[..at].has(kept) }

    if flags[at] == wanted { found.push(link) }
  }

  found
}

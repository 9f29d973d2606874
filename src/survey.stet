// Reads a link survey, which is lines like these:
//
//     node 101 Gurb campanar
//     node 102 Gurb escola
//     link 101 102 87  # The last number is the link's quality.
import ./network { Link, parse_node, parse_quality }

pub type Survey { pub readonly links: List<Link> = [], names: Map<u16, Text> = Map() }
  claim network.repeats_no_pair(@links)
  claim every link in @links { @names.has(link.a) and @names.has(link.b) }

pub table Problem | message: Str {
  not_text        | "it isn't plain UTF-8 text"
  unknown_form    | "expected `node NUMBER NAME` or `link NODE NODE QUALITY`"
  bad_node        | "a node's number has to be from 0 to 65535"
  bad_quality     | "a link's quality has to be from 1 to 100"
  repeated_node   | "that node is already listed"
  unknown_node    | "the link names a node that isn't listed above it"
  self_link       | "a link has to join two different nodes"
  repeated_link   | "those two nodes already have a link"
  no_line_ending  | "it has no line ending, so the survey may be cut short"
}

pub data BadLine { number: Int, problem: Problem }
pub data NoNodes {}

spec fn lines_in(contents: [u8]) -> [[u8]] {
  (contents.strip_prefix("\u{feff}") else contents).parts('\n')
}

pub spec fn lists_a_node(contents: [u8]) -> Bool {
  any line in lines_in(contents) { is_node_line(line) }
}

spec fn is_node_line(line: [u8]) -> Bool {
  words = line.cut('#').0.word_list()
  not words.is_empty() and words[0] == "node"
}

// These are the links that the text gives: one for each line that isn't blank or a node, in order.
pub spec fn lists(contents: [u8], links: [Link]) -> Bool { are_listed(lines_in(contents), links) }

spec fn are_listed(lines: [[u8]], links: [Link]) -> Bool {
  line = lines.last() else return links.is_empty()
  above = lines[..lines.size - 1]
  words = line.cut('#').0.word_list()
  if words.is_empty() or words[0] == "node" { return are_listed(above, links) }
  links.last() is some(link) and spells(words, link) and are_listed(above, links[..links.size - 1])
}

spec fn spells(words: [[u8]], link: Link) -> Bool {
  words.size == 4
    and words[0] == "link"
    and words[1].parse_digits(10) == Int(link.a)
    and words[2].parse_digits(10) == Int(link.b)
    and words[3].parse_digits(10) == Int(link.quality)
}

pub fn parse(contents: [u8]) -> Survey {
  claim if succeeds { lists(contents, result.links) }
  claim if succeeds { lists_a_node(contents) and contents.last() == '\n' }
  claim if fails NoNodes(_) { not lists_a_node(contents) }
  claim if fails BadLine { number, problem: :no_line_ending } {
    contents.last() != '\n' and number == lines_in(contents).size
  }

  var survey = Survey {}, pairs = Set<(u16, u16)>()
  text = contents.strip_prefix("\u{feff}") else contents
  lines = text.split('\n').list()
  for index, line in lines {
    invariant are_listed(lines[..index], survey.links)
    invariant has_pairs_of(pairs, survey.links)  // So `add_line` sees every repeated link.
    invariant survey.names.is_empty() == every above in lines[..index] { not is_node_line(above) }

    // This comes before the line is read, since a cut can make it look like any other mistake.
    if index == lines.size - 1 and not line.is_empty() {
      fail BadLine { number: index + 1, problem: :no_line_ending }
    }

    survey.add_line(line, edit pairs) catch problem { fail BadLine { number: index + 1, problem } }
  }

  if survey.names.is_empty() { fail NoNodes {} }
  survey
}

spec fn has_pairs_of(pairs: Set<(u16, u16)>, links: [Link]) -> Bool {
  every link in links { pairs.has((min(link.a, link.b), max(link.a, link.b))) }
}

fn Survey.add_line(edit self, line: [u8], edit pairs: Set<(u16, u16)>) {
  proved require has_pairs_of(pairs, @links)

  words = words_of(line)
  match words {
    [] => {}
    ["node", number, _, ..] => {
      node = parse_node(number) else fail Problem.bad_node
      if @names.has(node) { fail Problem.repeated_node }
      @names[node] = words[2..].join(" ")
    }
    ["link", a, b, quality] => {
      link = parse_link(a, b, quality)
      if not @names.has(link.a) or not @names.has(link.b) { fail Problem.unknown_node }

      // A link that was measured from both ends would otherwise pass for its own backup.
      if not pairs.add((min(link.a, link.b), max(link.a, link.b))) { fail Problem.repeated_link }
      @links.push(link)
    }
    else => fail Problem.unknown_form
  }
}

// Control characters are refused, since names get printed, and a lone CR would hide later lines.
fn words_of(line: [u8]) -> List<Str> {
  text = line.utf8() else fail Problem.not_text
  if text.trim_end_chars("\r").chars.any(char => char != '\t' and char.is_unsafe_to_print()) {
    fail Problem.not_text
  }

  text.cut('#').0.words().list()
}

fn parse_link(a_word: Str, b_word: Str, quality_word: Str) -> Link {
  a = parse_node(a_word) else fail Problem.bad_node
  b = parse_node(b_word) else fail Problem.bad_node
  if a == b { fail Problem.self_link }
  Link { a, b, quality: parse_quality(quality_word) else fail Problem.bad_quality }
}

pub fn Survey.node_count(self) -> Size { @names.size }

pub fn Survey.nodes(self) -> List<u16> { @names.keys() }

pub fn Survey.has_node(self, node: u16) -> Bool { @names.has(node) }

pub fn Survey.name(self, node: u16) -> Str {
  @names.get(node) else panic("the node isn't in the survey")
}

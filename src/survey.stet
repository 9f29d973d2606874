// Reads a link survey, which is lines like these:
//
//     node 101 Gurb campanar
//     node 102 Gurb escola
//     link 101 102 87  # The last number is the link's quality.
import ./network { Link, Quality }

// Every link's nodes have names, and no two links join the same pair.
pub type Survey { pub readonly links: List<Link> = [], names: Map<u16, Text> = Map() }

pub table Problem | message: Str {
  not_text        | "it isn't plain UTF-8 text"
  unknown_form    | "expected `node NUMBER NAME` or `link NODE NODE QUALITY`"
  bad_node        | "a node's number has to be from 0 to 65535"
  bad_quality     | "a link's quality has to be from 1 to 100"
  repeated_node   | "that node is already listed"
  unknown_node    | "the link names a node that isn't listed above it"
  self_link       | "a link has to join two different nodes"
  repeated_link   | "those two nodes already have a link"
}

pub data BadLine { number: Int, problem: Problem }

pub fn parse(contents: [u8]) -> Survey {
  var survey = Survey {}, pairs = Set<(u16, u16)>()
  text = contents.strip_prefix("\u{feff}") else contents
  for index, line in text.split('\n').list() {
    survey.add_line(line, edit pairs) catch problem { fail BadLine { number: index + 1, problem } }
  }

  survey
}

// `pairs` has the ends of each link so far, with the lower number first.
fn Survey.add_line(edit self, line: [u8], edit pairs: Set<(u16, u16)>) {
  words = words_of(line)
  match words {
    [] => {}
    ["node", number, _, ..] => {
      node = parse_node(number)
      if @names.has(node) { fail Problem.repeated_node }
      @names[node] = words[2..].join(" ")
    }
    ["link", a, b, quality] => {
      link = parse_link(a, b, quality)
      if not @names.has(link.a) or not @names.has(link.b) { fail Problem.unknown_node }

      // A link that was measured from both ends would otherwise pass for its own backup.
      if not pairs.add((min(link.a, link.b), max(link.a, link.b))) { fail Problem.repeated_link }
      @links.push(link)
    }
    else => fail Problem.unknown_form
  }
}

// Control characters are refused, since names get printed, and a lone CR would hide later lines.
fn words_of(line: [u8]) -> List<Str> {
  text = line.utf8() else fail Problem.not_text
  if text.trim_end_chars("\r").chars.any(char => char != '\t' and char.is_unsafe_to_print()) {
    fail Problem.not_text
  }

  text.cut('#').0.words().list()
}

fn parse_node(word: Str) -> u16 {
  number = word.parse_digits(10) else fail Problem.bad_node
  u16.of(number) else fail Problem.bad_node
}

fn parse_link(a_word: Str, b_word: Str, quality_word: Str) -> Link {
  (a, b) = (parse_node(a_word), parse_node(b_word))
  if a == b { fail Problem.self_link }
  percent = quality_word.parse_digits(10) else fail Problem.bad_quality
  Link { a, b, quality: Quality.of(percent) else fail Problem.bad_quality }
}

pub fn Survey.node_count(self) -> Size { @names.size }

pub fn Survey.name(self, node: u16) -> Str {
  @names.get(node) else panic("the node isn't in the survey")
}

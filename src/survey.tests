import random
import ./model

const two_nodes = "node 1 Gurb\nnode 2 Vic\n"

test "comments, blank lines, tabs, CR LF and a byte-order mark are allowed" {
  survey = parse(
    "\u{feff}# Osona\r\n\r\nnode 0  Santa\tEugènia\r\nnode 65535 Vic # new\n link 65535 0 100#ok\n"
  )

  expect survey.links == [Link { a: 65_535, b: 0, quality: 100 }]
  expect survey.name(0) == "Santa Eugènia" and survey.name(65_535) == "Vic"
}

test "blank lines and comments don't make a survey" {
  text = each("", "\u{feff}") + each("", "\n", " \t\r\n\n", "# node 1 Gurb\n#\r\n")
  expect parse(text) fails NoNodes {}
}

test "another mistake is reported before the lack of nodes" {
  expect parse("# Osona\nlink 1 2 50\n") fails BadLine { number: 2, problem: :unknown_node }
}

table Mistake   | line: Str                       | problem: Problem {
  keyword       | "road 1 2 50"                   | :unknown_form
  no_name       | "node 3"                        | :unknown_form
  no_quality    | "link 1 2"                      | :unknown_form
  extra_word    | "link 1 2 50 60"                | :unknown_form
  large_node    | "node 65536 Tona"               | :bad_node
  huge_node     | "link 1 99999999999999999999 5" | :bad_node
  negative_node | "node -1 Tona"                  | :bad_node
  dead_link     | "link 1 2 0"                    | :bad_quality
  over_100      | "link 1 2 101"                  | :bad_quality
  over_a_byte   | "link 1 2 306"                  | :bad_quality
  fraction      | "link 1 2 9.5"                  | :bad_quality
  same_node     | "node 02 Tona"                  | :repeated_node
  unknown_start | "link 3 1 50"                   | :unknown_node
  unknown_end   | "link 1 3 50"                   | :unknown_node
  to_itself     | "link 1 1 50"                   | :self_link
  escape        | "node 3 \x1b[2J"                | :not_text
  leading_cr    | "\rnode 3 Tona"                 | :not_text
  form_feed     | "node 3 Tona\x0c"               | :not_text
  lone_cr       | "# old Mac\rlink 1 2 50"        | :not_text
}

test "each mistake is refused with its line, even if a later one is cut short" {
  mistake = each(Mistake.all)
  _ = parse(two_nodes + mistake.line + each("\n", "\nlink 1 2")) catch BadLine(e) {
    expect e == BadLine { number: 3, problem: mistake.problem }
    return
  }

  expect false
}

test "a last line with no line feed is cut short, whatever is on it" {
  line = each(Mistake.all.map(mistake => mistake.line) + ["link 1 2 50", "# ok", " ", "\r"])
  expect parse(two_nodes + line) fails BadLine { number: 3, problem: :no_line_ending }
}

test "a link can't be listed twice, in either direction" {
  expect parse(two_nodes + "link 1 2 50\n" + each("link 1 2 60\n", "link 2 1 50\n")) fails BadLine {
    number: 4,
    problem: :repeated_link,
  }
}

expect parse(concat(["node 1 Eug", [0xe8], "nia\n"])) fails BadLine {
  number: 1,
  problem: :not_text,
}

test "a link reads back as it was written" (link: Link) {
  text = "node {link.a} A\nnode {link.b} B\nlink {link.a} {link.b} {link.quality}\n"
  expect parse(text).links == [link]
}

test "a damaged survey is read or refused, and never panics" (position: u8, byte: u8) {
  var text = concat([two_nodes, "link 1 2 50 # ok\n"])
  text[Int(position) % text.size] = byte
  survey = parse(text) catch _ { return }
  for link in survey.links {
    expect survey.name(link.a) != "" and survey.name(link.b) != ""
  }
}

fn one_of(edit rng: random.Rng, choices: [Str]) -> Text { copy choices[rng.below(choices.size)] }

// Lays the words out as one line, in any of the ways that the format allows.
fn line_of(edit rng: random.Rng, words: [Text]) -> Text {
  var line = one_of(edit rng, ["", "", " ", "\t"])
  line.add(words.join(one_of(edit rng, [" ", " ", "\t", "  "])))
  line.add(one_of(edit rng, ["", "", " ", "#", " # link 1 2 3", "#node 7 Tona"]))
  line + one_of(edit rng, ["\n", "\r\n"])
}

// A survey's lines, with each node listed just above its first link.
fn lines_for(edit rng: random.Rng, links: [Link]) -> List<Text> {
  var lines = List<Text>(), listed = Set<u16>()
  for link in links {
    for node in [link.a, link.b] {
      if listed.add(node) {
        lines.push(line_of(edit rng, ["node", "{node}", "Molí", "{node}"]))
      }
    }

    if rng.below(4) == 0 { lines.push(line_of(edit rng, [])) }
    numbers = [Int(link.a), link.b, link.quality].map(number => number.zero_pad(rng.below(7)))
    lines.push(line_of(edit rng, ["link", numbers[0], numbers[1], numbers[2]]))
  }

  lines
}

// Links among 12 nodes, whose numbers are spread over the whole range.
fn scattered_links(seed: u64, first: u16) -> List<Link> {
  var rng = random.new(seed)
  model.random_links(seed, 12, 40).map(link => Link {
    a: first +% link.a *% 5957,
    b: first +% link.b *% 5957,
    quality: u8(1 + rng.below(100)),
  })
}

test "a whole survey reads back as it was written" (seed: u64, first: u16) {
  var rng = random.new(seed)
  links = scattered_links(seed, first)
  text = each("", "\u{feff}") + lines_for(edit rng, links).join("")
  if links.is_empty() {
    expect parse(text) fails NoNodes {}
    return
  }

  expect parse(text.trim_end()) fails BadLine { problem: :no_line_ending, .. }
  survey = parse(text)
  nodes = model.nodes_of(links)
  expect survey.links == links and survey.node_count() == nodes.size
  expect nodes.all(node => survey.name(node) == "Molí {node}")
}

test "a pair is refused however far above it was first listed" (seed: u64, first: u16) {
  var rng = random.new(seed)
  links = scattered_links(seed, first)
  again = rng.choice(links) else return
  lines = lines_for(edit rng, links)
  ends = each("{again.a} {again.b}", "{again.b} {again.a}")
  _ = parse(lines.join("") + "link {ends} 50\n") catch BadLine(e) {
    expect e == BadLine { number: lines.size + 1, problem: :repeated_link }
    return
  }

  expect false
}

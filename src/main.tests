// These tests run the real main on a simulated machine.
import server/scenarios { CommandResult, read_file_bytes, run_command, write_file }
import ./legacy { Legacy }
import ./model { link }

// A triangle, and a farm that the old writer would drop first.
const town = """
  node 1 Campanar
  node 2 Escola
  node 3 Molí
  node 4 Mas
  link 1 2 90
  link 2 3 40
  link 3 1 80
  link 3 4 60

  """

pub const town_links = [link(1, 2, 90), link(2, 3, 40), link(3, 1, 80), link(3, 4, 60)]

const town_report = """
  Wrote 22 bytes: 3 skeleton links, 0 bypasses and 0 spares.

               links  separate parts  single points of failure
  Survey           4               1                         2
  This map         3               1                         5
  Old writer       3               2                         0

  The frame is full, which leaves out 1 link:
  2-3, Escola to Molí, quality 40
    No room: it would bypass link 1-2, node 1 (Campanar), link 3-1.

  """

pub fn with_tool(scene: fn()) {
  scenarios.run(main, autostart: false, files: [("town", town), ("earlier", "a frame")], scene)
}

pub fn failed(exit_code: Int, message: Str) -> CommandResult {
  CommandResult { exit_code, stderr: "meshmap: {message}\n" }
}

test "a frame is written, and the old decoder reads it" with scenarios {
  with_tool(() => {
    expect run_command("write town --limit 26 --out map") == CommandResult { stdout: town_report }
    expect read_file_bytes("map")?.size == 22
    expect run_command("read map")
      == CommandResult { stdout: "link 1 2 90\nlink 3 1 80\nlink 3 4 60\n" }
  })
}

test "when everything fits, the file is the old writer's" with scenarios {
  with_tool(() => {
    expect run_command("write town -l 27 -o map").exit_code == 0
    expect read_file_bytes("map") == Legacy.encode(town_links, 27)
  })
}

test "a limit of 64 KiB is just more room than a frame can use" with scenarios {
  with_tool(() => {
    expect run_command("write town -l 65536 -o map").stderr == ""
    expect read_file_bytes("map") == Legacy.encode(town_links, 27)
  })
}

// The old writer's limit is a size_t. These lie around each power of two, where a narrower number
// would be refused or would wrap.
test "every limit that all the links fit in gets the old writer's frame" (offset: i8)
    with scenarios {
  with_tool(() => {
    for bits in 8..=64 {
      limit = i128(u64.max_value() >> (64 - bits)) + offset
      if limit > u64.max_value() { continue }
      io.remove("map")
      expect run_command("write town -l {limit} -o map").stderr == ""
      expect read_file_bytes("map") == Legacy.encode(town_links, 27)
    }
  })
}

test "the frame, the omissions and the counts of poor links are the model's" (seed: u64, offset: u8)
    with scenarios {
  links = model.any_survey(seed)
  poor_below = model.each_choice_of_poor_below(seed, links)
  poor_option = if poor_below is some(quality) { " -p {quality}" } else { "" }
  ranking = model.rank(links, [], poor_below)
  needed = 7 + 5 * ranking.skeleton.size
  limit = needed - 6 + Int(offset) % 56
  with_tool(() => {
    write_file("drawn", model.text_of(links))
    written = run_command("write drawn --limit {limit} --out map{poor_option}")
    if limit < needed {
      expect written.exit_code == 1 and written.stderr.contains("takes {needed} bytes")
      expect read_file_bytes("map") is none
      return
    }

    map = ranking.map(links, (limit - 7) / 5)
    expect written.exit_code == 0 and read_file_bytes("map") == Legacy.encode(map, 65_535)

    var lines = written.stdout.lines()
    if poor_below is some(quality) {
      in_map = map.count(link => link.quality < quality)
      in_survey = links.count(link => link.quality < quality)
      counts = lines.remove(1)
      expect counts == "Below quality {quality}: {in_map} in this map, {in_survey} in the survey."
    }

    omissions = links.filter(link => not map.has(link)).map(link => model.omission(map, link))
    expect lines[8..] == omissions.join("").lines()
  })
}

test "a refusal leaves the earlier frame alone" with scenarios {
  with_tool(() => {
    expect run_command("write town -l 21 -o earlier")
      == failed(1, "refused: a connected map takes 22 bytes (3 links), and the limit is 21")
    expect scenarios.read_file("earlier") == "a frame"
  })
}

test "each other failure has its message and exit code" with scenarios {
  with_tool(() => {
    write_file("typo", "node 1 Gurb\nlink 1 2 50\n")
    expect run_command("write typo -l 99 -o map")
      == failed(2, "line 2: the link names a node that isn't listed above it")
    expect run_command("write x -l 99 -o map") == failed(2, "\"x\": no such file or folder")
    expect run_command("write town -l 99 -o ./town") == failed(2, "--out is the survey itself")
    expect run_command("write town -l 99 -o x/map")
      == failed(3, "\"x/map\": no such file or folder")
    expect run_command("read town") == failed(1, "the old decoder refused it: it isn't a map frame")
    expect run_command("write town -l -1 -o map").exit_code == 2
    expect scenarios.read_file("town") == town and read_file_bytes("map") is none
  })
}

test "whatever fails, the file is the earlier frame or the new one" with scenarios {
  with_tool(() => scenarios.check_all_or_nothing("write town -l 22 -o earlier"))
}

test "two runs at once act as if one ran after the other" with scenarios {
  with_tool(() => {
    scenarios.check_concurrent(
      "write town -l 22 -o map",
      each("write town -l 27 -o map", "read map"),
    )
  })
}

const osona: [u8] = embed "../examples/osona.survey"

test "in Osona, 97 bytes leave no weak point, where the old writer cuts off villages"
    with scenarios {
  with_tool(() => {
    write_file("osona", osona)
    expect run_command("write osona -l 97 -o map").stdout.lines()[3..6] == [
      "Survey          23               1                         0",
      "This map        18               1                         0",
      "Old writer      18               3                         6",
    ]
  })
}

test "an empty survey leaves the last good map alone" with scenarios {
  with_tool(() => {
    write_file("osona", osona)
    write_file("empty", "")
    expect run_command("write osona -l 92 -o map").exit_code == 0
    good = read_file_bytes("map")
    expect run_command("write empty -l 92 -o map") == failed(2, "the survey lists no nodes")
    expect read_file_bytes("map") == good
  })
}

test "a survey without a node makes no file, whatever the limit" with scenarios {
  with_tool(() => {
    write_file("header", "\u{feff}# Exported on Monday\n\n")
    expect run_command("write header -l {each(0, 3, 7, 65_536)} -o map")
      == failed(2, "the survey lists no nodes")
    expect read_file_bytes("map") is none
  })
}

const lone_node_report = """
  Wrote 7 bytes: 0 skeleton links, 0 bypasses and 0 spares.

               links  separate parts  single points of failure
  Survey           0               1                         0
  This map         0               1                         0
  Old writer       0               1                         0

  Nothing was left out.

  """

test "a survey with a node and no links gets its 7-byte frame" with scenarios {
  with_tool(() => {
    write_file("alone", "\u{feff}node 1 Gurb\r\n")
    expect run_command("write alone -l 7 -o map") == CommandResult { stdout: lone_node_report }
    expect read_file_bytes("map") == Legacy.encode([], 7)
  })
}

pub fn cut_short(line: Int) -> CommandResult {
  failed(2, "line {line}: it has no line ending, so the survey may be cut short")
}

const triangle_report = """
  Wrote 22 bytes: 2 skeleton links, 1 bypass and 0 spares.

               links  separate parts  single points of failure
  Survey           3               1                         0
  This map         3               1                         0
  Old writer       3               1                         0

  Nothing was left out.

  """

test "a survey that's cut in a link's quality leaves the last good map alone" with scenarios {
  with_tool(() => {
    nodes = "node 1 Gurb\nnode 2 Vic\nnode 3 Tona\n"
    write_file("whole", nodes + "link 1 2 90\nlink 2 3 80\nlink 3 1 70\n")
    write_file("cut", nodes + "link 1 2 90\nlink 2 3 80\nlink 3 1 7")
    expect run_command("write whole -l 22 -o map") == CommandResult { stdout: triangle_report }
    expect run_command("write cut -l 22 -o map") == cut_short(6)
    expect run_command("read map").stdout == "link 1 2 90\nlink 2 3 80\nlink 3 1 70\n"
  })
}

test "half a link, or half of a CR LF, is reported as a cut" with scenarios {
  with_tool(() => {
    write_file("half", "node 1 Gurb\nnode 2 Vic\nlink 1 2")
    write_file("windows", "node 1 Gurb\r\nnode 2 Vic\r\nlink 1 2 90\r\n# Between villages\r")
    expect run_command("write half -l 22 -o map") == cut_short(3)
    expect run_command("write windows -l 22 -o map") == cut_short(4)
  })
}

// Between them, these cuts fall in a byte order mark, a character, a comment, a CR LF and blanks.
test "wherever a line is cut, no frame is made or replaced" with scenarios {
  whole = each(osona, "\u{feff}node 1 Molí\r\nnode 2 Vic\r\n \t\r\nlink 1 2 90\r\n# End\r\n".bytes)
  (out, limit) = each(("earlier", 999), ("map", 999), ("map", 3))
  with_tool(() => {
    for size in 1..whole.size {
      cut = whole[..size]
      if cut.ends_with("\n") or cut == "\u{feff}" { continue }
      write_file("cut", cut)
      expect run_command("write cut -l {limit} -o {out}")
        == cut_short(1 + cut.count(byte => byte == '\n'))
      expect scenarios.read_file("earlier") == "a frame" and read_file_bytes("map") is none
    }
  })
}

test "a gateway that isn't a node number is a command-line mistake" with scenarios {
  with_tool(() => {
    value = each("Mas", "65536", "65537", "-1", "+1", "-0", "1.0", "0x1", "1,2", "")
    written = run_command("write town -l 99 -o earlier --gateway={value}")
    expect written.exit_code == 2 and written.stdout == "" and written.stderr.contains("--gateway")
    expect scenarios.read_file("earlier") == "a frame"
  })
}

test "a --poor-below that isn't a quality is a command-line mistake" with scenarios {
  with_tool(() => {
    value = each("0", "101", "286", "-1", "+30", "30.0", "30%", "0x1e", "poor", "")
    written = run_command("write town -l 42 -o earlier {each("-p ", "--poor-below=")}{value}")
    expect written.exit_code == 2 and written.stdout == "" and written.stderr.contains("poor-below")
    expect scenarios.read_file("earlier") == "a frame"
  })
}

const ring = """
  node 1 Vic
  node 2 Gurb
  node 3 Tona
  node 4 Seva
  link 1 2 95
  link 2 3 90
  link 3 4 85
  link 1 4 35
  link 1 3 60

  """

const ring_report = """
  Wrote 22 bytes: 3 skeleton links, 0 bypasses and 0 spares.

               links  separate parts  single points of failure
  Survey           5               1                         0
  This map         3               1                         5
  Old writer       3               1                         5

  The frame is full, which leaves out 2 links:
  1-4, Vic to Seva, quality 35
    No room: it would bypass link 1-2, node 2 (Gurb), link 2-3 and 2 more.
  1-3, Vic to Tona, quality 60
    No room: it would bypass link 1-2, node 2 (Gurb), link 2-3.

  """

test "a repeated option is a mistake, and leaves the map alone" with scenarios {
  (options, repeated) = each(
    ("--limit 22 --out map --limit 200", "--limit"),
    ("-l 27 --limit 27 -o map", "--limit"),
    ("--limit=22 -o other -l200", "--limit"),
    ("-l 27 -o map -p 0 -p 40", "--poor-below"),
    ("-p40 -l 27 -o map --poor-below=40", "--poor-below"),
    ("-l 27 -o map --out other", "--out"),
    ("-o map -l 27 -o map", "--out"),
  )

  with_tool(() => {
    write_file("ring", ring)
    expect run_command("write ring --limit 22 --out map") == CommandResult { stdout: ring_report }
    written = run_command("write ring {options}")
    expect written.exit_code == 2 and written.stdout == ""
    expect written.stderr.contains("{repeated} was given twice")
    expect run_command("read map")
      == CommandResult { stdout: "link 1 2 95\nlink 2 3 90\nlink 3 4 85\n" }
    expect read_file_bytes("other") is none
  })
}

// The town's frame takes 22 bytes or 27, so these limits lie on both sides of each.
test "a frame is never larger than any limit on the command line" (limits: List<(u8, u8)>)
    with scenarios {
  spellings = ["--limit ", "--limit=", "-l ", "-l"]
  given = limits.map(((spelling, size)) => (spellings[spelling % 4], 20 + Int(size) % 10))
  options = given.map(((spelling, limit)) => "{spelling}{limit}").join(" ")
  with_tool(() => {
    written = run_command("write town {options} -o map")
    if read_file_bytes("map") is some(map) { expect given.all(((_, limit)) => map.size <= limit) }
    expect (written.exit_code == 2) == (given.size != 1)
  })
}

const guarded_ring_report = """
  Wrote 27 bytes: 3 skeleton links, 1 bypass and 0 spares.
  Below quality 40: 0 in this map, 1 in the survey.

               links  separate parts  single points of failure
  Survey           5               1                         0
  This map         4               1                         2
  Old writer       4               1                         0

  Exposure: 2 in this map, 0 in the survey.
  A limit of 32 is enough to match the survey.
  Losing node 3 (Tona) cuts off 1 in this map, 0 in the survey.
    4 (Seva)
  Losing link 3-4 cuts off 1 in this map, 0 in the survey.
    4 (Seva)

  The frame is full, which leaves out 1 link:
  1-4, Vic to Seva, quality 35
    No room: it would bypass node 3 (Tona), link 3-4.

  """

test "a gateway can be repeated, among the other options" with scenarios {
  with_tool(() => {
    write_file("ring", ring)
    expect run_command("write ring -g 1 -l 27 --gateway 2 -p 40 -o map -g 1")
      == CommandResult { stdout: guarded_ring_report }
  })
}

fn run_without_output(arguments: Str) -> CommandResult {
  running = scenarios.start_command(arguments)
  running.close_output()
  exit_code = running.wait_for_exit(10s) else panic("it never ended")
  CommandResult { exit_code, stderr: running.stderr() }
}

test "when nothing can be printed, the exit code says whether the map was replaced" with scenarios {
  reason = "\"standard output\": it's closed"
  with_tool(() => {
    expect run_without_output("write town -l 27 -o missing/map")
      == failed(3, "\"missing/map\": no such file or folder")
    expect run_without_output("write town -l 27 -o earlier")
      == failed(4, "the frame was saved, but the report is incomplete: {reason}")
    expect read_file_bytes("earlier") == Legacy.encode(town_links, 27)
    expect run_without_output("read earlier") == failed(3, "the output is incomplete: {reason}")
  })
}

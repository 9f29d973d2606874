// These tests run the real main on a simulated machine.
import server/scenarios { CommandResult, read_file_bytes, run_command, write_file }
import ./legacy { Legacy }
import ./model { link }

// A triangle, and a farm that the old writer would drop first.
pub const town = """
  node 1 Campanar
  node 2 Escola
  node 3 Molí
  node 4 Mas
  link 1 2 90
  link 2 3 40
  link 3 1 80
  link 3 4 60

  """

pub const town_links = [link(1, 2, 90), link(2, 3, 40), link(3, 1, 80), link(3, 4, 60)]

const town_report = """
  Wrote 22 bytes: 3 skeleton links, 0 bypasses and 0 spares.

               links  separate parts  single points of failure
  Survey           4               1                         2
  This map         3               1                         5
  Old writer       3               2                         0

  The frame is full, which leaves out 1 link:
  2-3, Escola to Molí, quality 40
    No room: it would bypass link 1-2, node 1 (Campanar), link 3-1.

  """

pub fn with_tool(scene: fn()) {
  scenarios.run(main, autostart: false, files: [("town", town), ("earlier", "a frame")], scene)
}

pub fn failed(exit_code: Int, message: Str) -> CommandResult {
  CommandResult { exit_code, stderr: "meshmap: {message}\n" }
}

test "a frame is written, and the old decoder reads it" with scenarios {
  with_tool(() => {
    expect run_command("write town --limit 26 --out map") == CommandResult { stdout: town_report }
    expect read_file_bytes("map")?.size == 22
    expect run_command("read map")
      == CommandResult { stdout: "link 1 2 90\nlink 3 1 80\nlink 3 4 60\n" }
  })
}

test "when everything fits, the file is the old writer's" with scenarios {
  with_tool(() => {
    expect run_command("write town -l 27 -o map").exit_code == 0
    expect read_file_bytes("map") == Legacy.encode(town_links, 27)
  })
}

test "a limit of 64 KiB is just more room than a frame can use" with scenarios {
  with_tool(() => {
    expect run_command("write town -l 65536 -o map").stderr == ""
    expect read_file_bytes("map") == Legacy.encode(town_links, 27)
  })
}

// The old writer's limit is a size_t. These lie around each power of two, where a narrower number
// would be refused or would wrap.
test "every limit that all the links fit in gets the old writer's frame" (offset: i8)
    with scenarios {
  with_tool(() => {
    for bits in 8..=64 {
      limit = i128(u64.max_value() >> (64 - bits)) + offset
      if limit > u64.max_value() { continue }
      io.remove("map")
      expect run_command("write town -l {limit} -o map").stderr == ""
      expect read_file_bytes("map") == Legacy.encode(town_links, 27)
    }
  })
}

test "the frame, the omissions and the counts of poor links are the model's" (seed: u64, offset: u8)
    with scenarios {
  links = model.any_survey(seed)
  poor_below = model.each_choice_of_poor_below(seed, links)
  poor_option = if poor_below is some(quality) { " -p {quality}" } else { "" }
  ranking = model.rank(links, [], poor_below)
  needed = 7 + 5 * ranking.skeleton.size
  limit = needed - 6 + Int(offset) % 56
  with_tool(() => {
    write_file("drawn", model.text_of(links))
    written = run_command("write drawn --limit {limit} --out map{poor_option}")
    if limit < needed {
      expect written.exit_code == 1 and written.stderr.contains("takes {needed} bytes")
      expect read_file_bytes("map") is none
      return
    }

    map = ranking.map(links, (limit - 7) / 5)
    expect written.exit_code == 0 and read_file_bytes("map") == Legacy.encode(map, 65_535)

    var lines = written.stdout.lines()
    if poor_below is some(quality) {
      in_map = map.count(link => link.quality < quality)
      in_survey = links.count(link => link.quality < quality)
      counts = lines.remove(1)
      expect counts == "Below quality {quality}: {in_map} in this map, {in_survey} in the survey."
    }

    omissions = links.filter(link => not map.has(link)).map(link => model.omission(map, link))
    expect lines[8..] == omissions.join("").lines()
  })
}

test "a refusal leaves the earlier frame alone" with scenarios {
  with_tool(() => {
    expect run_command("write town -l 21 -o earlier")
      == failed(1, "refused: a connected map takes 22 bytes (3 links), and the limit is 21")
    expect scenarios.read_file("earlier") == "a frame"
  })
}

test "each other failure has its message and exit code" with scenarios {
  with_tool(() => {
    write_file("typo", "node 1 Gurb\nlink 1 2 50\n")
    expect run_command("write typo -l 99 -o map")
      == failed(2, "line 2: the link names a node that isn't listed above it")
    expect run_command("write x -l 99 -o map") == failed(2, "\"x\": no such file or folder")
    expect run_command("write town -l 99 -o ./town") == failed(2, "--out is the survey itself")
    expect run_command("write town -l 99 -o x/map")
      == failed(3, "\"x/map\": no such file or folder")
    expect run_command("read town") == failed(1, "the old decoder refused it: it isn't a map frame")
    expect run_command("write town -l -1 -o map").exit_code == 2
    expect scenarios.read_file("town") == town and read_file_bytes("map") is none
  })
}

test "whatever fails, the file is the earlier frame or the new one" with scenarios {
  with_tool(() => scenarios.check_all_or_nothing("write town -l 22 -o earlier"))
}

test "two runs at once act as if one ran after the other" with scenarios {
  with_tool(() => {
    scenarios.check_concurrent(
      "write town -l 22 -o map",
      each("write town -l 27 -o map", "read map"),
    )
  })
}

pub const osona: [u8] = embed "../examples/osona.survey"

test "in Osona, 97 bytes leave no weak point, where the old writer cuts off villages"
    with scenarios {
  with_tool(() => {
    write_file("osona", osona)
    expect run_command("write osona -l 97 -o map").stdout.lines()[3..6] == [
      "Survey          23               1                         0",
      "This map        18               1                         0",
      "Old writer      18               3                         6",
    ]
  })
}

pub fn cut_short(line: Int) -> CommandResult {
  failed(2, "line {line}: it has no line ending, so the survey may be cut short")
}

fn run_without_output(arguments: Str) -> CommandResult {
  running = scenarios.start_command(arguments)
  running.close_output()
  exit_code = running.wait_for_exit(10s) else panic("it never ended")
  CommandResult { exit_code, stderr: running.stderr() }
}

test "when nothing can be printed, the exit code says whether the map was replaced" with scenarios {
  reason = "\"standard output\": it's closed"
  with_tool(() => {
    expect run_without_output("write town -l 27 -o missing/map")
      == failed(3, "\"missing/map\": no such file or folder")
    expect run_without_output("write town -l 27 -o earlier")
      == failed(4, "the frame was saved, but the report is incomplete: {reason}")
    expect read_file_bytes("earlier") == Legacy.encode(town_links, 27)
    expect run_without_output("read earlier") == failed(3, "the output is incomplete: {reason}")
  })
}

// Whole runs of the main job, which is to write a frame and its report, and to read it back.
import io
import server/scenarios { CommandResult, read_file_bytes, run_command, write_file }
import /src/legacy { Legacy }
import /src/main { osona, town_links, with_tool }
import /src/model

test "when everything fits, the file is the old writer's" with scenarios {
  with_tool(() => {
    expect run_command("write town -l 27 -o map").exit_code == 0
    expect read_file_bytes("map") == Legacy.encode(town_links, 27)
  })
}

test "a limit of 64 KiB is just more room than a frame can use" with scenarios {
  with_tool(() => {
    expect run_command("write town -l 65536 -o map").stderr == ""
    expect read_file_bytes("map") == Legacy.encode(town_links, 27)
  })
}

// The old writer's limit is a size_t. These lie around each power of two, where a narrower number
// would be refused or would wrap.
test "every limit that all the links fit in gets the old writer's frame" (offset: i8)
    with scenarios {
  with_tool(() => {
    for bits in 8..=64 {
      limit = i128(u64.max_value() >> (64 - bits)) + offset
      if limit > u64.max_value() { continue }
      io.remove("map")
      expect run_command("write town -l {limit} -o map").stderr == ""
      expect read_file_bytes("map") == Legacy.encode(town_links, 27)
    }
  })
}

test "the frame, the omissions and the counts of poor links are the model's" (seed: u64, offset: u8)
    with scenarios {
  links = model.any_survey(seed)
  poor_below = model.each_choice_of_poor_below(seed, links)
  poor_option = if poor_below is some(quality) { " -p {quality}" } else { "" }
  ranking = model.rank(links, [], poor_below)
  needed = 7 + 5 * ranking.skeleton.size
  limit = needed - 6 + Int(offset) % 56
  with_tool(() => {
    write_file("drawn", model.text_of(links))
    written = run_command("write drawn --limit {limit} --out map{poor_option}")
    if limit < needed {
      expect written.exit_code == 1 and written.stderr.contains("takes {needed} bytes")
      expect read_file_bytes("map") is none
      return
    }

    map = ranking.map(links, (limit - 7) / 5)
    expect written.exit_code == 0 and read_file_bytes("map") == Legacy.encode(map, 65_535)

    var lines = written.stdout.lines()
    if poor_below is some(quality) {
      in_map = map.count(link => link.quality < quality)
      in_survey = links.count(link => link.quality < quality)
      counts = lines.remove(1)
      expect counts == "Below quality {quality}: {in_map} in this map, {in_survey} in the survey."
    }

    omissions = links.filter(link => not map.has(link)).map(link => model.omission(map, link))
    expect lines[8..] == omissions.join("").lines()
  })
}

test "in Osona, 97 bytes leave no weak point, where the old writer cuts off villages"
    with scenarios {
  with_tool(() => {
    write_file("osona", osona)
    expect run_command("write osona -l 97 -o map").stdout.lines()[3..6] == [
      "Survey          23               1                         0",
      "This map        18               1                         0",
      "Old writer      18               3                         6",
    ]
  })
}

const town_report = """
  Wrote 22 bytes: 3 skeleton links, 0 bypasses and 0 spares.

               links  separate parts  single points of failure
  Survey           4               1                         2
  This map         3               1                         5
  Old writer       3               2                         0

  The frame is full, which leaves out 1 link:
  2-3, Escola to Molí, quality 40
    No room: it would bypass link 1-2, node 1 (Campanar), link 3-1.

  """

test "a frame is written, and the old decoder reads it" with scenarios {
  with_tool(() => {
    expect run_command("write town --limit 26 --out map") == CommandResult { stdout: town_report }
    expect read_file_bytes("map")?.size == 22
    expect run_command("read map")
      == CommandResult { stdout: "link 1 2 90\nlink 3 1 80\nlink 3 4 60\n" }
  })
}

const square = """
  # Measured on Monday
  node 0 Vic
  node 7 Bloc #1
  node 8 Tona
  node 65535 Seva
  link 0 7 50
  link 7 8 50
  link 0 8 50
  link 8 65535 50
  link 7 65535 50
  link 65535 0 50

  """

const square_report = """
  Wrote 32 bytes: 3 skeleton links, 1 bypass and 1 spare.

               links  separate parts  single points of failure
  Survey           6               1                         0
  This map         5               1                         0
  Old writer       5               1                         0

  The frame is full, which leaves out 1 link:
  7-65535, Bloc to Seva, quality 50
    Spare: no single failure separates its ends in this map.

  """

const whole_square_report = """
  Wrote 37 bytes: 3 skeleton links, 1 bypass and 2 spares.

               links  separate parts  single points of failure
  Survey           6               1                         0
  This map         6               1                         0
  Old writer       6               1                         0

  Nothing was left out.

  """

test "room that no bypass needs goes to spares, and a tie to the earlier link" with scenarios {
  with_tool(() => {
    write_file("square", square)
    expect run_command("write square --limit 36 --out map")
      == CommandResult { stdout: square_report }
    expect run_command("read map").stdout
      == "link 0 7 50\nlink 7 8 50\nlink 0 8 50\nlink 8 65535 50\nlink 65535 0 50\n"
    expect run_command("write square --limit 100000 --out map")
      == CommandResult { stdout: whole_square_report }
  })
}

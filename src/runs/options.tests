// Whole runs with options that are out of range or repeated.
import server/scenarios { CommandResult, read_file_bytes, run_command, write_file }
import /src/main { with_tool }

test "a gateway that isn't a node number is a command-line mistake" with scenarios {
  with_tool(() => {
    value = each("Mas", "65536", "65537", "-1", "+1", "-0", "1.0", "0x1", "1,2", "")
    written = run_command("write town -l 99 -o earlier --gateway={value}")
    expect written.exit_code == 2 and written.stdout == "" and written.stderr.contains("--gateway")
    expect scenarios.read_file("earlier") == "a frame"
  })
}

test "a --poor-below that isn't a quality is a command-line mistake" with scenarios {
  with_tool(() => {
    value = each("0", "101", "286", "-1", "+30", "30.0", "30%", "0x1e", "poor", "")
    written = run_command("write town -l 42 -o earlier {each("-p ", "--poor-below=")}{value}")
    expect written.exit_code == 2 and written.stdout == "" and written.stderr.contains("poor-below")
    expect scenarios.read_file("earlier") == "a frame"
  })
}

// The town's frame takes 22 bytes or 27, so these limits lie on both sides of each.
test "a frame is never larger than any limit on the command line" (limits: List<(u8, u8)>)
    with scenarios {
  spellings = ["--limit ", "--limit=", "-l ", "-l"]
  given = limits.map(((spelling, size)) => (spellings[spelling % 4], 20 + Int(size) % 10))
  options = given.map(((spelling, limit)) => "{spelling}{limit}").join(" ")
  with_tool(() => {
    written = run_command("write town {options} -o map")
    if read_file_bytes("map") is some(map) { expect given.all(((_, limit)) => map.size <= limit) }
    expect (written.exit_code == 2) == (given.size != 1)
  })
}

const ring = """
  node 1 Vic
  node 2 Gurb
  node 3 Tona
  node 4 Seva
  link 1 2 95
  link 2 3 90
  link 3 4 85
  link 1 4 35
  link 1 3 60

  """

const ring_report = """
  Wrote 22 bytes: 3 skeleton links, 0 bypasses and 0 spares.

               links  separate parts  single points of failure
  Survey           5               1                         0
  This map         3               1                         5
  Old writer       3               1                         5

  The frame is full, which leaves out 2 links:
  1-4, Vic to Seva, quality 35
    No room: it would bypass link 1-2, node 2 (Gurb), link 2-3 and 2 more.
  1-3, Vic to Tona, quality 60
    No room: it would bypass link 1-2, node 2 (Gurb), link 2-3.

  """

test "a repeated option is a mistake, and leaves the map alone" with scenarios {
  (options, repeated) = each(
    ("--limit 22 --out map --limit 200", "--limit"),
    ("-l 27 --limit 27 -o map", "--limit"),
    ("--limit=22 -o other -l200", "--limit"),
    ("-l 27 -o map -p 0 -p 40", "--poor-below"),
    ("-p40 -l 27 -o map --poor-below=40", "--poor-below"),
    ("-l 27 -o map --out other", "--out"),
    ("-o map -l 27 -o map", "--out"),
  )

  with_tool(() => {
    write_file("ring", ring)
    expect run_command("write ring --limit 22 --out map") == CommandResult { stdout: ring_report }
    written = run_command("write ring {options}")
    expect written.exit_code == 2 and written.stdout == ""
    expect written.stderr.contains("{repeated} was given twice")
    expect run_command("read map")
      == CommandResult { stdout: "link 1 2 95\nlink 2 3 90\nlink 3 4 85\n" }
    expect read_file_bytes("other") is none
  })
}

const guarded_ring_report = """
  Wrote 27 bytes: 3 skeleton links, 1 bypass and 0 spares.
  Below quality 40: 0 in this map, 1 in the survey.

               links  separate parts  single points of failure
  Survey           5               1                         0
  This map         4               1                         2
  Old writer       4               1                         0

  Exposure: 2 in this map, 0 in the survey.
  A limit of 32 is enough to match the survey.
  Losing node 3 (Tona) cuts off 1 in this map, 0 in the survey.
    4 (Seva)
  Losing link 3-4 cuts off 1 in this map, 0 in the survey.
    4 (Seva)

  The frame is full, which leaves out 1 link:
  1-4, Vic to Seva, quality 35
    No room: it would bypass node 3 (Tona), link 3-4.

  """

test "a gateway can be repeated, among the other options" with scenarios {
  with_tool(() => {
    write_file("ring", ring)
    expect run_command("write ring -g 1 -l 27 --gateway 2 -p 40 -o map -g 1")
      == CommandResult { stdout: guarded_ring_report }
  })
}

// Whole runs on surveys that are empty, cut short or mistaken. survey.tests has the format's
// details.
import server/scenarios { CommandResult, read_file_bytes, run_command, write_file }
import /src/legacy { Legacy }
import /src/main { cut_short, failed, osona, with_tool }

test "an empty survey leaves the last good map alone" with scenarios {
  with_tool(() => {
    write_file("osona", osona)
    write_file("empty", "")
    expect run_command("write osona -l 92 -o map").exit_code == 0
    good = read_file_bytes("map")
    expect run_command("write empty -l 92 -o map") == failed(2, "the survey lists no nodes")
    expect read_file_bytes("map") == good
  })
}

test "a survey without a node makes no file, whatever the limit" with scenarios {
  with_tool(() => {
    write_file("header", "\u{feff}# Exported on Monday\n\n")
    expect run_command("write header -l {each(0, 3, 7, 65_536)} -o map")
      == failed(2, "the survey lists no nodes")
    expect read_file_bytes("map") is none
  })
}

test "a pair that's linked twice, or a link above its node, makes no file" with scenarios {
  with_tool(() => {
    write_file("twice", "node 1 Gurb\nnode 2 Vic\nlink 1 2 90\nlink 2 1 85\n")
    write_file("early", "node 1 Gurb\nlink 1 2 90\nnode 2 Vic\n")
    expect run_command("write twice --limit 99 --out map")
      == failed(2, "line 4: those two nodes already have a link")
    expect run_command("write early --limit 99 --out map")
      == failed(2, "line 2: the link names a node that isn't listed above it")
    expect read_file_bytes("map") is none
  })
}

test "half a link, or half of a CR LF, is reported as a cut" with scenarios {
  with_tool(() => {
    write_file("half", "node 1 Gurb\nnode 2 Vic\nlink 1 2")
    write_file("windows", "node 1 Gurb\r\nnode 2 Vic\r\nlink 1 2 90\r\n# Between villages\r")
    expect run_command("write half -l 22 -o map") == cut_short(3)
    expect run_command("write windows -l 22 -o map") == cut_short(4)
  })
}

// Between them, these cuts fall in a byte order mark, a character, a comment, a CR LF and blanks.
test "wherever a line is cut, no frame is made or replaced" with scenarios {
  whole = each(osona, "\u{feff}node 1 Molí\r\nnode 2 Vic\r\n \t\r\nlink 1 2 90\r\n# End\r\n".bytes)
  (out, limit) = each(("earlier", 999), ("map", 999), ("map", 3))
  with_tool(() => {
    for size in 1..whole.size {
      cut = whole[..size]
      if cut.ends_with("\n") or cut == "\u{feff}" { continue }
      write_file("cut", cut)
      expect run_command("write cut -l {limit} -o {out}")
        == cut_short(1 + cut.count(byte => byte == '\n'))
      expect scenarios.read_file("earlier") == "a frame" and read_file_bytes("map") is none
    }
  })
}

const lone_node_report = """
  Wrote 7 bytes: 0 skeleton links, 0 bypasses and 0 spares.

               links  separate parts  single points of failure
  Survey           0               1                         0
  This map         0               1                         0
  Old writer       0               1                         0

  Nothing was left out.

  """

test "a survey with a node and no links gets its 7-byte frame" with scenarios {
  with_tool(() => {
    write_file("alone", "\u{feff}node 1 Gurb\r\n")
    expect run_command("write alone -l 7 -o map") == CommandResult { stdout: lone_node_report }
    expect read_file_bytes("map") == Legacy.encode([], 7)
  })
}

const triangle_report = """
  Wrote 22 bytes: 2 skeleton links, 1 bypass and 0 spares.

               links  separate parts  single points of failure
  Survey           3               1                         0
  This map         3               1                         0
  Old writer       3               1                         0

  Nothing was left out.

  """

test "a survey that's cut in a link's quality leaves the last good map alone" with scenarios {
  with_tool(() => {
    nodes = "node 1 Gurb\nnode 2 Vic\nnode 3 Tona\n"
    write_file("whole", nodes + "link 1 2 90\nlink 2 3 80\nlink 3 1 70\n")
    write_file("cut", nodes + "link 1 2 90\nlink 2 3 80\nlink 3 1 7")
    expect run_command("write whole -l 22 -o map") == CommandResult { stdout: triangle_report }
    expect run_command("write cut -l 22 -o map") == cut_short(6)
    expect run_command("read map").stdout == "link 1 2 90\nlink 2 3 80\nlink 3 1 70\n"
  })
}

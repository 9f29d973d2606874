// Worked examples of `--poor-below`, each with its whole report.
import server/scenarios { CommandResult, run_command, write_file }
import /src/main { with_tool }

const ridge = """
  node 1 Vic
  node 2 Gurb
  node 3 Tona
  node 4 Seva
  node 5 Taradell
  link 1 2 95
  link 2 3 90
  link 3 4 85
  link 4 5 80
  link 1 5 12
  link 2 4 25
  link 1 3 60

  """

const good_ridge_report = """
  Wrote 32 bytes: 4 skeleton links, 1 bypass and 0 spares.
  Below quality 30: 0 in this map, 2 in the survey.

               links  separate parts  single points of failure
  Survey           7               1                         0
  This map         5               1                         4
  Old writer       5               1                         0

  The frame is full, which leaves out 2 links:
  1-5, Vic to Taradell, quality 12
    No room: it would bypass node 3 (Tona), link 3-4, node 4 (Seva) and 1 more.
  2-4, Gurb to Seva, quality 25
    No room: it would bypass node 3 (Tona), link 3-4.

  """

test "the one bypass that fits is a good one, though poor ones would do more" with scenarios {
  with_tool(() => {
    write_file("ridge", ridge)
    expect run_command("write ridge --limit 32 --out map --poor-below 30")
      == CommandResult { stdout: good_ridge_report }
    expect run_command("read map").stdout
      == "link 1 2 95\nlink 2 3 90\nlink 3 4 85\nlink 4 5 80\nlink 1 3 60\n"
  })
}

const all_good_ridge_report = """
  Wrote 32 bytes: 4 skeleton links, 1 bypass and 0 spares.
  Below quality 12: 0 in this map, 0 in the survey.

               links  separate parts  single points of failure
  Survey           7               1                         0
  This map         5               1                         0
  Old writer       5               1                         0

  The frame is full, which leaves out 2 links:
  2-4, Gurb to Seva, quality 25
    Spare: no single failure separates its ends in this map.
  1-3, Vic to Tona, quality 60
    Spare: no single failure separates its ends in this map.

  """

test "a link of just the named quality is good, and counts of 0 are reported" with scenarios {
  with_tool(() => {
    write_file("ridge", ridge)
    expect run_command("write ridge --limit 32 --out map -p 12")
      == CommandResult { stdout: all_good_ridge_report }
    expect run_command("write ridge --limit 32 --out map -p 1").stdout
      == all_good_ridge_report.replace("Below quality 12", "Below quality 1")
  })
}

const roomier_ridge_report = """
  Wrote 37 bytes: 4 skeleton links, 2 bypasses and 0 spares.
  Below quality 30: 1 in this map, 2 in the survey.

               links  separate parts  single points of failure
  Survey           7               1                         0
  This map         6               1                         0
  Old writer       6               1                         0

  The frame is full, which leaves out 1 link:
  2-4, Gurb to Seva, quality 25
    Spare: no single failure separates its ends in this map.

  """

test "the room that's left goes to the poor link that does most" with scenarios {
  with_tool(() => {
    write_file("ridge", ridge)
    expect run_command("write ridge --limit 37 --out map --poor-below 30")
      == CommandResult { stdout: roomier_ridge_report }
  })
}

const farm = """
  node 1 Vic
  node 2 Manlleu
  node 3 Roda
  node 4 Mas Nou
  link 1 3 90
  link 3 2 85
  link 3 4 80
  link 4 1 12
  link 4 2 20
  link 1 2 55

  """

const farm_report = """
  Wrote 27 bytes: 3 skeleton links, 1 bypass and 0 spares.
  Below quality 30: 0 in this map, 2 in the survey.

               links  separate parts  single points of failure
  Survey           6               1                         0
  This map         4               1                         2
  Old writer       4               1                         2

  Exposure: 2 in this map, 0 in the survey.
  A limit of 32 is enough to match the survey.
  Losing node 3 (Roda) cuts off 1 in this map, 0 in the survey.
    4 (Mas Nou)
  Losing link 3-4 cuts off 1 in this map, 0 in the survey.
    4 (Mas Nou)

  The frame is full, which leaves out 2 links:
  4-1, Mas Nou to Vic, quality 12
    No room: it would bypass link 3-4, node 3 (Roda).
  4-2, Mas Nou to Manlleu, quality 20
    No room: it would bypass link 3-4, node 3 (Roda).

  """

const matched_farm_report = """
  Wrote 32 bytes: 3 skeleton links, 2 bypasses and 0 spares.
  Below quality 30: 1 in this map, 2 in the survey.

               links  separate parts  single points of failure
  Survey           6               1                         0
  This map         5               1                         0
  Old writer       5               1                         0

  Exposure: 0 in this map, 0 in the survey.
  A limit of 32 is enough to match the survey.

  The frame is full, which leaves out 1 link:
  4-1, Mas Nou to Vic, quality 12
    Spare: no single failure separates its ends in this map.

  """

test "the suggested limit has room for the good bypass that a poor one waits for" with scenarios {
  with_tool(() => {
    write_file("farm", farm)
    expect run_command("write farm --limit 27 --out map --poor-below 30 -g 1 -g 2")
      == CommandResult { stdout: farm_report }
    expect run_command("write farm --limit 32 --out map -p 30 -g 1 -g 2")
      == CommandResult { stdout: matched_farm_report }
  })
}

const outpost = """
  node 1 Vic
  node 2 Gurb
  node 3 Tona
  node 4 Seva
  node 5 Mas Nou
  link 1 2 95
  link 2 3 90
  link 3 4 85
  link 1 4 60
  link 1 3 55
  link 4 5 20
  link 5 1 10

  """

const outpost_report = """
  Wrote 37 bytes: 4 skeleton links, 2 bypasses and 0 spares.
  Below quality 30: 2 in this map, 2 in the survey.

               links  separate parts  single points of failure
  Survey           7               1                         0
  This map         6               1                         0
  Old writer       6               1                         2

  Exposure: 4 in this map, 4 in the survey.
  A limit of 37 is enough to match the survey.
  Losing node 1 (Vic) cuts off 4 in this map, 4 in the survey.
    2 (Gurb), 3 (Tona), 4 (Seva) and 1 more

  The frame is full, which leaves out 1 link:
  1-3, Vic to Tona, quality 55
    Spare: no single failure separates its ends in this map.

  """

test "a node that only poor links reach gets one in the skeleton, and one as a bypass"
    with scenarios {
  with_tool(() => {
    write_file("outpost", outpost)
    expect run_command("write outpost --limit 37 --out map -p 30 -g 1")
      == CommandResult { stdout: outpost_report }
  })
}

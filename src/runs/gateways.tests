// Whole runs with `--gateway`. The worked examples, with their whole reports, come last.
import server/scenarios { CommandResult, read_file_bytes, run_command, write_file }
import /src/legacy { Legacy }
import /src/main { cut_short, failed, with_tool }
import /src/model

test "the first gateway that the survey doesn't list is named, whatever the limit" with scenarios {
  with_tool(() => {
    expect run_command("write town -l {each(12, 99)} -o earlier --gateway 1 --gateway 9 -g 5")
      == failed(2, "gateway 9 isn't in the survey")
    expect scenarios.read_file("earlier") == "a frame"
  })
}

test "a mistake in the survey comes before an unknown gateway" with scenarios {
  with_tool(() => {
    write_file("half", "node 1 Gurb\nlink 1")
    write_file("empty", "")
    expect run_command("write half -l 99 -o map -g 9") == cut_short(2)
    expect run_command("write empty -l 99 -o map -g 9") == failed(2, "the survey lists no nodes")
  })
}

// This judges the saved frames alone, without the model's ranking.
test "the suggested limit is the smallest whose frame has the survey's exposure" (seed: u64)
    with scenarios {
  links = model.any_survey(seed)
  gateways = model.any_gateways(seed, links)
  (poor_option, line) = each(("", 8), (" -p {model.any_poor_below(seed, links)}", 9))
  options = gateways.map(node => "-g {node}").join(" ") + poor_option
  with_tool(() => {
    write_file("drawn", model.text_of(links))
    var suggestions = Set<Text>(), matching_limits = List<Int>()
    for limit in 7..=7 + 5 * links.size by 5 {
      written = run_command("write drawn -l {limit} -o map {options}")
      if written.exit_code == 1 { continue }
      map = Legacy.decode(read_file_bytes("map") else panic("it was written"))
      suggestions.add(written.stdout.lines()[line])
      if model.exposure(map, gateways) == model.exposure(links, gateways) {
        matching_limits.push(limit)
      }
    }

    expect suggestions.keys() == ["A limit of {matching_limits[0]} is enough to match the survey."]
  })
}

const valley = """
  node 1 Vic
  node 2 Tona
  node 3 Escola
  node 4 Mercat
  node 5 Molí
  node 6 Mas Roig
  node 7 Mas Nou
  node 8 Mas Vell
  link 1 2 90
  link 2 3 90
  link 2 4 90
  link 2 5 90
  link 1 6 80
  link 1 7 80
  link 7 8 80
  link 6 8 60
  link 3 1 40

  """

const valley_report = """
  Wrote 47 bytes: 7 skeleton links, 1 bypass and 0 spares.

               links  separate parts  single points of failure
  Survey           9               1                         4
  This map         8               1                         8
  Old writer       8               1                         6

  Exposure: 16 in this map, 11 in the survey.
  A limit of 52 is enough to match the survey.
  Losing node 1 (Vic) cuts off 7 in this map, 7 in the survey.
    2 (Tona), 3 (Escola), 4 (Mercat) and 4 more
  Losing node 2 (Tona) cuts off 2 in this map, 2 in the survey.
    4 (Mercat), 5 (Molí)
  Losing link 1-7 cuts off 2 in this map, 0 in the survey.
    7 (Mas Nou), 8 (Mas Vell)
  Losing node 7 (Mas Nou) cuts off 1 in this map, 0 in the survey.
    8 (Mas Vell)
  Losing link 2-4 cuts off 1 in this map, 1 in the survey.
    4 (Mercat)
  Losing link 2-5 cuts off 1 in this map, 1 in the survey.
    5 (Molí)
  Losing link 1-6 cuts off 1 in this map, 0 in the survey.
    6 (Mas Roig)
  Losing link 7-8 cuts off 1 in this map, 0 in the survey.
    8 (Mas Vell)

  The frame is full, which leaves out 1 link:
  6-8, Mas Roig to Mas Vell, quality 60
    No room: it would bypass link 1-6, node 1 (Vic), link 1-7 and 2 more.

  """

const plain_valley_report = """
  Wrote 47 bytes: 7 skeleton links, 1 bypass and 0 spares.

               links  separate parts  single points of failure
  Survey           9               1                         4
  This map         8               1                         6
  Old writer       8               1                         6

  The frame is full, which leaves out 1 link:
  3-1, Escola to Vic, quality 40
    No room: it would bypass link 2-3, node 2 (Tona), link 1-2.

  """

test "a gateway gets the bypass that keeps more homes online" with scenarios {
  with_tool(() => {
    write_file("valley", valley)
    expect run_command("write valley --limit 47 --out map --gateway 1")
      == CommandResult { stdout: valley_report }
    expect run_command("write valley --limit 12 --out map --gateway 1 --gateway 9")
      == failed(2, "gateway 9 isn't in the survey")
    expect run_command("write valley --limit 41 --out map --gateway 1")
      == failed(1, "refused: a connected map takes 42 bytes (7 links), and the limit is 41")
    expect run_command("read map").stdout.lines()
      == valley.lines().filter(line => line.starts_with("link") and line != "link 6 8 60")
    expect run_command("write valley --limit 47 --out map")
      == CommandResult { stdout: plain_valley_report }
  })
}

const matched_valley_report = """
  Wrote 52 bytes: 7 skeleton links, 2 bypasses and 0 spares.

               links  separate parts  single points of failure
  Survey           9               1                         4
  This map         9               1                         4
  Old writer       9               1                         4

  Exposure: 11 in this map, 11 in the survey.
  A limit of 52 is enough to match the survey.
  Losing node 1 (Vic) cuts off 7 in this map, 7 in the survey.
    2 (Tona), 3 (Escola), 4 (Mercat) and 4 more
  Losing node 2 (Tona) cuts off 2 in this map, 2 in the survey.
    4 (Mercat), 5 (Molí)
  Losing link 2-4 cuts off 1 in this map, 1 in the survey.
    4 (Mercat)
  Losing link 2-5 cuts off 1 in this map, 1 in the survey.
    5 (Molí)

  Nothing was left out.

  """

test "the suggested limit matches the survey" with scenarios {
  with_tool(() => {
    write_file("valley", valley)
    expect run_command("write valley --limit 52 --out map -g 1")
      == CommandResult { stdout: matched_valley_report }
  })
}

const apart = """
  node 9 Ermita
  node 4 Seva
  node 3 Tona
  node 2 Vic
  node 1 Gurb
  node 7 Mas Nou
  node 8 Mas Vell
  link 3 4 70
  link 1 2 90
  link 2 3 80
  link 8 7 50

  """

const apart_report = """
  Wrote 27 bytes: 4 skeleton links, 0 bypasses and 0 spares.

               links  separate parts  single points of failure
  Survey           4               3                         6
  This map         4               3                         6
  Old writer       4               3                         6

  Exposure: 2 in this map, 2 in the survey.
  A limit of 27 is enough to match the survey.
  No route to a gateway: 7 (Mas Nou), 8 (Mas Vell), 9 (Ermita).
  Losing node 3 (Tona) cuts off 1 in this map, 1 in the survey.
    4 (Seva)
  Losing link 3-4 cuts off 1 in this map, 1 in the survey.
    4 (Seva)

  Nothing was left out.

  """

test "nodes that never had a route to a gateway are named once" with scenarios {
  with_tool(() => {
    write_file("apart", apart)
    expect run_command("write apart --limit 100 --out map --gateway 3 --gateway 1 --gateway 3")
      == CommandResult { stdout: apart_report }
  })
}

const two_ends = """
  node 1 Gurb
  node 2 Vic
  node 3 Tona
  node 4 Seva
  link 1 2 90
  link 2 3 90
  link 3 4 90
  link 1 3 70
  link 2 4 60
  link 4 1 20

  """

const two_ends_report = """
  Wrote 27 bytes: 3 skeleton links, 1 bypass and 0 spares.

               links  separate parts  single points of failure
  Survey           6               1                         0
  This map         4               1                         0
  Old writer       4               1                         2

  Exposure: 0 in this map, 0 in the survey.
  A limit of 22 is enough to match the survey.

  The frame is full, which leaves out 2 links:
  1-3, Gurb to Tona, quality 70
    Spare: no single failure separates its ends in this map.
  2-4, Vic to Seva, quality 60
    Spare: no single failure separates its ends in this map.

  """

test "the suggested limit may be below the given one" with scenarios {
  with_tool(() => {
    write_file("line", two_ends)
    expect run_command("write line --limit 27 --out map --gateway 1 --gateway 4")
      == CommandResult { stdout: two_ends_report }
  })
}

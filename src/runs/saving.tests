// What's left on the disk, and the exit code, when a run is refused, fails or overlaps another.
import server/scenarios { CommandResult, read_file_bytes, run_command, write_file }
import /src/legacy { Legacy }
import /src/main { failed, town, town_links, with_tool }

test "a refusal leaves the earlier frame alone" with scenarios {
  with_tool(() => {
    expect run_command("write town -l 21 -o earlier")
      == failed(1, "refused: a connected map takes 22 bytes (3 links), and the limit is 21")
    expect scenarios.read_file("earlier") == "a frame"
  })
}

test "each other failure has its message and exit code" with scenarios {
  with_tool(() => {
    write_file("typo", "node 1 Gurb\nlink 1 2 50\n")
    expect run_command("write typo -l 99 -o map")
      == failed(2, "line 2: the link names a node that isn't listed above it")
    expect run_command("write x -l 99 -o map") == failed(2, "\"x\": no such file or folder")
    expect run_command("write town -l 99 -o ./town") == failed(2, "--out is the survey itself")
    expect run_command("write town -l 99 -o x/map")
      == failed(3, "\"x/map\": no such file or folder")
    expect run_command("read town") == failed(1, "the old decoder refused it: it isn't a map frame")
    expect run_command("write town -l -1 -o map").exit_code == 2
    expect scenarios.read_file("town") == town and read_file_bytes("map") is none
  })
}

test "whatever fails, the file is the earlier frame or the new one" with scenarios {
  with_tool(() => scenarios.check_all_or_nothing("write town -l 22 -o earlier"))
}

test "two runs at once act as if one ran after the other" with scenarios {
  with_tool(() => {
    scenarios.check_concurrent(
      "write town -l 22 -o map",
      each("write town -l 27 -o map", "read map"),
    )
  })
}

fn run_without_output(arguments: Str) -> CommandResult {
  running = scenarios.start_command(arguments)
  running.close_output()
  exit_code = running.wait_for_exit(10s) else panic("it never ended")
  CommandResult { exit_code, stderr: running.stderr() }
}

test "when nothing can be printed, the exit code says whether the map was replaced" with scenarios {
  reason = "\"standard output\": it's closed"
  with_tool(() => {
    expect run_without_output("write town -l 27 -o missing/map")
      == failed(3, "\"missing/map\": no such file or folder")
    expect run_without_output("write town -l 27 -o earlier")
      == failed(4, "the frame was saved, but the report is incomplete: {reason}")
    expect read_file_bytes("earlier") == Legacy.encode(town_links, 27)
    expect run_without_output("read earlier") == failed(3, "the output is incomplete: {reason}")
  })
}

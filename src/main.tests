// Helpers for the tests in runs/, which run the real main on a simulated machine.
import server/scenarios { CommandResult }
import ./model { link }

// README.md's first example: a triangle, and a farm that the old writer would drop first.
pub const town: Str = embed "../examples/town.survey"

pub const town_links = [link(1, 2, 90), link(2, 3, 40), link(3, 1, 80), link(3, 4, 60)]

pub const osona: [u8] = embed "../examples/osona.survey"

// The machine has the town's survey, and a file that stands for the last good frame.
pub fn with_tool(scene: fn()) {
  scenarios.run(main, autostart: false, files: [("town", town), ("earlier", "a frame")], scene)
}

pub fn failed(exit_code: Int, message: Str) -> CommandResult {
  CommandResult { exit_code, stderr: "meshmap: {message}\n" }
}

pub fn cut_short(line: Int) -> CommandResult {
  failed(2, "line {line}: it has no line ending, so the survey may be cut short")
}

// Reads a command's input, and checks that `--out` is safe to write.
import io
import ./failure { Failure }

pub fn read_file(path: Path) -> List<u8> {
  io.read(path) catch e { fail Failure { trouble: :bad_input, message: "{e}" } }
}

// The frame needs a file to itself, unless it's being thrown away.
pub fn check_out(out: Path, survey_path: Path) {
  claim if fails failure { failure.trouble is :bad_input | :frame_not_saved }

  if is_same_file(out, "/dev/null") { return }
  if is_same_file(out, survey_path) {
    fail Failure { trouble: :bad_input, message: "--out is the survey itself" }
  }

  if is_standard_output(out) {
    fail Failure { trouble: :bad_input, message: "--out is standard output, where the report goes" }
  }
}

// /dev/tty stands for the terminal, but is a device of its own.
fn is_standard_output(out: Path) -> Bool {
  is_same_file(out, "/dev/stdout")
    or (Terminal.is_terminal(:output) and is_same_file(out, "/dev/tty"))
}

fn is_same_file(out: Path, other: Path) -> Bool {
  io.is_same_file(out, other) catch e { fail Failure { trouble: :frame_not_saved, message: "{e}" } }
}

// `meshmap read`, which lists a frame's links as the old decoder reads them.
import io
import ./failure { Failure }
import ./file_access
import ./legacy { Legacy }
import ./old_code

pub fn run(path: Path) {
  contents = file_access.read_file(path)
  old_code.check_file_size_limit()
  links = Legacy.decode(contents) catch damage {
    fail Failure { trouble: :refused, message: "the old decoder refused it: {damage.message}" }
  }

  text = links.map(link => "link {link.a} {link.b} {link.quality}\n").join("")
  io.write_stdout(text) catch e {
    fail Failure { trouble: :links_not_printed, message: "the output is incomplete: {e}" }
  }
}

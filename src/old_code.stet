// Calls the old C code for `write`, and checks that its sandbox can run.
import unix
import ./failure { Failure }
import ./frame
import ./legacy { Legacy }
import ./network { Link }

// A call of the old code panics if its sandbox can't make its file, so this has to come first.
pub fn check_file_size_limit() {
  claim fails == any unix.Process.resource_limit(resource) returned :ok(allowed, _) {
    resource is :file_size and allowed < legacy.sandbox_file_bytes
  }

  needed = legacy.sandbox_file_bytes
  if unix.Process.resource_limit(:file_size) is :ok(allowed, _) and allowed < needed {
    message = "the limit on file size (ulimit -f) is {allowed} bytes, "
      + "and the old decoder's sandbox needs {needed}"
    fail Failure { trouble: :no_room_for_sandbox, message }
  }
}

// Panics unless the old decoder reads the new frame as this map. If all of the survey's links fit,
// the frame also has to be the old writer's.
pub fn check_frame(bytes: [u8], map: [Link], links: [Link], limit: u16) {
  decoded = Legacy.decode(bytes) catch damage {
    panic("the old decoder refused the new frame: {damage.message}")
  }

  if decoded != map { panic("the old decoder read other links than were chosen") }
  if frame.size_for(links.size) <= limit and old_frame(links, limit) != bytes {
    panic("every link fits, but the frame isn't the old writer's")
  }
}

fn old_frame(links: [Link], limit: u16) -> List<u8> {
  Legacy.encode(links, limit) catch _ { panic("the old writer has no room where the new one has") }
}

// The links that the old writer would have sent.
pub fn old_map(links: [Link], limit: u16) -> List<Link> {
  map = Legacy.decode(old_frame(links, limit)) catch damage {
    panic("the old decoder refused the old writer's frame: {damage.message}")
  }

  if not links.starts_with(map) { panic("the old writer sent other links than the first ones") }
  map
}

import sim
import system { FakeDisk }
import tasks
import unix { FakeProcess }
import ./main { town_links }

expect refusal(plan.TooSmall { skeleton_size: 13_106 }, 100).message
  == "refused: a connected map takes 65537 bytes (13,106 links), and no frame can be over 65535"

test "nothing is written if the old code disagrees"
    with Fs, Disk, FileInfo, FileControl = FakeDisk.new(), unix.Process = FakeProcess.new() {
  if each(true, false) {
    Legacy.decode.answer_next(copy town_links[..3])
  } else {
    Legacy.encode.answer_next([0])
  }

  sim.allow_panics(1)
  expect tasks.isolated(
    () => write_map(town_links, Settings { limit: 27 }, "map")
  ) fails tasks.StopReport { .. }
  expect Fs.files.is_empty()
}

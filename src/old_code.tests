import sim
import tasks
import ./main { town_links }

test "the old writer's map isn't measured unless it's the survey's first links" {
  Legacy.decode.answer_next([town_links[0], town_links[0]])
  sim.allow_panics(1)
  expect tasks.isolated(() => old_map(town_links, 17)) fails tasks.StopReport { .. }
}

test "a system that can't give its limit on file size doesn't stop a run" {
  unix.Process.resource_limit.answer_next(:failed(:unsupported))
  check_file_size_limit()
}

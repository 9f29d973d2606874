import sim
import tasks

test "the old writer's map isn't measured unless it's the survey's first links" {
  links = [Link { a: 1, b: 2, quality: 90 }, Link { a: 2, b: 3, quality: 40 }]
  Legacy.decode.answer_next([links[0], links[0]])
  sim.allow_panics(1)
  expect tasks.isolated(() => old_map(links, 17)) fails tasks.StopReport { .. }
}

test "a system that can't give its limit on file size doesn't stop a run" {
  unix.Process.resource_limit.answer_next(:failed(:unsupported))
  check_file_size_limit()
}

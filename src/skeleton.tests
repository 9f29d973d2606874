import ./model { link }

expect find([]).is_empty()

test "a loop loses its worst link" {
  links = [link(1, 2, 10), link(2, 3, 90), link(3, 1, 80)]
  expect find(links) == links[1..]
}

test "a tie goes to the earlier link, and each island gets a skeleton" {
  expect find(model.links_between([(1, 2), (2, 3), (3, 1), (0, 65_535)]))
    == model.links_between([(1, 2), (2, 3), (0, 65_535)])
}

fn size_then_weakness(links: [Link]) -> (Int, Int) {
  (links.size, -links.sum(link => Int(link.quality)))
}

test "no connecting map is smaller, or as small and better" (seed: u64) {
  links = model.random_links(seed, 6, 8)
  chosen = find(links)
  expect chosen == links.filter(link => chosen.has(link))
  expect model.connects(chosen, links)
  expect size_then_weakness(chosen) == model.connecting_maps(links).map(size_then_weakness).min()
}

import ./legacy { Legacy }

expect capacity(6) is none
expect capacity(7) == 0 and capacity(11) == 0 and capacity(12) == 1
expect capacity(65_535) == 13_105

test "the bytes are the old writer's" (links: List<Link>) {
  expect encode(links) == Legacy.encode(links, 65_535)
}

test "the largest frame is the old writer's too" {
  links = List.filled_by(13_105, i => Link { a: u16(i), b: u16(65_535 - i), quality: 100 })
  expect encode(links) == Legacy.encode(links, 65_535)
}

test "the old writer finds room for as many links" {
  limit = u16(each(7..40))
  links = List.filled(10, Link { a: 1, b: 2, quality: 50 })
  expect capacity(limit) == Legacy.decode(Legacy.encode(links, limit)).size
}

// These tests call the real C code. The checksums in them come from Python's binascii.crc_hqx.
import codec

fn from_hex(digits: Str) -> List<u8> {
  codec.from_hex(digits.replace(" ", "")) else panic("the test has a bad digit")
}

const two_links = [Link { a: 1, b: 258, quality: 90 }, Link { a: 258, b: 65_535, quality: 1 }]
const two_link_frame = "4d42 01 0011  0001 0102 5a  0102 ffff 01  c2aa"

test "a frame is laid out as beacon.h says" {
  expect Legacy.encode(two_links, 17) == from_hex(two_link_frame)
  expect Legacy.decode(from_hex(two_link_frame)) == two_links
}

test "the old writer drops whichever links come last" {
  expect Legacy.encode(two_links, each(12, 16)) == from_hex("4d42 01 000c  0001 0102 5a  12cf")
  expect Legacy.encode(two_links, each(7, 11)) == from_hex("4d42 01 0007  e53d")
}

test "the old writer needs room for an empty map" {
  expect Legacy.encode([], each(0, 6)) fails NoRoom {}
}

test "the largest frame holds 13,105 links" {
  frame = Legacy.encode(List.filled(20_000, two_links[0]), 65_535)
  expect frame.size == 65_532
  expect Legacy.decode(frame) == List.filled(13_105, two_links[0])
}

test "the decoder reads back what the old writer kept" (links: List<Link>, room: u8) {
  frame = Legacy.encode(links, 7 + 5 * u16(room))
  expect Legacy.decode(frame) == links.first_items(room)
}

test "the decoder names each kind of damage" {
  expect Legacy.decode([]) fails :not_a_frame
  expect Legacy.decode("node 1 Gurb") fails :not_a_frame
  expect Legacy.decode(from_hex("4d42 02 0007  e53d")) fails :bad_version
  expect Legacy.decode(from_hex("4d42 01 0007  e53d 00")) fails :bad_size
  expect Legacy.decode(from_hex("4d42 01 0008  00  80b5")) fails :bad_size
  expect Legacy.decode(from_hex("4d42 01 0007  e53e")) fails :bad_checksum
  expect Legacy.decode(from_hex("4d42 01 000c  0001 0001 5a  70ac")) fails :bad_link
  expect Legacy.decode(from_hex("4d42 01 000c  0001 0002 00  de40")) fails :bad_link
  expect Legacy.decode(from_hex("4d42 01 000c  0001 0002 65  e243")) fails :bad_link
}

test "the decoder refuses a frame with any bit flipped, or cut anywhere" {
  var frame = from_hex(two_link_frame)
  at = each(0..17)
  expect Legacy.decode(frame[..at]) fails _
  frame[at] ^= u8(1) << each(0..8)
  expect Legacy.decode(frame) fails _
}

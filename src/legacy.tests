// These tests call the real C code. The checksums in them come from Python's binascii.crc_hqx.
import codec
import crc

fn from_hex(digits: Str) -> List<u8> {
  codec.from_hex(digits.replace(" ", "")) else panic("the test has a bad digit")
}

const two_links = [Link { a: 1, b: 258, quality: 90 }, Link { a: 258, b: 65_535, quality: 1 }]
const two_link_frame = "4d42 01 0011  0001 0102 5a  0102 ffff 01  c2aa"

test "a frame is laid out as beacon.h says" {
  expect Legacy.encode(two_links, 17) == from_hex(two_link_frame)
  expect Legacy.decode(from_hex(two_link_frame)) == two_links
}

test "the old writer drops whichever links come last" {
  expect Legacy.encode(two_links, each(12, 16)) == from_hex("4d42 01 000c  0001 0102 5a  12cf")
  expect Legacy.encode(two_links, each(7, 11)) == from_hex("4d42 01 0007  e53d")
}

test "the old writer needs room for an empty map" {
  expect Legacy.encode([], each(0, 6)) fails NoRoom {}
}

test "the largest frame holds 13,105 links" {
  frame = Legacy.encode(List.filled(20_000, two_links[0]), 65_535)
  expect frame.size == 65_532
  expect Legacy.decode(frame) == List.filled(13_105, two_links[0])
}

test "the decoder reads back what the old writer kept" (links: List<Link>, room: u8) {
  frame = Legacy.encode(links, 7 + 5 * u16(room))
  expect Legacy.decode(frame) == links.first_items(room)
}

test "the decoder names each kind of damage" {
  expect Legacy.decode([]) fails :not_a_frame
  expect Legacy.decode("node 1 Gurb") fails :not_a_frame
  expect Legacy.decode(from_hex("4d42 02 0007  e53d")) fails :bad_version
  expect Legacy.decode(from_hex("4d42 01 0007  e53d 00")) fails :bad_size
  expect Legacy.decode(from_hex("4d42 01 0008  00  80b5")) fails :bad_size
  expect Legacy.decode(from_hex("4d42 01 0007  e53e")) fails :bad_checksum
  expect Legacy.decode(from_hex("4d42 01 000c  0001 0001 5a  70ac")) fails :bad_link
  expect Legacy.decode(from_hex("4d42 01 000c  0001 0002 00  de40")) fails :bad_link
  expect Legacy.decode(from_hex("4d42 01 000c  0001 0002 65  e243")) fails :bad_link
}

test "the decoder refuses a frame with any bit flipped, or cut anywhere" {
  var frame = from_hex(two_link_frame)
  at = each(0..17)
  expect Legacy.decode(frame[..at]) fails _
  frame[at] ^= u8(1) << each(0..8)
  expect Legacy.decode(frame) fails _
}

const ccitt = crc.HighCrc.of(0x1021, 16)

fn checksum(bytes: [u8]) -> u16 { u16(ccitt.update_raw(0xffff, bytes)) }

// A right header and checksum around any contents.
fn sealed(contents: [u8]) -> List<u8> {
  var frame = concat(["MB", [1], u16(contents.size + 7).be_bytes(), contents])
  frame.put_be16(checksum(frame))
  frame
}

type Reading = links(List<Link>) | refused(Damage)

// What beacon.h says that these bytes are. If there are several faults, the first one is named.
fn expected_reading(frame: [u8]) -> Reading {
  if not frame.starts_with("MB") { return :refused(:not_a_frame) }
  if frame.size < 7 { return :refused(:bad_size) }
  if frame[2] != 1 { return :refused(:bad_version) }

  end = frame.size - 2
  if frame.be16(3) != u16.of(frame.size) or end % 5 != 0 { return :refused(:bad_size) }
  if frame.be16(end) != checksum(frame[..end]) { return :refused(:bad_checksum) }

  var links = List<Link>()
  for bytes in frame[5..end].chunks(5) {
    (a, b) = (256 * u16(bytes[0]) + bytes[1], 256 * u16(bytes[2]) + bytes[3])
    if a == b or not (1 <= bytes[4] <= 100) { return :refused(:bad_link) }
    links.push(Link { a, b, quality: bytes[4] })
  }

  :links(links)
}

fn reading(frame: [u8]) -> Reading {
  :links(Legacy.decode(frame) catch damage { return :refused(damage) })
}

test "any bytes are read as beacon.h says" (bytes: List<u8>) {
  frame = concat([each("", "MB", "MB\x01"), bytes])
  expect reading(frame) == expected_reading(frame)
}

test "any contents with a right size and checksum are read as beacon.h says" (contents: List<u8>) {
  frame = sealed(each(contents[..], contents[..contents.size - contents.size % 5]))
  expect reading(frame) == expected_reading(frame)
}

test "one unchecked link among good ones decides whether a frame is read" (
  before: List<Link>,
  a: u16,
  b: u16,
  quality: u8,
  after: List<Link>,
) {
  other_end = each(a, b)
  drawn = concat([a.be_bytes(), other_end.be_bytes(), [quality]])
  frame = sealed(contents_for(before) + drawn + contents_for(after))
  if a != other_end and 1 <= quality <= 100 {
    expect Legacy.decode(frame) == before + [Link { a, b: other_end, quality }] + after
  } else {
    expect Legacy.decode(frame) fails :bad_link
  }
}

fn contents_for(links: [Link]) -> List<u8> {
  links.flat_map(link => concat([link.a.be_bytes(), link.b.be_bytes(), [link.quality]]))
}

test "a file that's too long is refused, even if its size is right in 16 bits" {
  var frame = concat(["MB", [1, 0, 1], contents_for(List.filled(13_106, two_links[0]))])
  frame.put_be16(checksum(frame))
  expect frame.size == 65_537
  expect Legacy.decode(frame) fails :bad_size
}

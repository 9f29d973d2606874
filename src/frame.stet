// Writes a frame in the old writer's format, which legacy/beacon.h describes.
import crc
import ./network { Link }

const version: u8 = 1
const header_bytes = 5
const link_bytes = 5
const checksum_bytes = 2
const ccitt = crc.HighCrc.of(0x1021, 16)

// A frame states its own size in 16 bits.
pub const max_bytes = 65_535

pub fn size_for(link_count: Size) -> Int {
  claim result == 7 + 5 * link_count  // Other claims call this, so it's tied to beacon.h here.

  header_bytes + link_bytes * link_count + checksum_bytes
}

// How many links fit in `limit` bytes, or none if not even an empty map does.
pub fn capacity(limit: u16) -> Size? {
  claim every count: Size {
    (size_for(count) <= limit) == (result is some(room) and count <= room)
  }

  if limit < size_for(0) { return none }
  (Int(limit) - size_for(0)) / link_bytes
}

// The frame's links are exactly these, in this order. The numbers come from beacon.h.
pub spec fn holds(frame: [u8], links: [Link]) -> Bool {
  frame.size == 7 + 5 * links.size and every i, link in links { has_at(frame, 5 + 5 * i, link) }
}

spec fn has_at(bytes: [u8], at: Int, link: Link) -> Bool {
  0 <= at <= bytes.size - 5
    and 256 * Int(bytes[at]) + bytes[at + 1] == link.a
    and 256 * Int(bytes[at + 2]) + bytes[at + 3] == link.b
    and bytes[at + 4] == link.quality
}

pub fn encode(links: [Link]) -> List<u8> {
  require size_for(links.size) <= max_bytes
  claim holds(result, links)

  var frame: List<u8> = ['M', 'B', version]
  frame.put_be16(u16(size_for(links.size)))
  for link in links {
    frame.put_be16(link.a)
    frame.put_be16(link.b)
    frame.push(link.quality)
  }

  frame.put_be16(u16(ccitt.update_raw(0xffff, frame)))
  frame
}

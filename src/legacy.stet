// The old writer and decoder, which are the C code in legacy/. legacy.c answers the port.
import ./network { Link }

// The sandbox passes each call through a file in memory of this size, however large the call is.
// Stet doesn't document that, so it's measured, and test/file_size.sh checks that it's enough.
pub const sandbox_file_bytes = 516 * 1024

pub table Damage | message: Str {
  not_a_frame    | "it isn't a map frame"
  bad_version    | "its version is unknown"
  bad_size       | "its size is wrong"
  bad_checksum   | "its checksum is wrong"
  bad_link       | "it has an impossible link"
}

// Not even an empty map fits.
pub data NoRoom {}

pub port Legacy {
  // Writes as many of the links as fit in `limit` bytes, and drops whichever come last.
  encode(links: [Link], limit: u16) readonly -> List<u8> fails NoRoom
  decode(frame: [u8]) readonly -> List<Link> fails Damage
}

// Gives the C code drawn frames and links, in buffers of exactly their size. What it should answer
// is tested in src/legacy.tests. The checks here only show that the deep paths were reached.
#include <assert.h>
#include <string.h>
#include "legacy.c"

// A fixed sequence (xorshift), so that a failure repeats.
static size_t below(size_t bound) {
  static uint64_t state = 0x9e3779b97f4a7c15;
  state ^= state << 13;
  state ^= state >> 7;
  state ^= state << 17;
  return state % bound;
}

static Link draw_link(void) {
  uint16_t a = below(65536);
  return (Link){.a = a, .b = a + 1 + below(65535), .quality = 1 + below(100)};
}

static void put16(uint8_t *at, uint16_t value) {
  at[0] = value >> 8;
  at[1] = value;
}

// Puts a right header and checksum around whatever the frame holds.
static void seal(uint8_t *frame, size_t size) {
  memcpy(frame, "MB\1", 3);
  put16(frame + 3, size);
  uint16_t crc = 0xffff;
  for (size_t bit = 0; bit < 8 * (size - 2); bit++) {
    bool differs = (crc >> 15) != (frame[bit / 8] >> (7 - bit % 8) & 1);
    crc = crc << 1 ^ (differs ? 0x1021 : 0);
  }
  put16(frame + size - 2, crc);
}

static Bytes encoded;
static LinkList decoded;
static StetOutcome keep_frame(Bytes frame) { return encoded = frame, (StetOutcome){true}; }
static StetOutcome keep_links(LinkList links) { return decoded = links, (StetOutcome){true}; }

static long statuses[BEACON_BAD_LINK + 1];

// Decodes through the glue, and then directly, with room for about as many links as there are.
static bool decode(const uint8_t *bytes, size_t size) {
  uint8_t *frame = memcpy(stet_allocate(size), bytes, size);
  bool is_read = legacy_decode((Bytes){frame, size}, keep_links).is_ok;

  size_t room = size / 5 - below(size < 10 ? 1 : 3), count;
  struct beacon_link *links = stet_allocate(room * sizeof *links);
  statuses[beacon_decode(frame, size, links, room, &count)]++;
  return is_read;
}

static void try_size(size_t size) {
  uint8_t *frame = stet_allocate(size);
  for (size_t at = 0; at < size; at++) frame[at] = below(256);
  decode(frame, size);
  if (size >= 7) {
    if (below(2)) {
      for (size_t at = 9; at < size; at += 5) frame[at] = 1 + below(100);
    }

    seal(frame, size);
    decode(frame, size);
    decode(frame, below(size));
    frame[below(size)] = below(256);
    decode(frame, size);
  }

  free_allocations();
}

static void try_round_trip(size_t count, uint16_t limit) {
  Link *links = stet_allocate(count * sizeof *links);
  for (size_t i = 0; i < count; i++) links[i] = draw_link();
  bool is_written = legacy_encode((LinkList){links, count}, limit, keep_frame).is_ok;
  assert(is_written == (limit >= 7));
  if (is_written) {
    size_t room = (limit - 7) / 5;
    assert(decode(encoded.data, encoded.size));
    assert(decoded.size == (count < room ? count : room));
  }

  free_allocations();
}

int main(void) {
  for (int round = 0; round < 20; round++) {
    for (size_t size = 0; size <= 100; size++) try_size(size);
  }

  for (size_t size = 65525; size <= 65550; size++) try_size(size);
  for (int round = 0; round < 100; round++) try_size(7 + 5 * below(14000));

  for (size_t count = 0; count <= 12; count++) {
    for (uint16_t limit = 0; limit <= 70; limit++) try_round_trip(count, limit);
  }

  for (size_t count = 13104; count <= 13107; count++) {
    for (size_t limit = 65526; limit <= 65535; limit++) try_round_trip(count, limit);
  }

  for (int status = BEACON_OK; status <= BEACON_BAD_LINK; status++) assert(statuses[status] > 0);
  return 0;
}

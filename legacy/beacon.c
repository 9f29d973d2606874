#include "beacon.h"

#define VERSION 1

static void put16(uint8_t *at, uint16_t value) {
  at[0] = (uint8_t)(value >> 8);
  at[1] = (uint8_t)value;
}

static uint16_t get16(const uint8_t *at) { return (uint16_t)(at[0] << 8 | at[1]); }

static uint16_t checksum(const uint8_t *bytes, size_t size) {
  uint16_t crc = 0xffff;
  for (size_t i = 0; i < size; i++) {
    crc ^= (uint16_t)(bytes[i] << 8);
    for (int bit = 0; bit < 8; bit++) crc = (uint16_t)(crc & 0x8000 ? crc << 1 ^ 0x1021 : crc << 1);
  }
  return crc;
}

static int is_valid(struct beacon_link link) {
  return link.a != link.b && link.quality >= 1 && link.quality <= 100;
}

enum beacon_status beacon_encode(const struct beacon_link *links, size_t count, uint8_t *frame,
                                 size_t limit, size_t *size) {
  if (limit < BEACON_EMPTY_BYTES) return BEACON_NO_ROOM;
  if (limit > BEACON_MAX_BYTES) limit = BEACON_MAX_BYTES;

  size_t at = BEACON_HEADER_BYTES;
  for (size_t i = 0; i < count; i++) {
    if (at + BEACON_LINK_BYTES + BEACON_CHECKSUM_BYTES > limit) break; /* The rest are dropped. */
    if (!is_valid(links[i])) return BEACON_BAD_LINK;
    put16(frame + at, links[i].a);
    put16(frame + at + 2, links[i].b);
    frame[at + 4] = links[i].quality;
    at += BEACON_LINK_BYTES;
  }

  *size = at + BEACON_CHECKSUM_BYTES;
  frame[0] = 'M';
  frame[1] = 'B';
  frame[2] = VERSION;
  put16(frame + 3, (uint16_t)*size);
  put16(frame + at, checksum(frame, at));
  return BEACON_OK;
}

enum beacon_status beacon_decode(const uint8_t *frame, size_t size, struct beacon_link *links,
                                 size_t room, size_t *count) {
  if (size < 2 || frame[0] != 'M' || frame[1] != 'B') return BEACON_NOT_A_FRAME;
  if (size < BEACON_EMPTY_BYTES) return BEACON_BAD_SIZE;
  if (frame[2] != VERSION) return BEACON_BAD_VERSION;
  if (get16(frame + 3) != size) return BEACON_BAD_SIZE;
  if ((size - BEACON_EMPTY_BYTES) % BEACON_LINK_BYTES != 0) return BEACON_BAD_SIZE;

  size_t end = size - BEACON_CHECKSUM_BYTES;
  if (get16(frame + end) != checksum(frame, end)) return BEACON_BAD_CHECKSUM;

  size_t found = (size - BEACON_EMPTY_BYTES) / BEACON_LINK_BYTES;
  if (found > room) return BEACON_NO_ROOM;
  for (size_t i = 0; i < found; i++) {
    const uint8_t *at = frame + BEACON_HEADER_BYTES + i * BEACON_LINK_BYTES;
    links[i] = (struct beacon_link){.a = get16(at), .b = get16(at + 2), .quality = at[4]};
    if (!is_valid(links[i])) return BEACON_BAD_LINK;
  }

  *count = found;
  return BEACON_OK;
}

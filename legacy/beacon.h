/* The map beacon's frame, as the rooftop nodes write and read it.
 *
 * Numbers are big-endian.
 *
 *   bytes  field
 *   2      "MB"
 *   1      version, which is 1
 *   2      the size of the whole frame, in bytes
 *   5 * n  the links, each as: one node (2), the other node (2), quality (1)
 *   2      CRC-16/CCITT-FALSE of all the bytes before it
 *
 * A link works in both directions, and joins two different nodes. Its quality is the percentage of
 * probes that got through, from 1 to 100.
 *
 * Nothing here allocates or keeps state.
 */
#ifndef BEACON_H
#define BEACON_H

#include <stddef.h>
#include <stdint.h>

#define BEACON_HEADER_BYTES 5
#define BEACON_LINK_BYTES 5
#define BEACON_CHECKSUM_BYTES 2
#define BEACON_EMPTY_BYTES (BEACON_HEADER_BYTES + BEACON_CHECKSUM_BYTES)
#define BEACON_MAX_BYTES 65535
#define BEACON_MAX_LINKS ((BEACON_MAX_BYTES - BEACON_EMPTY_BYTES) / BEACON_LINK_BYTES)

struct beacon_link {
  uint16_t a, b;
  uint8_t quality;
};

enum beacon_status {
  BEACON_OK,
  BEACON_NO_ROOM, /* The caller's buffer is too small. */
  BEACON_NOT_A_FRAME,
  BEACON_BAD_VERSION,
  BEACON_BAD_SIZE,
  BEACON_BAD_CHECKSUM,
  BEACON_BAD_LINK,
};

/* Writes a frame of at most `limit` bytes, and sets *size. The links go in the order given, and
 * those that don't fit are silently dropped. BEACON_NO_ROOM means that not even an empty map fits. */
enum beacon_status beacon_encode(const struct beacon_link *links, size_t count, uint8_t *frame,
                                 size_t limit, size_t *size);

/* Reads a frame's links into `links`, which has space for `room` of them, and sets *count. */
enum beacon_status beacon_decode(const uint8_t *frame, size_t size, struct beacon_link *links,
                                 size_t room, size_t *count);

#endif

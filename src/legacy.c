// The C side of legacy.stet, which passes each call on to the old module.
// files: legacy
// cc: -Ilegacy legacy/beacon.c
#include "beacon.h"
#include "stet.h"

static StetOutcome legacy_encode(LinkList links, uint16_t limit, StetOutcome ok(Bytes result)) {
  struct beacon_link *given = stet_allocate(links.size * sizeof *given);
  for (size_t i = 0; i < links.size; i++) {
    Link link = links.data[i];
    given[i] = (struct beacon_link){.a = link.a, .b = link.b, .quality = link.quality};
  }

  uint8_t *frame = stet_allocate(limit);
  size_t size;
  switch (beacon_encode(given, links.size, frame, limit, &size)) {
    case BEACON_OK: return ok((Bytes){frame, size});
    case BEACON_NO_ROOM: return fail_with_NoRoom((NoRoom){0});
    default: return stet_fail("the old writer refused a valid link");
  }
}

static StetOutcome legacy_decode(Bytes frame, StetOutcome ok(LinkList result)) {
  struct beacon_link *found = stet_allocate(BEACON_MAX_LINKS * sizeof *found);
  size_t count;
  switch (beacon_decode(frame.data, frame.size, found, BEACON_MAX_LINKS, &count)) {
    case BEACON_OK: break;
    case BEACON_NOT_A_FRAME: return fail_with_Damage(Damage_not_a_frame);
    case BEACON_BAD_VERSION: return fail_with_Damage(Damage_bad_version);
    case BEACON_BAD_SIZE: return fail_with_Damage(Damage_bad_size);
    case BEACON_BAD_CHECKSUM: return fail_with_Damage(Damage_bad_checksum);
    case BEACON_BAD_LINK: return fail_with_Damage(Damage_bad_link);
    case BEACON_NO_ROOM: return stet_fail("a frame has more links than its format allows");
  }

  LinkList links = {0};
  for (size_t i = 0; i < count; i++) {
    stet_push(&links, (Link){.a = found[i].a, .b = found[i].b, .quality = found[i].quality});
  }
  return ok(links);
}

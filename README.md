# Mesh Map Beacon Writer
The rooftop nodes of a community network share a map that has to fit in one small frame. The old C
writer, in legacy/, drops whichever links come last, which can cut off whole villages. `meshmap`
writes the same format, but chooses its links in this order:

1. **The skeleton:** the fewest links that connect all that the survey does, with the best quality.
   If that doesn't fit, nothing is written.
2. **Bypasses:** one at a time, the link that goes around the most single points of failure. Those
   are the nodes and links whose loss alone would split the map.
3. **Spares:** the best of the rest.

The choice of bypasses is greedy, so another map of the same size may have fewer points of failure.

## Running it
Build it with `stet build`, which needs a C compiler. The program is tmp/main, and needs the folder
tmp/main.foreign beside it.

    $ tmp/main write examples/osona.survey --limit 92 --out tmp/osona.frame
    Wrote 92 bytes: 14 skeleton links, 3 bypasses and 0 spares.

                 links  separate parts  single points of failure
    Survey          23               1                         0
    This map        17               1                         1
    Old writer      17               4                         4

    The frame is full, which leaves out 6 links:
    102-103, Vic hospital to Vic estació, quality 91
      No room: it would bypass node 101 (Vic campanar).
    102-104, Vic hospital to Vic universitat, quality 84
      No room: it would bypass node 101 (Vic campanar).
    201-203, Gurb dipòsit to Gurb ajuntament, quality 90
      Spare: no single failure separates its ends in this map.
    …

    $ tmp/main read tmp/osona.frame
    link 101 102 98
    link 101 103 96
    …

    $ tmp/main write examples/osona.survey --limit 76 --out tmp/osona.frame
    meshmap: refused: a connected map takes 77 bytes (14 links), and the limit is 76

A survey has lines of `node NUMBER NAME` and `link NODE NODE QUALITY`, and `#` starts a comment. A
node's number is from 0 to 65535, and a link's quality from 1 to 100. A frame takes 7 bytes, and 5
more for each link, up to 65,535 in all. legacy/beacon.h has its layout.

The exit code is 1 if the limit is too small or `read` is given a damaged frame, 2 for a mistake in
the survey or the command line or a file that can't be read, and 3 if output can't be written.

## How sure it is
**Proved,** for whatever links were read from the survey:
- A saved frame is never over the limit.
- Each link in its bytes is one of the survey's, unchanged.
- Nodes that are connected in the survey are connected by those links.
- If every link fits, the limit isn't refused, and all are chosen, in the survey's order.
- No link is left out while there's room for one more.

**Checked on every run,** by the C code in a sandbox, and it's proved that no save skips this:
- The old decoder reads the frame back as the links that were chosen.
- If every link fits, the bytes are the old writer's.

If either check fails, the program panics and writes nothing.

**Only tested:**
- Against a slow model, on small networks: that a limit is refused only if no connected map fits,
  that the skeleton has the best quality, which bypasses are chosen, that they come before spares,
  the count of single points of failure, and the reason for each omission.
- Reading the survey and the command line, the frame's header and checksum, the rest of the report,
  and the C code itself.
- That a crash or a failing disk leaves the earlier frame or the new one.

A survey of 10,000 nodes and 200,000 links takes under a second. Time grows with the length of the
map's routes, so with as many links across a single chain of 13,106 nodes, it takes about 35 seconds.

# Mesh Map Beacon Writer
The rooftop nodes of a community network share a map that has to fit in one small frame. The old C
writer, in legacy/, drops whichever links come last, which can cut off whole villages. `meshmap`
writes the same format, but chooses its links in this order:

1. **The skeleton:** the fewest links that connect all that the survey does, with the best quality.
   If that doesn't fit, nothing is written.
2. **Bypasses:** one at a time, the link that goes around the most single points of failure. Those
   are the nodes and links whose loss alone would split the map. If you name gateways, the links
   that protect the routes to them come first. If you say which links are poor, those come last.
3. **Spares:** the best of the rest.

A link that's been chosen is never taken back, even if later ones do its job. So another map of the
same size often has fewer points of failure, and the old writer's may be one.

## Running it
Build it with `stet build`, which needs a C compiler. The program is tmp/main, and needs the folder
tmp/main.foreign beside it.

    $ tmp/main write examples/osona.survey --limit 92 --out tmp/osona.frame
    Wrote 92 bytes: 14 skeleton links, 3 bypasses and 0 spares.

                 links  separate parts  single points of failure
    Survey          23               1                         0
    This map        17               1                         1
    Old writer      17               4                         4

    The frame is full, which leaves out 6 links:
    102-103, Vic hospital to Vic estació, quality 91
      No room: it would bypass node 101 (Vic campanar).
    102-104, Vic hospital to Vic universitat, quality 84
      No room: it would bypass node 101 (Vic campanar).
    201-203, Gurb dipòsit to Gurb ajuntament, quality 90
      Spare: no single failure separates its ends in this map.
    …

    $ tmp/main read tmp/osona.frame
    link 101 102 98
    link 101 103 96
    …

    $ tmp/main write examples/osona.survey --limit 76 --out tmp/osona.frame
    meshmap: refused: a connected map takes 77 bytes (14 links), and the limit is 76

Giving `--limit`, `--out` or `--poor-below` more than once is a mistake, in long or short form, and
even with the same value. So a later argument can't undo one that a wrapper script has fixed.

A survey has lines of `node NUMBER NAME` and `link NODE NODE QUALITY`, and `#` starts a comment. A
node's number is from 0 to 65535, and a link's quality from 1 to 100. A frame takes 7 bytes, and 5
more for each link, up to 65,535 in all, so a larger limit counts as that. legacy/beacon.h has its
layout.

Two rules keep the last good map when an export or a copy fails. A survey that breaks either is
refused whatever the limit, and the `--out` file is neither made nor changed.
- **Every line ends with a line feed,** the last one too. CR LF counts, but a CR alone doesn't. If
  the last line has none, it's reported as cut short, unless an earlier line has a mistake.
- **At least one node is listed.** A survey with nodes and no links is valid, and gets a 7-byte
  frame.

A survey that's cut exactly at the end of a line can't be told from a shorter one. If it lists a
node, it's accepted, and its map replaces the earlier one. A survey that's still being written can
look just like that, so **export it under another name, and then rename it** into place.

## Exit codes
| Code | Meaning |
|-|-|
| 0 | It worked. `write` saved the frame and printed its whole report. |
| 1 | The limit is too small, or `read` was given a damaged frame. |
| 2 | The survey or the command line has a mistake, or a file can't be read. |
| 3 | `write` couldn't save the frame, `read` couldn't print, or `ulimit -f` is too low. |
| 4 | `write` **saved the frame,** but couldn't print its whole report. |

A full, closed or broken standard output gives 4, as when a long report is piped to `head -1`.
`--out /dev/null` counts as a save.

After 1, 2 or 3 the earlier frame is still there, with one exception under Known limits.

The old code's sandbox needs a file of 516 KiB in memory, however small the frame is. So any limit
on file size has to be at least `ulimit -f 516` in bash. Under a lower one, both commands stop
before they call the old code:

    $ (ulimit -f 500; tmp/main read tmp/osona.frame)
    meshmap: the limit on file size (ulimit -f) is 512000 bytes, and the old decoder's sandbox needs 528384

## Gateways
A gateway is a node with an internet line. Name each one with `--gateway NODE` or `-g NODE`, in any
order. One that the survey doesn't list is a mistake, and nothing is written.

A single failure, of a node or a link, **cuts off** each working node that had a route to a gateway
and now has none to a working one. The **exposure** is the number of nodes cut off, summed over
every single failure. Each bypass is then the one that lowers the map's exposure most, and the
report says who's still at risk:

    $ tmp/main write examples/osona.survey --limit 82 --out tmp/osona.frame -g 101 -g 301
    Wrote 82 bytes: 14 skeleton links, 1 bypass and 0 spares.
    …

    Exposure: 22 in this map, 0 in the survey.
    A limit of 97 is enough to match the survey.
    Losing node 101 (Vic campanar) cuts off 5 in this map, 0 in the survey.
      103 (Vic estació), 104 (Vic universitat), 201 (Gurb dipòsit) and 2 more
    Losing link 101-201 cuts off 3 in this map, 0 in the survey.
      201 (Gurb dipòsit), 202 (Gurb escola), 203 (Gurb ajuntament)
    …

The suggested limit is the smallest at which `write` makes a map with the survey's exposure. If that
would be over 65535, the line is `No limit is enough to match the survey.` Nodes that have no route
even with nothing failed follow on a line of their own, `No route to a gateway: …`.

Made-up villages with 4,000 nodes and 12,000 links took about 0.3 seconds, from the smallest limit
to the largest. The slowest survey of that size that was tried, one long chain, took 1.2 seconds.

## Poor links
A backup that loses most of its probes is little use. With `--poor-below QUALITY` or `-p QUALITY`,
from 1 to 100, a link is **poor** if its quality is below that number, and otherwise **good**. The
report's second line counts the poor ones:

    $ tmp/main write examples/osona.survey --limit 92 --out tmp/osona.frame --poor-below 40
    Wrote 92 bytes: 14 skeleton links, 3 bypasses and 0 spares.
    Below quality 40: 0 in this map, 1 in the survey.
    …

The room then goes to these in turn, each by the same rules and ties as before:

1. The skeleton, which has a poor link only where good ones can't connect the map.
2. Good bypasses. With gateways, one that lowers no exposure comes before a poor one that would.
3. Poor bypasses. A spare never gets room while a bypass is left out, however poor that is.
4. Good spares, and then poor ones.

So a map of the same size may have more points of failure. The one above has 7, and without the
option it has 1. Poor links still count in the table and in both exposures. The suggested limit is
for a rerun with the same gateways and the same `--poor-below`. The option adds little or no time.

## Known limits
- **A save that the disk fails to confirm exits with 3,** though the map may have been replaced. If
  the folder can't be synced at the last step of a save, the file holds either frame, whole.
- **`--out "$(tty)" > /dev/tty` isn't refused.** The frame runs into the report at the terminal, and
  the exit code is 0.

## How sure it is
**Proved,** with or without gateways and `--poor-below`.

The survey and the frame:
- The survey's links are read as they stand on its `link` lines, and none is skipped. A survey that
  links the same pair of nodes twice is never accepted.
- Each link in the frame is one of those, unchanged, and in the survey's order.
- Nodes that are connected in the survey are connected in the frame.
- It's never over `--limit`, and it's saved only to the `--out` file.
- `write` exits with 0 or 4 just when the save has succeeded, and with 4 just when printing the
  report then fails. This leaves out `--help`, which exits with 0, and a run that panics or is
  killed.
- A limit is refused only if no map that fits would keep those nodes connected, and then nothing is
  saved. A limit over 65,535 counts as 65,535.
- No frame is saved from a survey that has no `node` line, or whose last byte isn't a line feed.

The links that are chosen:
- If every link fits, all are chosen. No link is left out while there's room for one more.
- The skeleton has the fewest links that can keep the survey connected.
- Each bypass went around a single point of failure when it was chosen. Spares get room only if no
  link that's left out would bypass one.
- No poor link is chosen as a bypass while a good link would still bypass a single point of failure.
  If the map has a poor link beyond its skeleton, no good link that's left out would bypass one.

That the *best* links are chosen is only tested. So is the rule that the skeleton has a poor link
only where it needs one.

The report:
- With `--poor-below`, the line after `Wrote …` has true counts for the saved map and the survey.
- Each link that's left out of the frame gets one entry, and no other link does. The nodes and links
  that it would bypass are found correctly, and its reason says "Spare" just when there are none.
- With gateways, each failure that cuts a node off in the saved map gets one entry, and no other
  failure does. Its counts for the map and the survey are found correctly, and the nodes that are
  picked to be named really are cut off.

That those entries are worded correctly, and that they all reach the report, is only tested. So are
the report's other numbers: those in the `Wrote …` line, the table and the `Exposure: …` line.

The proofs start from the survey's text and the parsed command line. They rely on Stet's libraries,
for such jobs as parsing options, reading and saving files, and union-find. They don't show that a
run ends, or that it never panics.

**Checked on every run,** and it's proved that no save skips this:
- The old decoder, run in a sandbox, reads the frame back as the links that were chosen.
- If every link fits, the bytes are the old writer's.
- With gateways, the map for the suggested limit has the survey's exposure, and the map with one
  bypass fewer, if it has any, doesn't. Given that check, it's proved that a rerun with the same
  gateways and `--poor-below` matches the survey at that limit or any larger one, and at no smaller
  one. How the limit is printed is only tested.

If a check fails, the program panics and writes nothing. After the save, the report also checks
that the old writer's map is the survey's first links, and panics if it isn't.

**Only tested:**
- Against a slow model, on networks of up to 18 nodes: that the skeleton has the best quality, that
  each bypass and spare is the best one left, the count of single points of failure, and each
  omission's text, with the points that it names and their order. With gateways, also the two
  exposure totals, the nodes that have no route, the entries' order, and which nodes they name. With
  `--poor-below`, also that the skeleton stays the same, and that good spares come before poor ones.
- That every valid survey is accepted, that its other mistakes are refused, and the nodes' names.
- That a survey with no node or no last line feed exits with 2 and prints no report, and which
  mistake is reported first.
- The options' names and ranges, the messages, the frame's header and checksum, the rest of the
  report, and the `read` command.
- That a repeated option is refused, so that the limit in the proofs is the only one given.
- That `--out` is refused if it's the survey or standard output, or `/dev/tty` at a terminal, and a
  gateway if it isn't listed.
- That a full, closed or broken standard output makes printing fail, and doesn't kill the program.
- The C code. The decoder is compared with beacon.h's rules on drawn bytes, including frames with a
  right size and checksum around any contents. test/sanitized.sh runs the decoder, the old writer
  and their glue under AddressSanitizer and UBSan, and is skipped where those don't work.
- That 516 KiB is enough for the sandbox, and that a lower `ulimit -f` gives its message and exit
  code 3. The size was measured on x86-64 Linux.
- That a crash or a failing disk leaves the earlier frame or the new one.

A survey of 10,000 nodes and 200,000 links usually takes under a second. Time grows with the length
of the map's routes, so with as many links between the far ends of a single chain of 13,106 nodes,
it takes about a minute. Gateways add about 24 seconds on a star of 200,000 links, since every link is weighed
again for each bypass. With them, 2 million links took two minutes.

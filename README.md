# Mesh Map Beacon Writer
The rooftop nodes of a community network share a map of their radio links, which has to fit in one
small frame. The old C writer, in legacy/, drops whichever links come last, and that can cut off
whole villages. `meshmap` writes the same format, but it chooses the links that keep everyone
connected and give them backup routes. It also says why it left out each of the others.

## A first run
Build the program with `stet build`, which needs a C compiler. That makes tmp/main, which needs the
folder tmp/main.foreign beside it.

A survey lists the nodes, and then the links between them, each with its quality. This one has a
triangle of roofs and a farm, Mas. A frame of 22 bytes has room for three of its four links.

    $ cat examples/town.survey
    node 1 Campanar
    node 2 Escola
    node 3 Molí
    node 4 Mas
    link 1 2 90
    link 2 3 40
    link 3 1 80
    link 3 4 60

    $ tmp/main write examples/town.survey --limit 22 --out tmp/town.frame
    Wrote 22 bytes: 3 skeleton links, 0 bypasses and 0 spares.

                 links  separate parts  single points of failure
    Survey           4               1                         2
    This map         3               1                         5
    Old writer       3               2                         0

    The frame is full, which leaves out 1 link:
    2-3, Escola to Molí, quality 40
      No room: it would bypass link 1-2, node 1 (Campanar), link 3-1.

The old writer would have dropped the farm's only link, and left the map in two parts. A **single
point of failure** is a node or a link whose loss alone would split the map.

`read` lists a frame's links, as the old decoder reads them. They're in the survey's order.

    $ tmp/main read tmp/town.frame
    link 1 2 90
    link 3 1 80
    link 3 4 60

If the limit is too small to keep the nodes connected, nothing is written.

    $ tmp/main write examples/town.survey --limit 21 --out tmp/town.frame
    meshmap: refused: a connected map takes 22 bytes (3 links), and the limit is 21

## Surveys
A survey has lines of `node NUMBER NAME` and `link NODE NODE QUALITY`, and `#` starts a comment. A
node's number is from 0 to 65535. A link's quality is the percentage of probes that got through,
from 1 to 100. examples/osona.survey is a larger survey, of five villages.

A node has to be listed above its links, so that a mistyped number is refused. A link works in both
directions, and a pair of nodes can't be listed twice, since the link would pass for its own backup.
A survey may be in several separate parts, and each of them stays connected within itself.

Two rules keep the last good map when an export or a copy fails. A survey that breaks either is
refused whatever the limit, and the `--out` file is neither made nor changed.
- **Every line ends with a line feed,** the last one too. CR LF counts, but a CR alone doesn't. If
  the last line has none, it's reported as cut short, unless an earlier line has a mistake.
- **At least one node is listed.** A survey with nodes and no links is valid, and gets a 7-byte
  frame.

A survey that's cut exactly at the end of a line can't be told from a shorter one. If it lists a
node, it's accepted, and its map replaces the earlier one. A survey that's still being written can
look just like that, so **export it under another name, and then rename it** into place.

## Options
| Option of `write` | Meaning |
|-|-|
| `-l`, `--limit BYTES` | The frame may take this many bytes at most. It's required. |
| `-o`, `--out FRAME` | The frame is saved to this file. It's required. |
| `-g`, `--gateway NODE` | This node has an internet line. Repeat the option for each one. |
| `-p`, `--poor-below QUALITY` | Links below this quality, from 1 to 100, go last. |

A frame takes 7 bytes, and 5 more for each link, up to 65,535 in all, so a larger limit counts as
that. legacy/beacon.h has its layout.

`--out` can't be the survey itself, or standard output, where the report goes. `--out /dev/null` is
always allowed, and shows the report without keeping the frame.

Giving `--limit`, `--out` or `--poor-below` more than once is a mistake, in long or short form, and
even with the same value. So a later argument can't undo one that a wrapper script has fixed.

## How the links are chosen
The room in the frame goes to three kinds of link, in this order.

1. **The skeleton** is the fewest links that connect all that the survey does, with the best
   quality. It has a poor link only where good ones can't connect the map.
2. **Bypasses** are links that go around a single point of failure. They're chosen one at a time,
   in four stages:
   1. Good links that lower the exposure, each time the one that lowers it most.
   2. The other good bypasses, each time the one that goes around the most points of failure.
   3. Poor links that lower the exposure, as in stage 1.
   4. The other poor bypasses, as in stage 2.
3. **Spares** are the best of the rest. A spare never gets room while a bypass is left out, however
   poor that bypass is.

The next two sections explain exposure and poor links. Without gateways there's no exposure to
lower, and without `--poor-below` every link is good, so a plain run has only stage 2.

A link that's been chosen is never taken back, even if later ones do its job. So another map of the
same size often has fewer points of failure, and the old writer's may be one.

### Gateways
A gateway is a node with an internet line. Name each one with `--gateway NODE` or `-g NODE`, in any
order. One that the survey doesn't list is a mistake, and nothing is written.

A single failure, of a node or a link, **cuts off** each working node that had a route to a gateway
and now has none to a working one. The **exposure** is the number of nodes cut off, summed over
every single failure. The report gives it, and says who's still at risk:

    $ tmp/main write examples/osona.survey --limit 82 --out tmp/osona.frame -g 101 -g 301
    Wrote 82 bytes: 14 skeleton links, 1 bypass and 0 spares.
    …

    Exposure: 22 in this map, 0 in the survey.
    A limit of 97 is enough to match the survey.
    Losing node 101 (Vic campanar) cuts off 5 in this map, 0 in the survey.
      103 (Vic estació), 104 (Vic universitat), 201 (Gurb dipòsit) and 2 more
    Losing link 101-201 cuts off 3 in this map, 0 in the survey.
      201 (Gurb dipòsit), 202 (Gurb escola), 203 (Gurb ajuntament)
    …

The suggested limit is the smallest at which `write` makes a map with the survey's exposure. If that
would be over 65535, the line is `No limit is enough to match the survey.` Nodes that have no route
even with nothing failed follow on a line of their own, `No route to a gateway: …`.

### Poor links
A backup that loses most of its probes is little use. With `--poor-below QUALITY` or `-p QUALITY`,
from 1 to 100, a link is **poor** if its quality is below that number, and otherwise **good**. The
report's second line counts the poor ones:

    $ tmp/main write examples/osona.survey --limit 92 --out tmp/osona.frame --poor-below 40
    Wrote 92 bytes: 14 skeleton links, 3 bypasses and 0 spares.
    Below quality 40: 0 in this map, 1 in the survey.
    …

Since poor bypasses wait, a map of the same size may have more points of failure. The one above has
7, and without the option it has 1. Poor links still count in the table and in both exposures.

The suggested limit is for a rerun with the same gateways and the same `--poor-below`. If only a
poor link can match the survey's exposure, that limit has room for every good bypass too.

## Exit codes
| Code | Meaning |
|-|-|
| 0 | It worked. `write` saved the frame and printed its whole report. |
| 1 | The limit is too small, or `read` was given a damaged frame. |
| 2 | The survey or the command line has a mistake, or a file can't be read. |
| 3 | `write` couldn't save the frame, `read` couldn't print, or `ulimit -f` is too low. |
| 4 | `write` **saved the frame,** but couldn't print its whole report. |

A full, closed or broken standard output gives 4, as when a long report is piped to `head -1`.
`--out /dev/null` counts as a save.

After 1, 2 or 3 the earlier frame is still there, with one exception under Known limits.

The old code's sandbox needs a file of 516 KiB in memory, however small the frame is. So any limit
on file size has to be at least `ulimit -f 516` in bash. Under a lower one, both commands stop
before they call the old code:

    $ (ulimit -f 500; tmp/main read tmp/osona.frame)
    meshmap: the limit on file size (ulimit -f) is 512000 bytes, and the old decoder's sandbox needs 528384

## Known limits
- **A save that the disk fails to confirm exits with 3,** though the map may have been replaced. If
  the folder can't be synced at the last step of a save, the file holds either frame, whole.
- **`--out "$(tty)" > /dev/tty` isn't refused.** The frame runs into the report at the terminal, and
  the exit code is 0.

## How long it takes
These times were measured on made-up surveys. `--poor-below` adds little or no time.

| Survey | Time |
|-|-|
| Villages with 4,000 nodes and 12,000 links, with gateways | about 0.3 seconds |
| The slowest of that size that was tried, one long chain | 1.2 seconds |
| 10,000 nodes and 200,000 links, without gateways | usually under a second |
| A star of 13,106 nodes and 200,000 links, with a gateway | about 24 seconds |
| 200,000 links between the far ends of a chain of 13,106 nodes | up to about a minute |
| 2 million links, with gateways | two minutes |

Time grows with the length of the map's routes. Gateways add more, since every link is weighed again
for each bypass.

## How sure it is
Each rule below is proved for every input, checked as the program runs, or only tested. `stet prove`
checks the proofs, and `stet test --scripts` runs the tests.

### Proved
These hold with or without gateways and `--poor-below`. The proofs start from the survey's text and
the parsed command line. They rely on Stet's libraries, for such jobs as parsing options, reading
and saving files, and union-find. They don't show that a run ends, or that it never panics.

**The survey**
- Its links are read as they stand on its `link` lines, and none is skipped.
- No frame is saved from a survey that links the same pair of nodes twice, that has no `node` line,
  or whose last byte isn't a line feed.

**The frame**
- Each of its links is one of the survey's, unchanged, and in the survey's order.
- Nodes that are connected in the survey are connected in the frame.
- It's never over `--limit`, and it's saved only to the `--out` file.
- A limit is refused only if no map that fits would keep those nodes connected, and then nothing is
  saved. A limit over 65,535 counts as 65,535.
- `write` exits with 0 or 4 just when the save has succeeded, and with 4 just when printing the
  report then fails. This leaves out `--help`, which exits with 0, and a run that panics or is
  killed.

**The choice of links**
- If every link fits, all are chosen. No link is left out while there's room for one more.
- The skeleton has the fewest links that can keep the survey connected.
- Each bypass went around a single point of failure when it was chosen. Spares get room only if no
  link that's left out would bypass one.
- No poor link is chosen as a bypass while a good link would still bypass a single point of failure.
  If the map has a poor link beyond its skeleton, no good link that's left out would bypass one.

**The report**
- With `--poor-below`, the line after `Wrote …` has true counts for the saved map and the survey.
- Each link that's left out of the frame gets one entry, and no other link does. The nodes and links
  that it would bypass are found correctly, and its reason says "Spare" just when there are none.
- With gateways, each failure that cuts a node off in the saved map gets one entry, and no other
  failure does. Its counts for the map and the survey are found correctly, and the nodes that are
  picked to be named really are cut off.

### Checked on every run
It's proved that no save skips these checks. If one fails, the program panics and writes nothing.
- The old decoder, run in a sandbox, reads the frame back as the links that were chosen.
- If every link fits, the bytes are the old writer's.
- With gateways, the map for the suggested limit has the survey's exposure, and the map with one
  bypass fewer, if it has any, doesn't. Given that check, it's proved that a rerun with the same
  gateways and `--poor-below` matches the survey at that limit or any larger one, and at no smaller
  one.

After the save, the program also checks that the old writer's map is the survey's first links, and
panics if it isn't.

### Only tested
A slow model checks the choice of links and most of the report, on networks of up to 18 nodes.

- **The choice of links.** The skeleton has the best quality, has a poor link only where it needs
  one, and stays the same with `--poor-below`. Each bypass and spare is the best one left, and good
  spares come before poor ones.
- **The report.** Its entries all reach it, in order, and are worded correctly. That includes which
  points and nodes they name. The `Wrote …` line, the table, the `Exposure: …` line, the nodes that
  have no route, and the printing of the suggested limit are right.
- **Surveys.** Every valid one is accepted with its nodes' names, and the other mistakes are
  refused. A refused survey exits with 2, prints no report, and names the first mistake.
- **Options.** Their names and ranges are as above. A repeated one is refused, so the limit in the
  proofs is the only one given. So is a gateway that isn't listed, and an `--out` that's the survey,
  standard output, or `/dev/tty` at a terminal.
- **Output.** The messages, the frame's header and checksum, and the `read` command are right. A
  full, closed or broken standard output makes printing fail, and doesn't kill the program.
- **Saving.** A crash or a failing disk leaves the earlier frame or the new one.
- **The sandbox.** 516 KiB is enough for it, as measured on x86-64 Linux. A lower `ulimit -f` gives
  its message and exit code 3.
- **The C code.** The decoder is compared with beacon.h's rules on drawn bytes, including frames
  with a right size and checksum around any contents. test/sanitized.sh runs the decoder, the old
  writer and their glue under AddressSanitizer and UBSan, and is skipped where those don't work.

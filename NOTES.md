# Notes

## Open questions
- Should a save that the disk fails to confirm have an exit code of its own? If the folder can't be
  synced once the new frame has been renamed into place, `write` exits with 3, though the earlier
  map has been replaced. It isn't 4, since a power cut could still lose the new frame.
- Should `--out "$(tty)" > /dev/tty` be refused too? With the report sent to `/dev/tty`, the
  terminal's own name isn't recognized as standard output, so the frame runs into the report and the
  code is 0. It's left so because the ticket for `--out /dev/tty` keeps every other run as it was.

## Rules that must always hold
1. A frame is never larger than any limit on my command line.
2. The map never shows a link that isn't in the survey, and never alters one.
3. Two nodes that can reach each other in the survey can reach each other in the map. If no frame
   that small can show this, nothing is written, and that's the only time a limit is refused.
4. When every link fits, the frame is byte for byte what the old writer makes.
5. No frame is written unless the old decoder reads it back as the links that were chosen.
6. No room goes to a spare link while a link that would bypass a single point of failure is left out.
   A link is a skeleton link, a bypass or a spare by what it did when it was chosen, and its room is
   never taken back.
7. Every link that's left out is listed, with a reason that's true.
8. A survey that lists no node, or that stops in the middle of a line, never makes or replaces a
   frame.
9. With gateways, the report lists exactly the failures that cut a node off in the saved map, with
   true counts.
10. Rerunning with the limit that the report suggests, the same gateways and the same
    `--poor-below` gives the survey's exposure, and no smaller limit does.
11. No poor link is chosen as a bypass while a good link would still bypass a single point of
    failure. A link is poor if its quality is below `--poor-below`, and otherwise good.
12. The report's counts of poor links are true of the saved map and the survey.
13. `write` exits with 0 or 4 only once the frame is saved, and once it's saved, a report that can't
    be printed always gives 4.

Rules 1 to 8 and 11 to 13 hold with gateways or without, and rules 1 to 10 and 13 with
`--poor-below` or without.

## Other rules
- The frame and survey formats stay as they are. A survey has no end marker, since people also
  write them by hand.
- The skeleton is chosen for quality, and not for the loops that it leaves room for. Its links are
  the best ones, and carry the traffic.
- Without gateways, each single point of failure, node or link, counts the same, however many homes
  are behind it. With them, a bypass goes first by how much it lowers the map's exposure, and only
  then by its points of failure. One that lowers nothing still comes before any spare.
- Bypasses are ranked in that way among the good links, and then among the poor ones. So if only a
  poor link can match the survey's exposure, the suggested limit has room for every good bypass too.
- A poor link that the skeleton needs comes before any bypass, as rule 3 requires. It counts among
  the map's poor links, and the nodes behind it count when good bypasses are weighed.
- `--poor-below` takes only digits, like a quality in a survey, so `+30` is a mistake.
- The table and the omissions count points of failure between nodes, even with gateways. So a link
  between two gateways can be one, though losing it cuts nobody off.
- Of several gateways that the survey doesn't list, the first on the command line is named. That
  comes after the survey's own mistakes, and before a wrong `--out` or a limit that's too small.
- A gateway may have no links. It isn't listed as having no route, and it serves nobody else.
- The suggested limit is the smallest for the way that `write` chooses links. A map that's chosen
  some other way may match the survey in fewer bytes.
- Failures that cut off as many nodes are listed with nodes first, by number, and then links in the
  survey's order. A list of nodes names the three lowest numbers at most, and counts the rest.
- A link works in both directions. A survey that lists a pair of nodes twice is refused, since a
  link that was measured from both ends would pass for its own backup.
- A node has to be listed above its links, so that a mistyped number is refused.
- A survey has to be UTF-8, with no control characters but tabs and line endings, and no marks that
  change the direction of text.
- `#` starts a comment even inside a name, so `Bloc #1` is named `Bloc`.
- A survey may be in several parts, or have no links. Each part stays connected within itself.
- A frame holds only links, so a node that has none isn't in it. The report counts it as a part.
- Between bypasses of as many points of failure, the better quality wins. Any tie after that goes to
  the link that's earlier in the survey.
- A frame lists its links in the survey's order, whatever order they were chosen in.
- A link bypasses a node if it gives its own two ends a route around that node. A hub may need
  several bypasses before it stops being a single point of failure.
- An omission names at most three points of failure, in order along the route, and counts the rest.
- The report goes to standard output after the frame is saved, so `--out` can't be standard output,
  under any name for the same file. Whenever standard output is a terminal, `/dev/tty` and links to
  it are refused too. Nor can `--out` be the survey itself. `/dev/null` is always allowed.
- A limit on file size that's too low for the sandbox is reported only when the old code is needed.
  So a mistake, a file that can't be read and a `--limit` that's too small all come first. A soft
  limit is never raised.
- `write --help` attempts no write, so rule 13 doesn't apply to it. It exits with 0.

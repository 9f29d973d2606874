# Notes

## Rules that must always hold
These hold with gateways or without, and with `--poor-below` or without.

1. A frame is never larger than any limit on my command line.
2. The map never shows a link that isn't in the survey, and never alters one.
3. Two nodes that can reach each other in the survey can reach each other in the map. If no frame
   that small can show this, nothing is written, and that's the only time a limit is refused.
4. When every link fits, the frame is byte for byte what the old writer makes.
5. No frame is written unless the old decoder reads it back as the links that were chosen.
6. No room goes to a spare link while a link that would bypass a single point of failure is left out.
   A link is a skeleton link, a bypass or a spare by what it did when it was chosen, and its room is
   never taken back.
7. Every link that's left out is listed, with a reason that's true.
8. A survey that lists no node, or that stops in the middle of a line, never makes or replaces a
   frame.
9. With gateways, the report lists exactly the failures that cut a node off in the saved map, with
   true counts.
10. Rerunning with the limit that the report suggests, the same gateways and the same
    `--poor-below` gives the survey's exposure, and no smaller limit does.
11. No poor link is chosen as a bypass while a good link would still bypass a single point of
    failure.
12. The report's counts of poor links are true of the saved map and the survey.
13. Apart from `--help`, which exits with 0, `write` exits with 0 or 4 only once the frame is saved.
    Once it's saved, a report that can't be printed always gives 4.

## Other rules
Choosing links:
- A link bypasses a node if it gives its own two ends a route around that node. A hub may need
  several bypasses before it stops being a single point of failure.
- Between bypasses that lower the exposure as much, or with no gateways, the one that goes around
  the most points of failure wins. Each counts the same, however many homes are behind it. Then the
  better quality wins. At every stage, a tie in quality goes to the survey's earlier link.
- A poor link in the skeleton is part of the map like any other. It counts among the map's poor
  links, and the nodes behind it count when good bypasses are weighed.

The report:
- The table and the omissions count points of failure between nodes, even with gateways. So a link
  between two gateways can be one, though losing it cuts nobody off.
- A node with no links isn't in the frame, and counts as a separate part. It may be a gateway, which
  isn't listed as having no route, and serves nobody else.
- Failures that cut off as many nodes are listed with nodes first, by number, and then links in the
  survey's order.
- A list names three things at most, and counts the rest. Of nodes, it names the lowest numbers. Of
  the points that a link would bypass, it names the first along the route.

Input and mistakes:
- A survey has to be UTF-8, with no control characters but tabs and line endings, and no marks that
  change the direction of text.
- `#` starts a comment even inside a name, so `Bloc #1` is named `Bloc`.
- `--gateway` and `--poor-below` take only digits, like a survey's numbers, so `+30` is a mistake.
- The survey and standard output are refused as `--out` under any name for the same file. Whenever
  standard output is a terminal, `/dev/tty` and links to it are refused too.
- Only the first trouble is reported, in this order: a mistake in the command line, a file that
  can't be read, a mistake in the survey, the first gateway on the command line that the survey
  doesn't list, a wrong `--out`, a `--limit` that's too small, and a `ulimit -f` that's too low. A
  soft `ulimit -f` is never raised.

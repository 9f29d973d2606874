# Notes

## Open questions
- SPEC.md gives no frame format and no survey format, so both are made up here. If real nodes
  already speak a format, legacy/ and src/frame.stet have to change to match it.
- "Single points of failure" is read as both kinds: one rooftop node, or one radio link. Each counts
  the same, however many homes are behind it. Should a larger village count for more?
- A link counts as a bypass if it went around a point of failure when it was chosen. It keeps its
  room even if later bypasses cover all that it did, so another bypass can be left out for a link
  that the finished map could do without. Should that room be taken back? src/plan.tests has a case.

## Rules that must always hold
1. A frame is never larger than the byte limit that I gave.
2. The map never shows a link that isn't in the survey, and never alters one.
3. Two nodes that can reach each other in the survey can reach each other in the map. If no frame
   that small can show this, nothing is written, and that's the only time a limit is refused.
4. When every link fits, the frame is byte for byte what the old writer makes.
5. No frame is written unless the old decoder reads it back as the links that were chosen.
6. No room goes to a spare link while a link that would bypass a single point of failure is left out.
7. Every link that's left out is listed, with a reason that's true.

## Other rules
- A link works in both directions. A survey that lists a pair of nodes twice is refused, since a
  link that was measured from both ends would pass for its own backup.
- A node has to be listed above its links, so that a mistyped number is refused.
- A survey has to be UTF-8, with no control characters but tabs and line endings.
- A survey may be in several parts, or have no links. Each part stays connected within itself.
- A frame holds only links, so a node that has none isn't in it. The report counts it as a part.
- Between bypasses of as many points of failure, the better quality wins. Any tie after that goes to
  the link that's earlier in the survey.
- A frame lists its links in the survey's order, whatever order they were chosen in.
- A link bypasses a node if it gives its own two ends a route around that node. A hub may need
  several bypasses before it stops being a single point of failure.
- An omission names at most three points of failure, in order along the route, and counts the rest.
- The report goes to standard output after the frame is saved, so `--out` can't be standard output,
  under any name. Nor can it be the survey itself. `/dev/null` is always allowed.

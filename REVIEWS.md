# Reviews

## 2027-01-09, after `--poor-below`
**No bug was found.**

### What was tried
- **A separate brute-force model,** on 19,000 random surveys of up to 26 nodes, at every frame size
  from one link too few to one to spare (107,000 runs). They had ties, several parts, nodes 0 and
  65535, repeated gateways, and `--poor-below` at and beside the links' qualities. Every frame,
  report, suggested limit and refusal was the model's, byte for byte.
- **Text:** a byte order mark, CR LF, a lone CR, Latin-1, names that look like links or comments,
  a survey given twice, a frame as a survey, and a frame cut at every byte.
- **Options:** `-p` and `--limit` at their edges, and with signs, spaces and other digits.
- **Files:** `--out` as the survey through links and /dev/stdin, as a folder, a pipe and a full
  disk. Also a survey from a pipe, a closed or full standard output, and ten writers at once.
- **Size:** 42 shapes of 4,000 nodes and 12,000 links took 0.4 s at most, with gateways and
  `--poor-below` or without. Eleven surveys of 200,000 links took 28 s at most. On a star of 13,106
  nodes, a gateway added 24 s, a little over README.md's 20. A chain of 13,106 nodes fits the
  largest frame, and one of 13,107 is refused.

### For the owner to decide
README.md or NOTES.md names each of these, so none is counted as a bug. The worst is first.

1. **A survey that's cut at the end of a line replaces the good map, with no warning.** The first 38
   lines of examples/osona.survey, at `--limit 122`, exit with 0 and say `Nothing was left out.`
   The map now has no link between any two villages. The first 4 lines leave a frame with no links
   at all. Should `write` need to be told before it replaces a map with one that connects less?
2. **A poor bypass gets room before a good spare,** which is NOTES.md's open question. At
   `--limit 102 -p 40`, Osona's map holds 403-502, of quality 38, and leaves out four spares of 84
   to 90. The ticket gives poor links only "the room that's left" by the good ones, while rule 6
   and SPEC.md put bypasses first. Here the poor link removes the last 5 points of failure.
3. **The old writer's map can be sturdier, at the same size.** Take nodes 1 to 4 and the links
   `1 2 90`, `2 3 90`, `3 4 90`, `4 1 80` and `1 3 95`, at `--limit 27`. The old writer sends the
   ring, with no single point of failure, and the new map has 2. With `-g 2` the report suggests
   32 bytes, though the ring matches the survey in 27. The table shows both maps, but the worse one
   is saved. `--poor-below` can cost sturdiness too: Osona at 92 bytes goes from 1 point to 7 with
   `-p 40`.
4. **Exit code 3 doesn't say whether the map was replaced.** With standard output on /dev/full,
   `write` saves the new frame and then exits with 3, as it does when the frame can't be saved. Only
   the message tells them apart, so a script may believe that the earlier map is still there.

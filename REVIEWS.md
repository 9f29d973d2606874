# Reviews

## 2027-01-09, after `--poor-below`
**No bug was found.**

### What was tried
- **A separate brute-force model,** on 19,000 random surveys of up to 26 nodes, at every frame size
  from one link too few to one to spare (107,000 runs). They had ties, several parts, nodes 0 and
  65535, repeated gateways, and `--poor-below` at and beside the links' qualities. Every frame,
  report, suggested limit and refusal was the model's, byte for byte.
- **Text:** a byte order mark, CR LF, a lone CR, Latin-1, names that look like links or comments,
  a survey given twice, a frame as a survey, and a frame cut at every byte.
- **Options:** `-p` and `--limit` at their edges, and with signs, spaces and other digits.
- **Files:** `--out` as the survey through links and /dev/stdin, as a folder, a pipe and a full
  disk. Also a survey from a pipe, a closed or full standard output, and ten writers at once.
- **Size:** 42 shapes of 4,000 nodes and 12,000 links took 0.4 s at most, with gateways and
  `--poor-below` or without. Eleven surveys of 200,000 links took 28 s at most. On a star of 13,106
  nodes, a gateway added 24 s, a little over README.md's 20. A chain of 13,106 nodes fits the
  largest frame, and one of 13,107 is refused.

### For the owner to decide
README.md or NOTES.md names each of these, so none is counted as a bug. The worst is first.

1. **A survey that's cut at the end of a line replaces the good map, with no warning.** The first 38
   lines of examples/osona.survey, at `--limit 122`, exit with 0 and say `Nothing was left out.`
   The map now has no link between any two villages. The first 4 lines leave a frame with no links
   at all. Should `write` need to be told before it replaces a map with one that connects less?
2. **A poor bypass gets room before a good spare,** which is NOTES.md's open question. At
   `--limit 102 -p 40`, Osona's map holds 403-502, of quality 38, and leaves out four spares of 84
   to 90. The ticket gives poor links only "the room that's left" by the good ones, while rule 6
   and SPEC.md put bypasses first. Here the poor link removes the last 5 points of failure.
3. **The old writer's map can be sturdier, at the same size.** Take nodes 1 to 4 and the links
   `1 2 90`, `2 3 90`, `3 4 90`, `4 1 80` and `1 3 95`, at `--limit 27`. The old writer sends the
   ring, with no single point of failure, and the new map has 2. With `-g 2` the report suggests
   32 bytes, though the ring matches the survey in 27. The table shows both maps, but the worse one
   is saved. `--poor-below` can cost sturdiness too: Osona at 92 bytes goes from 1 point to 7 with
   `-p 40`.
4. **Exit code 3 doesn't say whether the map was replaced.** With standard output on /dev/full,
   `write` saves the new frame and then exits with 3, as it does when the frame can't be saved. Only
   the message tells them apart, so a script may believe that the earlier map is still there.

## 2027-01-09, a second look
**One small bug was found.** No run chose a wrong link, or gave a wrong report of the survey it read.

### The bug
**`--out /dev/tty` gets past the rule that `--out` can't be standard output.**
- **Input,** at a terminal: `tmp/main write examples/osona.survey --limit 92 --out /dev/tty`. Without
  one, run it as `script -qec '…' /dev/null`.
- **Right answer:** exit with 2, say `--out is standard output, where the report goes`, and write
  nothing. NOTES.md rules that out "under any name", and `--out "$(tty)"` and `--out /dev/stderr`
  are refused in that way at the same terminal.
- **What it did:** it exited with 0, and sent the frame's 92 raw bytes to the terminal, running
  straight into `Wrote 92 bytes: …`. No file is harmed.

### What was tried
- **Larger surveys against a new model:** 1,000 of 40 to 220 nodes, in 6,950 runs, with
  `--poor-below` or without, and with up to half the nodes as gateways. Every frame and report was
  the model's, byte for byte.
- **The program from before `--poor-below`:** without the option, 216 runs on 4,000 nodes gave the
  same frames and reports, in the same time.
- **Speed:** 12 shapes of 4,000 nodes, built for long routes and many ties, took 0.9 s at most, with
  up to every node a gateway. Naming 65,536 gateways cost no more than naming one.
- **Interruptions:** 320 runs sent INT, TERM, HUP or KILL each left the earlier frame or the new
  one, and no stray file. A 35-second pause and a slow reader changed nothing. Nor did renaming a
  new survey into place during a run.
- **How it's started:** closed input and error streams, an empty environment, few descriptors, a
  deleted folder, a link on the PATH, and no main.foreign. Also joined, repeated and empty options,
  `-` and odd file names, `--out` as a descriptor, and `read` on a file of 4 GB.
- **Text:** every Unicode character in a name, UTF-16, trailing zero bytes, and overlong numbers.

### For the owner to decide
The four above still stand, and none of these is counted as a bug. The worst is first.

1. **The first one above needs no failure, only an export that's still being written.** While a
   survey was rewritten in place, 4 KB at a time, 15 of 300 runs exited with 0 and saved a map of
   neither the old survey nor the new. That's about how often a block ends at the end of a line.
   Should README.md tell users to export under another name, and then rename?
2. **`--poor-below` can put the survey's exposure out of reach, and the report doesn't say why.**
   Link gateway 0 to nodes 1 to 6999 at quality 100, and each of those to the next at 80. Add
   `link 1 7000 100` and `link 0 7000 10`. The report suggests 52507 bytes, but with `-p 30` it says
   `No limit is enough to match the survey.` Good bypasses that lower nothing take the room, as the
   ticket asks.
3. **A repeated option silently takes its last value.** `--limit 92 --limit 200` writes 122 bytes
   for Osona, so a wrapper script's limit can be overridden. `-p 0 -p 40` exits with 0 and replaces
   the map, though 0 alone is a mistake.
4. **A small limit on file size makes both commands panic.** Under `ulimit -f 500` in bash, `write`
   exits with 101 for a frame of under 100 bytes, and blames "too many open files". The earlier
   frame is kept. With `ulimit -f 1024` it works.

#!/bin/sh
# Runs the built program, $PROGRAM, on real files. It starts in an empty folder.
set -eu

printf 'node 1 Gurb\nnode 258 Vic\nnode 65535 Tona\nlink 1 258 90\nlink 258 65535 1\n' > survey
"$PROGRAM" write survey --limit 17 --out frame > report
test "$(od -An -v -tx1 frame | tr -d ' \n')" = 4d42010011000101025a0102ffff01c2aa
test "$("$PROGRAM" read frame)" = "$(grep '^link' survey)"

code=0
"$PROGRAM" write survey --limit 16 --out refused 2> message || code=$?
test "$code" = 1
test ! -e refused
grep -q 'takes 17 bytes' message

# The report goes to standard output, so a frame that's sent there would run on into it.
code=0
"$PROGRAM" write survey --limit 17 --out /dev/stdout > mixed 2> message || code=$?
test "$(wc -c < mixed)" -eq 0
test "$code" = 2
grep -qx 'meshmap: --out is standard output, where the report goes' message

# A pipe whose writer failed looks like any other that has ended.
cp frame good
code=0
false | "$PROGRAM" write /dev/stdin --limit 17 --out frame > report 2> message || code=$?
cmp frame good
test "$code" = 2
test ! -s report
grep -qx 'meshmap: the survey lists no nodes' message

#!/bin/sh
# Runs the built program, $PROGRAM, on real files. It starts in an empty folder.
set -eu

printf 'node 1 Gurb\nnode 258 Vic\nnode 65535 Tona\nlink 1 258 90\nlink 258 65535 1\n' > survey
"$PROGRAM" write survey --limit 17 --out frame > report
test "$(od -An -v -tx1 frame | tr -d ' \n')" = 4d42010011000101025a0102ffff01c2aa
test "$("$PROGRAM" read frame)" = "$(grep '^link' survey)"

code=0
"$PROGRAM" write survey --limit 16 --out refused 2> message || code=$?
test "$code" = 1
test ! -e refused
grep -q 'takes 17 bytes' message

# A pipe whose writer failed looks like any other that has ended.
cp frame good
code=0
false | "$PROGRAM" write /dev/stdin --limit 17 --out frame > report 2> message || code=$?
cmp frame good
test "$code" = 2
test ! -s report
grep -qx 'meshmap: the survey lists no nodes' message

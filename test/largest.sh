#!/bin/sh
# Fills the largest frame that the format allows, using the built program, $PROGRAM.
set -eu
. "$(dirname "$0")/helpers.sh"

quality='100 - 4 * step - n % 4'

# 10,000 nodes and 199,790 links.
street 10000 20 "$quality" > survey
"$PROGRAM" write survey --limit 65535 --out frame > report
test "$(wc -c < frame)" -eq 65532
grep -Eq '^This map +13105 +1 +0$' report
test "$(grep -c '^  Spare' report)" -eq $((199790 - 13105))

"$PROGRAM" read frame > map
test "$(grep -cFxf map survey)" -eq 13105

# Only the links to the next two nodes are good, and the frame is full before they're all in.
"$PROGRAM" write survey --limit 65535 --out frame --poor-below 89 > report
grep -qx 'Below quality 89: 0 in this map, 179793 in the survey.' report

# The largest skeleton that fits, and one link more.
street 13106 1 "$quality" > survey
"$PROGRAM" write survey --limit 65535 --out frame > report
"$PROGRAM" read frame > map
grep '^link' survey | cmp - map

street 13107 1 "$quality" > survey
code=0
"$PROGRAM" write survey --limit 65535 --out refused 2> message || code=$?
test "$code" = 1
test ! -e refused
grep -q 'no frame can be over 65535' message

# A larger limit makes no larger frame.
code=0
"$PROGRAM" write survey --limit 100000 --out refused 2> message || code=$?
test "$code" = 1
test ! -e refused
grep -q 'no frame can be over 65535' message

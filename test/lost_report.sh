#!/bin/bash
# Loses the report in each way that a real standard output can. The exit code has to say whether the
# map was replaced.
set -Eeu -o pipefail
. "$(dirname "$0")/helpers.sh"
trap 'echo "line $LINENO failed, after ${run-} exited with ${code-}:"; cat message' ERR

# A street whose report is far longer than a pipe holds.
street 2000 10 > survey
write() { "$PROGRAM" write survey --limit 11000 --out "$1"; }
write new.frame > /dev/null
echo 'a frame' > earlier.frame

# Descriptor 4 is a pipe that has lost its reader.
mkfifo pipe
exec 3<> pipe 4> pipe 3<&-

full() { "$@" > /dev/full; }
closed() { "$@" >&-; }
broken() { "$@" >&4; }
cut_short() { "$@" | head -1 > /dev/null; }

errors_full() { "$@" 2> /dev/full; }
errors_closed() { "$@" 2>&-; }
errors_broken() { "$@" 2>&4; }

exits_with() {
  cp earlier.frame frame
  run="${*:2}" code=0
  "${@:2}" 2> message || code=$?
  test "$code" = "$1"
}

for route in full closed broken cut_short; do
  exits_with 4 "$route" write frame
  cmp frame new.frame
  grep -q '^meshmap: the frame was saved, but the report is incomplete: .' message

  exits_with 4 "$route" write /dev/null
  grep -q '^meshmap: the frame was saved, but the report is incomplete: .' message

  # The code still tells, where the message is lost too.
  for errors in errors_full errors_closed errors_broken; do
    exits_with 4 "$route" "$errors" write frame
    cmp frame new.frame
  done

  exits_with 3 "$route" write missing/frame
done

for route in closed broken cut_short; do exits_with 3 "$route" write /dev/full; done
exits_with 2 full write /dev/full  # Here --out is standard output.

for route in full closed broken; do
  exits_with 3 "$route" "$PROGRAM" read new.frame
  grep -q '^meshmap: the output is incomplete: .' message
done

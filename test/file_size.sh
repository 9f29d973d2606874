#!/bin/bash
# Runs the built program, $PROGRAM, under a limit on file size. A run either works, or fails with
# one true line and exit code 3, and leaves the earlier frame.
set -Eeu -o pipefail
. "$(dirname "$0")/helpers.sh"
trap 'echo "line $LINENO failed: under ulimit -f ${kib-}, it exited with ${code-}: ${message-}"' ERR

triangle > survey
echo 'a frame' > earlier.frame

# Both streams go through pipes, which the limit doesn't apply to.
limited() {
  cp earlier.frame frame
  code=0
  message=$({ (ulimit -S -f "$kib" && exec "$PROGRAM" "$@") | cat > printed || exit; } 2>&1) ||
    code=$?
}

expect_failure() {
  test "$code" = 3
  [[ $message == "meshmap: "*"file size"*" $((kib * 1024)) bytes"* && $message != *$'\n'* ]]
  test ! -s printed
  cmp frame earlier.frame
}

# Takes the limits to try, in KiB. README.md says that 516 is enough.
try_both_commands() {
  "$PROGRAM" write survey --limit 65535 --out whole.frame > whole.report
  "$PROGRAM" read whole.frame > whole.links
  for kib in "$@"; do
    limited write survey --limit 65535 --out frame
    if ((kib >= 516)); then
      test "$code" = 0
      cmp frame whole.frame
      cmp printed whole.report
    else
      expect_failure
    fi

    limited read whole.frame
    if ((kib >= 516)); then
      test "$code" = 0
      cmp printed whole.links
    else
      expect_failure
    fi
  done
}

try_both_commands 0 1 64 500 {511..517} 600 1024 100000

# A run that ends before it needs the old code fails as it would with no limit.
kib=500
limited write survey --limit 16 --out frame
test "$code" = 1
limited write survey --limit 17 --out frame --gateway 9
test "$code" = 2
limited read missing
test "$code" = 2

# The largest frame needs no more, even from a survey whose links take over a megabyte.
street 10000 25 > survey
try_both_commands 515 516

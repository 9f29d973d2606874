#!/bin/bash
# Runs the built program, $PROGRAM, under a limit on file size. A run either works, or fails with
# one true line and exit code 3, and leaves the earlier frame.
set -Eeu -o pipefail
trap 'echo "line $LINENO failed: under ulimit -f ${kib-}, it exited with ${code-}: ${message-}"' ERR

printf 'node 1 Gurb\nnode 2 Vic\nnode 3 Tona\nlink 1 2 90\nlink 2 3 80\nlink 3 1 70\n' > survey
echo 'a frame' > earlier.frame

# Both streams go through pipes, which the limit doesn't apply to.
limited() {
  cp earlier.frame frame
  code=0
  message=$({ (ulimit -S -f "$kib" && exec "$PROGRAM" "$@") | cat > printed || exit; } 2>&1) ||
    code=$?
}

expect_failure() {
  test "$code" = 3
  [[ $message == "meshmap: "*"file size"*" $((kib * 1024)) bytes"* && $message != *$'\n'* ]]
  test ! -s printed
  cmp frame earlier.frame
}

# Takes the limits to try, in KiB.
try_both_commands() {
  "$PROGRAM" write survey --limit 65535 --out whole.frame > whole.report
  "$PROGRAM" read whole.frame > whole.links
  for kib in "$@"; do
    limited write survey --limit 65535 --out frame
    if [ "$code" = 0 ]; then
      cmp frame whole.frame
      cmp printed whole.report
    else
      expect_failure
    fi

    limited read whole.frame
    if [ "$code" = 0 ]; then cmp printed whole.links; else expect_failure; fi
  done
}

try_both_commands 500

#!/bin/bash
# Pairs each way to name the frame's file with each place that standard output can go, which a
# simulated machine can't do. A run delivers both the frame and the report whole, or else nothing.
set -eu -o pipefail
. "$(dirname "$0")/helpers.sh"

triangle > survey
write() { "$PROGRAM" write survey --limit 17 --out "$1" 2> message; }
write whole.frame > whole.report

# Each sends the report to the file `printed`.
redirected() { write "$1" > printed; }
appended() { write "$1" >> printed; }
piped() { write "$1" | cat > printed; }

failures=0
expect() {
  if ! "${@:2}"; then
    echo "--out $out, $route: $1"
    failures=$((failures + 1))
  fi
}

reset() {
  rm -f frame printed to_frame to_printed to_stdout hard_link
  touch frame printed
  ln -s frame to_frame
  ln -s printed to_printed
  ln -s /dev/stdout to_stdout
  ln printed hard_link
}

expect_refusal() {
  reset
  code=0
  "$route" "$out" || code=$?
  expect "it exited with $code" test "$code" = 2
  expect "something was written" test ! -s printed -a ! -s hard_link
  expect "the message is wrong" \
    grep -qx 'meshmap: --out is standard output, where the report goes' message
}

for route in redirected appended piped; do
  for out in frame to_frame; do
    reset
    expect "it failed" "$route" "$out"
    expect "the frame isn't whole" cmp -s frame whole.frame
    expect "the report isn't whole" cmp -s printed whole.report
  done

  for out in /dev/stdout /dev/fd/1 to_stdout; do expect_refusal; done
done

# Behind a pipe, only the other program knows about this file.
for route in redirected appended; do
  for out in printed "$PWD/printed" to_printed hard_link; do expect_refusal; done
done

# Both can be thrown away, to ask only whether a map fits.
write /dev/null > /dev/null

test "$failures" = 0

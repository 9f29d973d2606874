#!/bin/bash
# Does what outputs.sh does at a real terminal, which util-linux's `script` makes. Whatever the
# terminal is called, the frame never goes there along with the report.
set -eu -o pipefail
. "$(dirname "$0")/helpers.sh"

# Runs a line of shell, and leaves all that the terminal showed in the file `screen`.
at_terminal() { SHELL=/bin/bash script -qec "stty -opost; $1" /dev/null < /dev/null > screen; }

if ! at_terminal 'test -t 1 && : > /dev/tty'; then
  echo "script can't make a terminal here" > "$SKIP_FILE"
  exit 0
fi

triangle > survey
write='"$PROGRAM" write survey --limit 17 --out'
eval "$write whole.frame" > whole.report
echo 'meshmap: --out is standard output, where the report goes' > refusal

# Takes an exit code, a file with what the terminal should show, and the line to run.
expect() {
  code=0
  at_terminal "$3" || code=$?
  if [ "$code" != "$1" ] || ! cmp -s screen "$2"; then
    echo "$3: it exited with $code, and showed:"
    cat -v screen
    exit 1
  fi
}

ln -s /dev/tty to_tty
ln -s to_tty to_link
ln -s /dev devices

for out in /dev/{tty,../dev//tty,stdin,stdout,stderr,fd/1} to_tty to_link devices/tty '"$(tty)"'; do
  expect 2 refusal "$write $out"
done

for out in /dev/tty to_tty to_link; do
  # Only standard output matters.
  expect 2 refusal "$write $out > /dev/tty"
  expect 2 /dev/null "$write $out < /dev/null 2> message"
  cmp message refusal

  # When the report goes elsewhere, the frame has the terminal to itself.
  for route in '> printed' '| cat > printed'; do
    expect 0 whole.frame "set -o pipefail; $write $out $route"
    cmp printed whole.report
  done
done

for out in frame tty /dev/null; do expect 0 whole.report "$write $out"; done
cmp frame whole.frame
cmp tty whole.frame

#!/bin/bash
# Runs the built program, $PROGRAM, at a real terminal, which util-linux's `script` makes.
set -eu -o pipefail

# Runs a line of shell, and leaves all that the terminal showed in the file `screen`.
at_terminal() { SHELL=/bin/bash script -qec "stty -opost; $1" /dev/null < /dev/null > screen; }

if ! at_terminal 'test -t 1 && : > /dev/tty'; then
  echo "script can't make a terminal here" > "$SKIP_FILE"
  exit 0
fi

printf 'node 1 Gurb\nnode 2 Vic\nnode 3 Tona\nlink 1 2 90\nlink 2 3 80\nlink 3 1 70\n' > survey
write='"$PROGRAM" write survey --limit 17 --out'
echo 'meshmap: --out is standard output, where the report goes' > refusal

# Takes an exit code, a file with what the terminal should show, and the line to run.
expect() {
  code=0
  at_terminal "$3" || code=$?
  if [ "$code" != "$1" ] || ! cmp -s screen "$2"; then
    echo "$3: it exited with $code, and showed:"
    cat -v screen
    exit 1
  fi
}

expect 2 refusal "$write /dev/tty"

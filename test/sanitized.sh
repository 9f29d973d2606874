#!/bin/sh
# Runs the C code, both legacy/ and its glue, under AddressSanitizer and UBSan.
set -eu
project=$(dirname "$0")/..
compile() { ${CC:-cc} -g -O1 -fsanitize=address,undefined -fno-sanitize-recover=all "$@"; }

# The old code allocates nothing, and the leak check needs ptrace, which a container may deny.
export ASAN_OPTIONS=detect_leaks=0

echo 'int main(void) { return 0; }' > probe.c
if ! { compile probe.c -o probe && ./probe; }; then
  echo "this C compiler's sanitizers don't work" > "$SKIP_FILE"
  exit 0
fi

# The glue is copied, so that it can't find a stet.h that an editor keeps beside it.
cp "$project/src/legacy.c" "$project"/test/sanitized/* .
compile -I"$project/legacy" driver.c "$project/legacy/beacon.c" -o driver
./driver

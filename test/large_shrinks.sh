#!/bin/sh
# Checks that a shrink lowers a built program's resident memory. Each load has its own process, so
# that what one has left with the allocator doesn't count in the next.
set -eu

if [ ! -r /proc/self/status ]; then
  echo 'resident memory is read from /proc' > "$SKIP_FILE"
  exit 0
fi

folder=$(mktemp -d)
trap 'rm -rf "$folder"' EXIT
stet build bench/shrinks.stet -o "$folder/shrinks"

"$folder/shrinks" rings 4000000
"$folder/shrinks" blocks 4194304
"$folder/shrinks" small_values 8000000
"$folder/shrinks" live_ring 4000000

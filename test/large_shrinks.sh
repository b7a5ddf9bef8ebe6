#!/bin/sh
# Checks that a shrink lowers a built program's resident memory, or at least that the rest of the
# program can reuse what it gives back. Each load has its own process, so that what one has left with
# the allocator doesn't count in the next.
set -eu

if [ ! -r /proc/self/status ]; then
  echo 'resident memory is read from /proc' > "$SKIP_FILE"
  exit 0
fi

folder=$(mktemp -d)
trap 'rm -rf "$folder"' EXIT
stet build bench/shrinks.stet -o "$folder/shrinks"
stet build bench/shrinks_with_tasks.stet -o "$folder/shrinks_with_tasks"

"$folder/shrinks" rings 4000000
"$folder/shrinks" blocks 4194304
"$folder/shrinks" small_values 8000000
"$folder/shrinks" live_ring 4000000

for program in shrinks shrinks_with_tasks; do
  "$folder/$program" rounds 1000000 > "$folder/rounds.txt"
  echo "$program, $(tail -n 1 "$folder/rounds.txt")"

  "$folder/$program" reuse 1000000 > "$folder/shrunk.txt"
  "$folder/$program" unshrunk_reuse 1000000 > "$folder/unshrunk.txt"
  shrunk=$(tail -n 1 "$folder/shrunk.txt")
  unshrunk=$(tail -n 1 "$folder/unshrunk.txt")
  echo "$program, after filling other lists: $shrunk MB, against $unshrunk MB without shrinks"
  test "$shrunk" -lt "$unshrunk"
done

#!/bin/sh
# A run in which millions of tokens pile up takes no more memory than it would in the hash table,
# plus what README.md allows its batches.
set -e

work=$(mktemp -d)
trap 'rm -r "$work"' EXIT
stet build bench/piled.stet -o "$work/piled"

# Takes the benchmark's arguments, the limit in bytes, and what it has to print.
check() {
  /usr/bin/time -f %M -o "$work/kb" "$work/piled" $1 > "$work/out"
  echo "piled $1: $(cat "$work/out"), $(cat "$work/kb") KB"
  test "$(cat "$work/out")" = "$3"
  test "$(cat "$work/kb")" -lt $(($2 / 1024))
}

for way in run stepped; do
  check "$way 100000 16000" 1600000000 \
    "652611.348 after 5216008 steps and 17616006 firings, peak store 6553857"
  check "$way 150000 5000" 2600000000 \
    "959937.954 after 7805042 steps and 26405040 firings, peak store 9830808"
done

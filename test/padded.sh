#!/bin/sh
# Ten million firings take seconds, however much of the graph is idle.
set -e

work=$(mktemp -d)
trap 'rm -r "$work"' EXIT
stet build bench/padded.stet -o "$work/padded"

"$work/padded" > "$work/out"
cat "$work/out"
while read -r _ firings _ ms _; do
  test "$firings" -ge 10000000
  test "$ms" -lt 5000
done < "$work/out"

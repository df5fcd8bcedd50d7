#!/bin/sh
# Ten million firings with latencies take seconds, however long the queue.
set -e

work=$(mktemp -d)
trap 'rm -r "$work"' EXIT
stet build bench/scheduled.stet -o "$work/scheduled"

"$work/scheduled" > "$work/out"
cat "$work/out"
while read -r name ms _; do
  # With half a million firings running at once, that load takes 5 to 9 s.
  if [ "$name" = running: ]; then limit=40000; else limit=20000; fi
  test "$ms" -lt "$limit"
done < "$work/out"

grep -q '^tide: .* 10011004 firings, 61476004 steps,' "$work/out"
grep -q '^negates: .* 666668 steps, 2000000 busy, peak queue 999997$' "$work/out"

#!/bin/sh
# Runs of ten million firings take seconds with a limit on their steps too, and stop just at it.
set -e

work=$(mktemp -d)
trap 'rm -r "$work"' EXIT
stet build bench/limited.stet -o "$work/limited"

"$work/limited" > "$work/out"
cat "$work/out"
while read -r _ ms _; do
  test "$ms" -lt 20000
done < "$work/out"

grep -q '^count: .* 15000000 firings, 10000000 steps, 1 latest, up to iteration 4999999$' "$work/out"
grep -q '^outputs: .* 10000020 firings, 20 steps, 1000000 latest, up to iteration 9$' "$work/out"
grep -q '^tide: .* 1000000 steps, 1 latest,' "$work/out"
grep -q '^waiting: .* 10500002 firings, 7000000500 steps, 1 latest, up to iteration 3500000$' "$work/out"

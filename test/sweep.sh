#!/bin/sh
# Runs the sweep and the unusual loads through the built benchmark, which has the real vector code.
# sweep.expected has the results that the machine gave before it was tuned.
set -e

work=$(mktemp -d)
trap 'rm -r "$work"' EXIT
stet build bench/sweep.stet -o "$work/sweep"

/usr/bin/time -f %M -o "$work/base_kb" "$work/sweep" 0
/usr/bin/time -f %M -o "$work/kb" "$work/sweep" 1 > "$work/out"
"$work/sweep" 1 carried branches chain tiny >> "$work/out"
diff test/sweep.expected "$work/out"

# The tide with no throttle has 17,530 iterations in flight. A frame for each would take 40 MB.
test "$(cat "$work/kb")" -lt $(($(cat "$work/base_kb") + 6144))

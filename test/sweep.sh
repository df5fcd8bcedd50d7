#!/bin/sh
# Runs the sweep and the unusual loads through the built benchmark, which has the real vector code.
# sweep.expected has the results that the machine gave before it was tuned.
. test/common.sh

build sweep
measure 0
base_kb=$kb

# The tide with no throttle has 17,530 iterations in flight. A frame for each would take 40 MB.
measure 1
test "$kb" -lt $((base_kb + 6144))
mv "$work/out" "$work/first"

measure 1 carried branches chain tiny
cat "$work/first" "$work/out" | diff test/sweep.expected -

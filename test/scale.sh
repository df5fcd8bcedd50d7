#!/bin/sh
# Runs ten million firings and more of the tide, and checks its time and memory. The benchmark
# itself fails if any height is wrong.
. test/common.sh

build main
for throttle in 1 8 ""; do
  measure 141000 $throttle
  expect tide firings = 10011004
  expect tide ms -lt 5000
done

measure 1000 8
base_kb=$kb

# With a throttle, a run that's a thousand times as long needs no more memory.
measure 1000000 8
test "$kb" -lt $((base_kb + 2048))

# Without one, tokens pile up, and each takes less than 256 bytes.
measure 1000000
expect tide peak_store -gt 500000
test "$kb" -lt $((base_kb + $(field tide peak_store) / 4))

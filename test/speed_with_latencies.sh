#!/bin/sh
# Ten million firings with latencies take seconds, however long the queue.
. test/common.sh

build speed
measure latencies
for load in tide unlimited negates queued pipelined chain backlog longest; do
  expect $load ms -lt 20000
done

# With half a million firings running at once, this load takes 5 to 9 s.
expect running ms -lt 40000

expect tide firings = 10011004
expect tide steps = 61476004

expect negates steps = 666668
expect negates busy_steps = 2000000
expect negates peak_queue = 999997

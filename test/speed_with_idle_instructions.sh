#!/bin/sh
# Ten million firings take seconds, however much of the graph is idle.
. test/common.sh

build speed
measure idle_instructions
for load in backlog tide carried ring branches chain rare; do
  expect $load firings -ge 10000000
  expect $load ms -lt 5000
done

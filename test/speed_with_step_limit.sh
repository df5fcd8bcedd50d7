#!/bin/sh
# Runs of ten million firings take seconds with a limit on their steps too, and stop just at it.
. test/common.sh

build speed
measure step_limit
for load in count outputs tide waiting; do
  expect $load ms -lt 20000
done

expect count firings = 15000000
expect count steps = 10000000
expect count latest = 1
expect count highest_iteration = 4999999

expect outputs firings = 10000020
expect outputs steps = 20
expect outputs latest = 1000000
expect outputs highest_iteration = 9

expect tide steps = 1000000
expect tide latest = 1

expect waiting firings = 10500002
expect waiting steps = 7000000500
expect waiting latest = 1
expect waiting highest_iteration = 3500000

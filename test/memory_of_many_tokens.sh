#!/bin/sh
# A run in which millions of tokens pile up takes no more memory than it would in the hash table,
# plus what README.md allows its batches.
. test/common.sh

build memory
for way in run stepped; do
  measure $way 100000 16000
  test "$kb" -lt $((1600000000 / 1024))
  expect waves total = 652611.348
  expect waves steps = 5216008
  expect waves firings = 17616006
  expect waves peak_store = 6553857

  measure $way 150000 5000
  test "$kb" -lt $((2600000000 / 1024))
  expect waves total = 959937.954
  expect waves steps = 7805042
  expect waves firings = 26405040
  expect waves peak_store = 9830808
done

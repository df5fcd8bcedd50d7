#!/bin/sh
# Ten million firings take seconds, even if the waiting tokens are listed after every step. In
# a graph of any shape, a list takes a short time for the call and for each token.
. test/common.sh

build speed
most_seconds=60
measure waiting_tokens

expect empty ms -lt 5000
expect empty listed = 40
expect empty steps = 10000063
expect empty firings = 10000124

expect shelved ms -lt 10000
expect shelved listed = 104999600
expect shelved steps = 10000043
expect shelved firings = 10000124

expect shorter ms -lt 5000
expect shorter listed = 200

expect outrun ms -lt 5000
expect outrun listed = 30000100

# Going through the presence bits of one of these graphs takes thousands of nanoseconds.
for seed in $(seq 0 11); do
  expect random$seed ns_each -lt 400
done

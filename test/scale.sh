#!/bin/sh
# Runs ten million firings and more through the built benchmark, and checks its time and memory.
set -e

work=$(mktemp -d)
trap 'rm -r "$work"' EXIT
stet build bench/main.stet -o "$work/bench"

# Runs the benchmark, which fails if any height is wrong, and sets firings, store, ms and kb.
measure() {
  /usr/bin/time -f %M -o "$work/kb" "$work/bench" "$@" > "$work/out"
  read -r firings _ _ _ store _ _ _ _ _ _ ms _ < "$work/out"
  store=${store%,}
  kb=$(cat "$work/kb")
  echo "bench $*: $(cat "$work/out"), $kb KB"
}

for throttle in 1 8 ""; do
  measure 141000 $throttle
  test "$firings" -eq 10011004
  test "$ms" -lt 5000
done

measure 1000 8
base_kb=$kb

# With a throttle, a run that's a thousand times as long needs no more memory.
measure 1000000 8
test "$kb" -lt $((base_kb + 2048))

# Without one, tokens pile up, and each takes less than 256 bytes.
measure 1000000
test "$store" -gt 500000
test "$kb" -lt $((base_kb + store / 4))

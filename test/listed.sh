#!/bin/sh
# Ten million firings take seconds, even if the waiting tokens are listed after every step.
set -e

work=$(mktemp -d)
trap 'rm -r "$work"' EXIT
stet build bench/listed.stet -o "$work/listed"

timeout 60 "$work/listed" > "$work/out"
cat "$work/out"
while read -r name ms _; do
  if [ "$name" = shelved: ]; then limit=10000; else limit=5000; fi
  test "$ms" -lt "$limit"
done < "$work/out"

grep -q '^empty: .* 40 tokens, 10000063 steps, 10000124 firings$' "$work/out"
grep -q '^shelved: .* 104999600 tokens, 10000043 steps, 10000124 firings$' "$work/out"
grep -q '^shorter: .* 200 tokens,' "$work/out"

#!/bin/sh
# Ten million firings take seconds, even if the waiting tokens are listed after every step. In
# a graph of any shape, a list takes a short time for the call and for each token.
set -e

work=$(mktemp -d)
trap 'rm -r "$work"' EXIT
stet build bench/listed.stet -o "$work/listed"

timeout 60 "$work/listed" > "$work/out"
cat "$work/out"
while read -r name time _; do
  case $name in
    shelved:) limit=10000 ;;
    random:) limit=400 ;; # In ns. Going through one of those graphs' presence bits takes thousands.
    *) limit=5000 ;;
  esac
  test "$time" -lt "$limit"
done < "$work/out"

grep -q '^empty: .* 40 tokens, 10000063 steps, 10000124 firings$' "$work/out"
grep -q '^shelved: .* 104999600 tokens, 10000043 steps, 10000124 firings$' "$work/out"
grep -q '^shorter: .* 200 tokens,' "$work/out"
grep -q '^outrun: .* 30000100 tokens,' "$work/out"
test "$(grep -c '^random: ' "$work/out")" -eq 12

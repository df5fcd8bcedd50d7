# What every script here begins with. It has no #! line, so it isn't run as a test itself.
set -e

work=$(mktemp -d)
trap 'rm -r "$work"' EXIT

# build NAME: builds bench/NAME.stet, for `measure` to run.
build() {
  stet build "bench/$1.stet" -o "$work/bench"
}

# measure ARGUMENT...: runs the benchmark, with its results in $work/out, and sets kb to its peak
# memory. It's stopped after $most_seconds, if a script has set that.
most_seconds=
measure() {
  ${most_seconds:+timeout $most_seconds} \
    /usr/bin/time -f %M -o "$work/kb" "$work/bench" "$@" > "$work/out"
  kb=$(cat "$work/kb")
  cat "$work/out"
  echo "with arguments $*, it took $kb KB"
}

# field RESULT FIELD: prints a field of one of the latest results. bench/results.stet writes them.
field() {
  grep "^$1 " "$work/out" | tr ' ' '\n' | sed -n "s/^$2=//p"
}

# expect RESULT FIELD OPERATOR VALUE: fails unless the field is there, and `test` says that it holds.
expect() {
  found=$(field "$1" "$2")
  if [ -z "$found" ] || ! test "$found" "$3" "$4"; then
    echo "$1: expected $2 $3 $4, but found '$found'" >&2
    exit 1
  fi
}

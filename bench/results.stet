// Times a benchmark's work, and writes what it found. A result is one line, which has a name and
// then fields such as `steps=120`. The scripts in test/ pick those out by name.

import dataflow { Statistics }

// Returns what the work gives, and how long it took.
pub fn timed<T, E>(work: fn() -> T fails E) -> (T, Duration) fails E {
  start = Clock.monotonic()
  result = work()
  (result, Clock.monotonic() - start)
}

// `more` is any fields that only this benchmark has, each with its name and its value.
pub fn line(name: Str, elapsed: Duration, statistics: Statistics, more: [(Text, Text)]) -> Text {
  var text = "{name} ms={elapsed.ms()} steps={statistics.steps} firings={statistics.firings} "
    + "busy_steps={statistics.busy_steps} peak_queue={statistics.peak_queue} "
    + "peak_store={statistics.peak_store}"
  for (field, value) in more { text.add(" {field}={value}") }
  text
}

import system { FakeLog, FakeStdout }

test "the demo reports each throttle setting, and a full store" {
  var stdout = FakeStdout.new()
  code = with Console = edit stdout, Log = FakeLog.new() { main() }
  expect code == 0

  printed = stdout.out.utf8_lossy()
  rows = printed.lines().map(line => line.words().list().join(" "))
  expect rows.has("1 15,843 3.23 14 14 1 same")
  expect rows.has("none 3,619 14.13 19 459 149 same")
  expect rows.count(row => row.ends_with(" same")) == 8
  expect rows.has("8 finished in 3,619 steps")
  expect printed.contains("none the matching store is full")
}

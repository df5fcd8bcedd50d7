import system { FakeLog, FakeStdout }

test "the demo reports each throttle setting, a full store and each number of processors" {
  var stdout = FakeStdout.new()
  code = with Console = edit stdout, Log = FakeLog.new() { main() }
  expect code == 0

  printed = stdout.out.utf8_lossy()
  rows = printed.lines().map(line => line.words().list().join(" "))
  expect rows.has("1 15,843 3.23 14 14 1 same")
  expect rows.has("none 3,619 14.13 19 459 149 same")
  expect rows.count(row => row.ends_with(" same")) == 8 + 14
  expect rows.has("8 finished in 3,619 steps")
  expect printed.contains("none the matching store is full")
  expect rows.has("1 no 313,924 1.00 1.000 14 3 same")
  expect rows.has("16 no 19,725 15.92 0.995 14 20 same")
  expect rows.has("unlimited no 14,470 21.69 - 0 55 same")
  expect rows.has("2 yes 25,676 1.99 0.996 16 15 same")
}

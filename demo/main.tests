import system { FakeLog, FakeStdout }

test "the quake and the tremor become exact, and an old calm minute is gone" {
  var stdout = FakeStdout.new()
  code = with Console = edit stdout, Log = FakeLog.new() { main() }
  printed = stdout.out.utf8_lossy()
  expect code == 0
  expect printed.contains("minute 6: exact") and printed.contains("minute 3: exact")
  expect printed.contains("minute 1 is no longer held")
}

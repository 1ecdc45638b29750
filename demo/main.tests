import system { FakeLog, FakeStdout }

test "the demo skips all but one of a million frames, and frees forgotten stacks" {
  set_time_limit(120s)
  var stdout = FakeStdout.new()
  code = with Console = edit stdout, Log = FakeLog.new() { main() }
  printed = stdout.out.utf8_lossy()
  expect code == 0 and printed.contains("young          1    999,999  {"~".repeat(39)}#\n")
  expect printed.contains("750 paused stacks died")
}

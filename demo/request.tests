import system { FakeLog, FakeStdout }

test "a server waits behind every busy task, unless it's handed the processor" {
  var stdout = FakeStdout.new()
  code = with Console = edit stdout, Log = FakeLog.new() { main() }
  expect code == 0
  expect stdout.out.utf8_lossy().lines() == ["with pick:     25 ms", "with hand_off: 1 ms"]
}

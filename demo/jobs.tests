import system { FakeLog, FakeStdout }

test "a script takes a quarter of the processor as lone tasks, and about its share in a group" {
  var stdout = FakeStdout.new()
  code = with Console = edit stdout, Log = FakeLog.new() { main() }
  expect code == 0
  expect stdout.out.utf8_lossy().lines() == ["as lone tasks: 25.0%", "in a group:    1.5%"]
}

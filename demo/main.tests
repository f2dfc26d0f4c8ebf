import system { FakeLog, FakeStdout }

test "the demo reports the broken repeat, and mends it" {
  var stdout = FakeStdout.new()
  code = with Console = edit stdout, Log = FakeLog.new() { main() }
  printed = stdout.out.utf8_lossy()
  expect code == 0
  expect printed.contains("A border with [half_turn(middle), shift(5, 0)] (13 values stored)")
  expect printed.contains("[(2, 1), (7, 1), (12, 1), (2, 3), (7, 3), (12, 3)]")
  expect printed.contains("↗ · ↑ · ↘ ↗ · ↑ · ↘ ↗ · ↑ · ↘")
}

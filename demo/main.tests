import system { FakeLog, FakeStdout }

test "the late readings are counted, and the gaps gather around them" {
  var stdout = FakeStdout.new()
  with Console = edit stdout, Log = FakeLog.new() { main() }
  lines = stdout.out.utf8_lossy().lines().map(line => "{line}")
  expect lines.size == 7
  expect lines[2] == "Two late minutes at noon: 1558 readings in 4096 slots"
  expect lines[3] == "  " + "▄".repeat(33) + "▂".repeat(15) + "▄".repeat(16)
  expect lines[4] == "The 178 readings from 12:00 to 13:00 average 21.2 degrees"
  expect lines[5] == "Only the evening kept: 360 readings in 1024 slots"
}

import system { FakeLog, FakeStdout }

test "hindsight shows that the room stayed occupied through a still moment" {
  var stdout = FakeStdout.new()
  code = with Console = edit stdout, Log = FakeLog.new() { main() }
  expect code == 0

  printed = stdout.out.utf8_lossy()
  expect printed.contains("minute 35: 79% likely to be in use, so unsure (stillness)\n")
  expect printed.contains("minute 35: 96% likely to be in use, so occupied\n")
  expect printed.contains("(garbled, which is impossible)\n")
}

import system { FakeLog, FakeStdout }

test "the demo clears every clash" {
  var stdout = FakeStdout.new()
  code = with Console = edit stdout, Log = FakeLog.new() { main() }
  expect code == 0
  expect stdout.out.utf8_lossy().ends_with(", with 0 clashes.\n")
}

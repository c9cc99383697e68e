import system { FakeLog, FakeStdout }

test "the demo describes its graph, and clears every clash" {
  var stdout = FakeStdout.new()
  code = with Console = edit stdout, Log = FakeLog.new() { main() }
  expect code == 0
  expect stdout.out.utf8_lossy() == """
    400 courses have 10216 links.
    No course stores more than 34 of them.
    Course 0 clashes with 387 others, and stores 7 links.
    These 14 courses all clash: [0, 60, 61, 62, 63, 64, 65, 66, 67, 69, 70, 71, 73, 74]
    In course order, the exams score 483355, with 410 clashes.
    After 1156 moves they score 31069, with 0 clashes.

    """
}

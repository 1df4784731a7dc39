import system { FakeLog, FakeStdout }

test "the demo draws ten panels, and marks folds in just one" {
  var stdout = FakeStdout.new()
  code = with Console = edit stdout, Log = FakeLog.new() { main() }
  expect code == 0

  panels =
    stdout.out.utf8_lossy().split_text("<g ").map(part => part.contains("<circle"))[1..].list()
  expect panels == [false, false, false, false, false, false, false, false, true, false]
}

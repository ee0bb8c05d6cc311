import system { FakeLog, FakeStdout }

test "the demo switches twice, refuses four requests and loses no frame" {
  var stdout = FakeStdout.new()
  with Console = edit stdout, Log = FakeLog.new() { main() }
  output = stdout.out.utf8_lossy()
  expect output.count("switched") == 2 and output.count("refused") == 4
  expect output.ends_with("47933 frames were played, and 0 were lost.\n")
}

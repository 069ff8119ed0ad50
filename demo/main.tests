import system { FakeLog, FakeStdout }

test "release notes are built like an article, apart from their last step" {
  var stdout = FakeStdout.new()
  code = with Console = edit stdout, Log = FakeLog.new() { main() }
  expect code == 0

  output = stdout.out.utf8_lossy()
  expect output.contains("  0.60  publish an article\n  0.22  claim expenses\n\n")
  expect output.contains("  1  publish    alike to depth 0\n  0  translate  not there\n")
  expect output.contains("Depth 2, in 1 of 3 workflows:\ndraft\n  --> review\n")
}

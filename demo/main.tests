import system { FakeLog, FakeStdout }

test "the demo survives a faulty sounding, and finds the boat" {
  var stdout = FakeStdout.new()
  code = with Console = edit stdout, Log = FakeLog.new() { main() }
  output = stdout.out.utf8_lossy()
  expect code == 0 and output.count("no guess fits") == 1
  expect output.contains("The boat is at 32.8 ± 0.3 (really 33.0).")
  expect output.contains("path starts at 2.5 (really 3.0).")
}

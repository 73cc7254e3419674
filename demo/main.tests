import system { FakeLog, FakeStdout }

test "the demo reports the pipeline's freedom" {
  var stdout = FakeStdout.new()
  code = with Console = edit stdout, Log = FakeLog.new() { main() }
  printed = stdout.out.utf8_lossy()
  expect code == 0
  expect printed.contains("lint     positions 1 to 5\n")
  expect printed.contains("There are 33 valid orders.")
  expect printed.contains("fetch comes before test in 33 of them (forced).\n")
  expect printed.contains("docs comes before compile in 18 of them.\n")
}

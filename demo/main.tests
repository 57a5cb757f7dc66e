import system { FakeLog, FakeStdout }

test "the demo explains both numbers" {
  var stdout = FakeStdout.new()
  code = with Console = edit stdout, Log = FakeLog.new() { main() }
  expect code == 0

  printed = stdout.out.utf8_lossy()
  expect printed.count("Tree ") == 2 and printed.count("Layer ") == 5
  expect printed.contains("Only 2 cables cross between Ash, Beech, Cedar | Delta, Estuary, Fjord.")
  expect printed.contains("9 cables run among Ash, Beech, Cedar.\n4 layers could only hold 8.")
}

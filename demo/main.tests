import system { FakeLog, FakeStdout }

test "the demo prints its splits, a distribution and a refusal" {
  var stdout = FakeStdout.new()
  code = with Console = edit stdout, Log = FakeLog.new() { main() }
  printed = stdout.out.utf8_lossy()
  expect code == 0
  expect printed.starts_with("1993406774 invoices come to $12,345.67.")
  expect printed.contains("\n31575 sets of different payments come to $1,000.00")
  expect printed.contains("\n  3 in 6 of 27 throws\n")
  expect printed.ends_with("the nearest are 12 and 16\n")
}

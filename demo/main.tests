import system { FakeLog, FakeStdout }

test "the demo finds three tiers, and doubts the bakery most" {
  var stdout = FakeStdout.new()
  code = with Console = edit stdout, Log = FakeLog.new() { main() }
  printed = stdout.out.utf8_lossy()
  expect code == 0
  expect printed.contains(
    "growers          0       80        1\ngroup 1          0        0       81\n"
  )
  expect printed.contains("Least certain:\n  bakery: ")
}

import system { FakeLog, FakeStdout }

test "the demo reports the damage, and not the write in transit" {
  var stdout = FakeStdout.new()
  code = with Console = edit stdout, Log = FakeLog.new() { main() }
  expect code == 0
  expect stdout.out.utf8_lossy().trim_end() == """
    status: mismatched
    missing: 1 (1200)
    extra: 1 (77000)
    altered: 4 (9000, 31000, 31001, 31002)
      name: truncated in 3 rows (31000: "Customer 31000" -> "Customer 3")
      balance: rounded in 1 row (9000: "10.25" -> "10.00")
    caught up: 1
    undecided: 0
    unchecked ranges: 0
    """
}

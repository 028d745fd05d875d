import system { FakeLog, FakeStdout }

const readme: [u8] = embed "../README.md"
const program: [u8] = embed "first_check.stet"

test "README.md shows this program, and what it prints" {
  var stdout = FakeStdout.new()
  code = with Console = edit stdout, Log = FakeLog.new() { main() }
  expect code == 0
  expect readme.contains(concat(["```stet\n", program, "```"]))
  expect readme.contains(concat(["$ stet run demo/first_check.stet\n", stdout.out, "```"]))
}

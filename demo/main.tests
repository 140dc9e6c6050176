import system { FakeLog, FakeStdout }

test "the demo nests its regions, and cuts its highlight in three" {
  var stdout = FakeStdout.new()
  status = with Console = edit stdout, Log = FakeLog.new() { main() }
  printed = stdout.out.utf8_lossy()
  expect status == 0
  expect printed.contains("statement > sum > price call > price arguments\n")
  expect printed.contains("19..27 grows to the sum at 8..33\n")
  expect printed.contains("the statement has: price call, highlight 1, tax call\n")
  expect printed.ends_with("^^^            highlight 2\n")
}

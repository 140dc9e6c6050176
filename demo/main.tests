import system { FakeLog, FakeStdout }

test "the demo nests its regions, cuts its highlight in three, and follows an edit" {
  var stdout = FakeStdout.new()
  status = with Console = edit stdout, Log = FakeLog.new() { main() }
  printed = stdout.out.utf8_lossy()
  expect status == 0
  expect printed.contains("statement > sum > price call > price arguments\n")
  expect printed.contains("19..27 grows to the sum at 8..33\n")
  expect printed.contains("the statement has: price call, highlight 1, tax call\n")
  expect printed.contains("^^^            highlight 2\n\nThe user types")
  expect printed.contains("That removes highlight 0, which was at 19..21.\n")
  expect printed.contains("""
    total = price(coffee, 12) + tax(rate)
    ^^^^^^^^^^^^^^^^^^^^^^^^^^^^^^^^^^^^^  statement
            ^^^^^^^^^^^^^^^^^                price call
                 ^^^^^^^^^^^^                  price arguments
    """)
  expect printed.ends_with("{" ".repeat(28)}^^^            highlight 2\n")
}

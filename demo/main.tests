import system { FakeLog, FakeStdout }

test "the statements keep the arithmetic alive" {
  var stdout = FakeStdout.new()
  code = with Console = edit stdout, Log = FakeLog.new() { main() }
  expect code == 0
  expect stdout.out.utf8_lossy() == """
    Froze 4 rules of arithmetic.
      count 1: sum, product, factor
      count 1: number
    Can't rename sum: the object is frozen.
    Froze 2 more for statements.
      count 1: block, statement
      count 2: sum, product, factor
      count 1: number
    Releasing arithmetic freed 0 rules.
    Releasing statements freed 6 rules.

    """
}

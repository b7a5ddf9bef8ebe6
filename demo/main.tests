import system { FakeLog, FakeStdout }

test "the statements keep the arithmetic alive" {
  var stdout = FakeStdout.new()
  code = with Console = edit stdout, Log = FakeLog.new() { main() }
  expect code == 0
  expect stdout.out.utf8_lossy() == """
    Froze 4 rules of arithmetic.
      count 1: sum, product, factor
      count 1: number
    Can't rename sum: the object is frozen.
    Froze 2 more for statements.
      count 1: block, statement
      count 2: sum, product, factor
      count 1: number
    Releasing arithmetic freed 0 rules.
    Releasing statements freed 6 rules.

    """
}

test "a refused rule leaves nothing behind" {
  var heap = GraphHeap<Text>()
  root = heap.allocate("parent")
  parent = root.id
  heap.freeze(parent)
  for _ in 0..100 { expect add_rule(edit heap, parent, "rule") fails :frozen }
  expect heap.size == 1
  expect heap.release(root) == 1 and heap.size == 0
  expect add_rule(edit heap, parent, "rule") fails :freed
  expect heap.size == 0
}

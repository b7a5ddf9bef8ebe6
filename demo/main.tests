import system { FakeLog, FakeStdout }

test "the statements keep the arithmetic alive" {
  var stdout = FakeStdout.new()
  code = with Console = edit stdout, Log = FakeLog.new() { main() }
  expect code == 0
  expect stdout.out.utf8_lossy() == """
    Froze 4 rules of arithmetic.
      count 1: sum, product, factor
      count 1: number
    Can't rename sum: the object is frozen.
    Froze 2 more for statements.
      count 1: block, statement
      count 2: sum, product, factor
      count 1: number
    Releasing arithmetic freed 0 rules.
    Releasing statements freed 6 rules.

    """
}

test "a refused rule leaves nothing behind" {
  var heap = GraphHeap<Text>()
  root = heap.allocate("parent")
  parent = root.id
  heap.freeze(parent)
  for _ in 0..100 { expect add_rule(edit heap, parent, "rule") fails :frozen }
  expect heap.size == 1
  expect heap.release(root) == 1 and heap.size == 0
  expect add_rule(edit heap, parent, "rule") fails :freed
  expect heap.size == 0
}

// A u8 picks one of the ids or roots so far.
type Step = add_rule(u8) | build_arithmetic | build_statements(u8) | freeze(u8) | release(u8)

data Grammars { heap: GraphHeap<Text>, ids: List<Id<Text>>, roots: List<Root<Text>> = [] }

fn Grammars.apply(edit self, step: Step) {
  match step {
    :add_rule(parent) => @ids.push(add_rule(edit @heap, @pick(parent), "rule"))
    :build_arithmetic => @hold(build_arithmetic(edit @heap))
    :build_statements(expression) => @hold(build_statements(edit @heap, @pick(expression)))
    :freeze(object) => _ = @heap.freeze(@pick(object))
    :release(root) => if @roots.size > 0 { @heap.release(@roots.remove(Int(root) % @roots.size)) }
  }
}

fn Grammars.pick(self, n: u8) -> Id<Text> { @ids[Int(n) % @ids.size] }

fn Grammars.hold(edit self, take root: Root<Text>) {
  @ids.push(root.id)
  @roots.push(root)
}

test "no helper leaks, whether it's accepted or refused" (steps: List<Step>) {
  // The first id is another heap's, and the second has been freed.
  var other = GraphHeap<Text>()
  var grammars = Grammars { heap: GraphHeap(), ids: [other.allocate("foreign").id] }
  grammars.hold(grammars.heap.allocate("freed"))
  grammars.apply(:release(0))
  for step in steps {
    size = grammars.heap.size
    grammars.apply(step) catch _ { expect grammars.heap.size == size }
  }

  while grammars.roots.pop() is some(root) { grammars.heap.release(root) }
  for id in grammars.ids {
    if grammars.heap.has(id) { grammars.heap.freeze(id) }
  }

  expect grammars.heap.size == 0
}

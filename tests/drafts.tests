// Examples of thawing and discarding.

import frozengraph { GraphHeap, Id, Root }
import ./two_heaps { expect_panic_at_foreign_root }

data Grammar {
  program: Id<Text>,
  sum: Id<Text>,
  product: Id<Text>,
  number: Id<Text>,
  name: Id<Text>,
}

// A heap of five frozen objects, and its only root, which is program's.
fn frozen_grammar() -> (GraphHeap<Text>, Root<Text>, Grammar) {
  var heap = GraphHeap<Text>()
  program = heap.allocate("program")
  sum = heap.allocate("sum")
  product = heap.allocate("product")
  number = heap.allocate("number")
  name = heap.allocate("name")
  for target in [sum.id, name.id] { heap.add_field(program.id, target) }
  heap.add_field(program.id, none)
  heap.add_field(sum.id, product.id)
  for target in [sum.id, number.id, name.id] { heap.add_field(product.id, target) }

  grammar = Grammar {
    program: program.id,
    sum: sum.id,
    product: product.id,
    number: number.id,
    name: name.id,
  }

  heap.release(sum)
  heap.release(product)
  heap.release(number)
  heap.release(name)
  heap.freeze(program.id)
  (heap, program, grammar)
}

test "discarding an unfinished cycle frees it, and the frozen base that only it held" {
  var (heap, base, grammar) = frozen_grammar()
  block = heap.allocate("block", field_count: each(0, 5))
  statement = heap.allocate("statement")
  heap.add_field(block.id, statement.id)
  for target in [block.id, statement.id, grammar.sum] { heap.add_field(statement.id, target) }
  expect heap.discard(statement) == 0 and heap.release(base) == 1
  expect heap.discard(block) == 6 and heap.size == 0
}

test "discarding a frozen object's root is releasing it" {
  var (heap, root, grammar) = frozen_grammar()
  sum = heap.retain(grammar.sum)
  expect heap.discard(root) == 1 and heap.discard(sum) == 4
}

test "discarding another heap's root panics" {
  is_frozen = each(false, true)
  expect_panic_at_foreign_root(() => {
    var (heap, _, _) = frozen_grammar()
    var (other, root, _) = frozen_grammar()
    _ = heap.allocate("twin")
    heap.discard(if is_frozen { root } else { other.allocate("twin") })
  })
}

// Giving up many roots together.

import frozengraph { GraphHeap, Root }
import ./support/panics { expect_panic_at_foreign_root }

test "roots that are given up together leave only what another root reaches" {
  var heap = GraphHeap<Text>()
  a = heap.allocate("a")
  b = heap.allocate("b")
  c = heap.allocate("c")
  d = heap.allocate("d")
  for (source, target) in [(a.id, b.id), (b.id, a.id), (b.id, c.id), (c.id, c.id), (d.id, d.id)] {
    heap.add_field(source, target)
  }

  other_a = heap.retain(a.id)
  other_c = heap.retain(c.id)
  expect heap.discard_all([a, other_a, b, d, c]) == 3
  expect heap.size == 1 and not heap.is_frozen(other_c.id) and heap.reference_count(other_c.id) == 2
  expect heap.discard_all([]) == 0 and heap.size == 1 and heap.reference_count(other_c.id) == 2
  expect heap.discard(other_c) == 1
}

test "giving up another heap's root among one's own panics" {
  position = each(0..=2)
  expect_panic_at_foreign_root(() => {
    var heap = GraphHeap<Int>(), other = GraphHeap<Int>()
    var roots: List<Root<Int>> = [heap.allocate(0), heap.allocate(1)]
    roots.insert(position, other.allocate(0))
    heap.discard_all(roots)
  })
}

// Counts that are deferred, or too large for a header.

import frozengraph { GraphHeap, Root, graph_of, set_count }
import /heap/graph { large_count }
import /test/support/chains { ring }

test "a new field keeps its target alive, however many are waiting to be counted" {
  var heap = GraphHeap<Int>()
  (base, ids) = ring(edit heap, 3)
  heap.freeze(base.id)

  field_count = each(1, 63, 64, 65, 200)
  holder = heap.allocate(0, field_count)
  for number in 0..field_count {
    heap.set_field(holder.id, number, ids[number % 3])
    expect heap.reference_count(base.id) == number + 2
  }

  expect heap.release(base) == 0 and heap.release(holder) == 4
}

// No test could retain an object 2^32 times, so this starts just short of that.
test "a count can outgrow its header, and shrink again" {
  var heap = GraphHeap<Int>()
  (root, ids) = ring(edit heap, 2)
  start = Int(large_count) - 2
  graph_of(edit heap).count_deferred()
  for id in ids { set_count(edit heap, id, start) }

  var roots = List<Root<Int>>()
  for extra in 1..=4 {
    roots.push(heap.retain(root.id))
    heap.add_field(root.id, ids[1])
    for id in ids { expect heap.reference_count(id) == start + extra }
  }

  while roots.pop() is some(extra) {
    expect heap.release(extra) == 0 and heap.reference_count(root.id) == start + roots.size
  }

  // The ring's two fields and the four new ones are now inside the group.
  heap.freeze(root.id)
  expect heap.reference_count(root.id) == 2 * start - 2

  holder = heap.allocate(0)
  heap.add_field(holder.id, ids[1])
  expect heap.reference_count(root.id) == 2 * start - 1
  expect heap.release(holder) == 1 and heap.reference_count(root.id) == 2 * start - 2
}

test "a slot's next object doesn't inherit a large count" {
  var heap = GraphHeap<Int>()
  first = heap.allocate(0)
  for count in [Int(large_count) + 50, 1] { set_count(edit heap, first.id, count) }
  heap.release(first)

  second = heap.allocate(1)
  start = Int(large_count) - 3
  set_count(edit heap, second.id, start)
  for extra in 1..=5 {
    heap.add_field(second.id, second.id)
    expect heap.reference_count(second.id) == start + extra
  }
}

test "a discard goes by a count that has outgrown its header" {
  var heap = GraphHeap<Int>()
  (root, ids) = ring(edit heap, 2)
  graph_of(edit heap).count_deferred()
  count = Int(large_count) + each(-1, 0, 1, 2)
  set_count(edit heap, ids[1], count)
  expect heap.discard(root) == 0 and heap.reference_count(ids[1]) == count
  expect heap.field(ids[1], 0) == ids[0]
}

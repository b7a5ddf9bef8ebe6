// Freezing a graph, and releasing it.

import frozengraph { GraphHeap, Id, has_dropped_every_value, order_of, slot_of }
import /heap/freeze_order { last_freeze }
import /test/support/chains { ring }

test "a frozen cycle has one count, whichever member is held" {
  var heap = GraphHeap<Int>()
  size = each(1, 2, 5)
  (first, ids) = ring(edit heap, size)
  expect heap.freeze(first.id) == size

  last = heap.retain(ids[size - 1])
  for id in ids {
    expect heap.reference_count(id) == 2 and heap.group_leader(id) == heap.group_leader(ids[0])
  }

  expect heap.release(first) == 0 and heap.release(last) == size
  expect heap.size == 0 and has_dropped_every_value(heap)
}

test "freeing a group passes the release on" {
  var heap = GraphHeap<Int>()
  (upper, upper_ids) = ring(edit heap, 2)
  (lower, lower_ids) = ring(edit heap, 3)
  heap.add_field(upper_ids[0], lower_ids[1])
  heap.add_field(upper_ids[1], lower_ids[2])
  expect heap.freeze(upper.id) == 5
  expect heap.reference_count(upper.id) == 1 and heap.reference_count(lower.id) == 3
  expect heap.release(lower) == 0 and heap.release(upper) == 5
}

test "a frozen object rejects every write" {
  var heap = GraphHeap<Int>()
  (root, ids) = ring(edit heap, 2)
  heap.freeze(root.id)
  expect heap.set_value(ids[1], 9) fails :frozen
  expect heap.edit_value(ids[1], (edit value) => { value = 9 }) fails :frozen
  expect heap.set_field(ids[1], 0, none) fails :frozen
  expect heap.add_field(ids[1], none) fails :frozen
  expect heap.value(ids[1]) == 1 and heap.field_count(ids[1]) == 1
  expect heap.field(ids[1], 0) == root.id
}

test "freezing an abandoned cycle frees it" {
  var heap = GraphHeap<Int>()
  (root, ids) = ring(edit heap, 3)
  expect heap.release(root) == 0
  expect heap.freeze(ids[1]) == 3 and heap.size == 0
  expect heap.freeze(ids[1]) fails :freed
}

// No test could freeze 2^32 times, so this starts just short of that.
test "each object has the number of the freeze that froze it, until the numbers run out" {
  var heap = GraphHeap<Int>()
  order_of(edit heap).latest = last_freeze - 2
  var base: Id<Int>? = none
  for number in [last_freeze - 1, last_freeze, last_freeze] {
    (root, ids) = ring(edit heap, 3)
    heap.add_field(root.id, base)
    expect heap.freeze(root.id) == 3 and heap.freeze(root.id) == 0
    expect ids.all(id => order_of(heap).numbers[slot_of(id)] == number)
    base = root.id
  }

  expect order_of(heap).numbers[0] == last_freeze - 1
}

test "a mutable object that points into a frozen group stays mutable, and keeps it alive" {
  var heap = GraphHeap<Text>()
  a = heap.allocate("a")
  b = heap.allocate("b")
  holder = heap.allocate("holder")
  for (source, target) in [(a.id, b.id), (b.id, a.id), (holder.id, b.id)] {
    heap.add_field(source, target)
  }

  heap.release(b)
  expect heap.freeze(a.id) == 2 and not heap.is_frozen(holder.id)
  expect heap.reference_count(a.id) == 2 and heap.release(a) == 0

  heap.set_field(holder.id, 0, none)
  expect heap.size == 1
}

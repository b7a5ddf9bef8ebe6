// Gives a heap the ids of objects that it has freed.

import frozengraph { GraphHeap, Id, slot_of, tag_of }
import /test/support/chains { ring }

// `holder` is mutable, and has a field.
fn expect_to_find_nothing(edit heap: GraphHeap<Int>, id: Id<Int>, holder: Id<Int>) {
  expect not heap.has(id) and not heap.is_frozen(id)
  expect heap.value(id) fails :freed
  expect heap.field(id, 0) fails :freed
  expect heap.field_count(id) fails :freed
  expect heap.group_leader(id) fails :freed
  expect heap.reference_count(id) fails :freed
  expect heap.retain(id) fails :freed
  expect heap.freeze(id) fails :freed
  expect heap.thaw(id, []) fails :freed
  expect heap.set_value(id, 0) fails :freed
  expect heap.edit_value(id, (edit value) => { value = 0 }) fails :freed
  expect heap.set_field(id, 0, none) fails :freed
  expect heap.add_field(id, none) fails :freed
  expect heap.set_field(holder, 0, id) fails :freed
  expect heap.add_field(holder, id) fails :freed
}

test "a freed object isn't mistaken for the one that takes its slot" {
  var heap = GraphHeap<Int>()
  first = heap.allocate(1)
  stale = first.id
  heap.release(first)

  second = heap.allocate(2)
  expect slot_of(second.id) == slot_of(stale) and not heap.has(stale)
  expect heap.value(stale) fails :freed
  expect heap.add_field(second.id, stale) fails :freed
  expect heap.field_count(second.id) == 0
}

// The table of first objects only has whole pages in a heap of over a thousand objects.
test "every call refuses a freed id in a large heap, before and after its slot is reused" {
  var heap = GraphHeap<Int>()
  var roots = List.filled_by(2100, value => heap.allocate(value, field_count: 1))
  holder = heap.allocate(0, field_count: each(1, 4, 5))
  root = roots.swap_remove(each(0, 1023, 1024, 2099))
  stale = root.id
  heap.release(root)
  expect_to_find_nothing(edit heap, stale, holder.id)

  successor = heap.allocate(-1, field_count: 1)
  for value in 0..1024 { roots.push(heap.allocate(value)) }
  expect_to_find_nothing(edit heap, stale, holder.id)
  expect slot_of(successor.id) == slot_of(stale) and heap.reference_count(successor.id) == 1
  expect roots.all(other => heap.has(other.id))
}

test "every call refuses a freed id once its slot is given back, and once it comes back" {
  var heap = GraphHeap<Int>(), stale = List<Id<Int>>()
  holder = heap.allocate(0, field_count: each(1, 4, 5))
  kept = List.filled_by(each(0, 63, 1022, 1023, 1024), value => heap.allocate(value))
  for size in [1100, 3, 2100] {
    (root, ids) = ring(edit heap, size)
    for id in stale { expect_to_find_nothing(edit heap, id, holder.id) }
    expect ids.all(id => heap.has(id)) and kept.all(other => heap.has(other.id))

    expect heap.discard(root) == size and heap.shrink() == size
    stale.extend(ids)
    for id in stale { expect_to_find_nothing(edit heap, id, holder.id) }
  }
}

// Only a heap that has drawn the same tag could give out such an id.
test "every call refuses an id whose slot the heap doesn't have" {
  var heap = GraphHeap<Int>(), larger = GraphHeap<Int>()
  tag_of(edit larger) = tag_of(heap)
  holder = heap.allocate(0, field_count: 1)
  _ = larger.allocate(0)
  if each(false, true) { larger.release(larger.allocate(1)) }
  expect_to_find_nothing(edit heap, larger.allocate(2).id, holder.id)
}

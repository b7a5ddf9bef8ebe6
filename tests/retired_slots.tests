// Slots that have held their last generation of objects, and so can't be reused.

import frozengraph { GraphHeap, Id, graph_of, limited_heap, slot_of, retire_after_next_object }
import /heap/runs { min_run_size }
import /test/support/chains { ring }

// Gives a heap this many vacant slots, and retires those whose bits are set. Returns the ids of the
// objects that they held.
fn add_retired_slots(edit heap: GraphHeap<Int>, slot_count: Size, bits: Int) -> List<Id<Int>> {
  var roots = List.filled_by(slot_count, value => heap.allocate(value))
  var stale = roots.map(root => root.id)
  while roots.pop() is some(root) {
    heap.release(root)
    if ((bits >> roots.size) & 1) == 1 {
      retire_after_next_object(edit heap)
      last = heap.allocate(0)
      stale.push(last.id)
      heap.release(last)
    }
  }

  stale
}

test "a slot is retired before its generation can wrap around" {
  var heap = GraphHeap<Int>()
  heap.release(heap.allocate(0))
  retire_after_next_object(edit heap)
  expect heap.release(heap.allocate(1)) == 1
  expect slot_of(heap.allocate(2).id) == 1
}

test "a slot is retired from a run too" {
  var heap = GraphHeap<Int>()
  heap.release(heap.allocate(0))
  retire_after_next_object(edit heap)
  (root, _) = ring(edit heap, min_run_size)
  heap.freeze(root.id)
  expect heap.release(root) == min_run_size and not graph_of(heap).vacant.has(0)
}

// The proofs would still pass if other slots were retired with it.
test "retiring a slot leaves all the others for reuse" {
  var heap = GraphHeap<Int>()
  slot_count = 2 * min_run_size
  roots = List.filled_by(slot_count, value => heap.allocate(value))
  for root in take roots { heap.release(root) }

  retire_after_next_object(edit heap)
  (root, _) = ring(edit heap, each(1, 3, min_run_size))
  heap.freeze(root.id)
  heap.release(root)
  expect graph_of(heap).vacant.size == slot_count - 1
}

test "copies fit in new slots and vacant ones, but not in those that were retired" {
  var heap = limited_heap(max_slots: 4, max_words: 16)
  small = slot_of(heap.allocate(0, field_count: 4).id)
  large = slot_of(heap.allocate(1, field_count: 5).id)
  heap.release(heap.allocate(2))
  expect graph_of(heap).can_copy([small, large]) and not graph_of(heap).can_copy([large, large])
  expect not graph_of(heap).can_copy([small, small, small])

  retire_after_next_object(edit heap)
  heap.release(heap.allocate(3))
  expect graph_of(heap).can_copy([large]) and not graph_of(heap).can_copy([small, small])
}

test "a retired slot is given back, and comes back retired" {
  bits = each(0..16)
  max_slots = each(u32(4), u32(5))
  field_count = each(0, 5)
  var heap = limited_heap(max_slots)
  stale = add_retired_slots(edit heap, 4, bits)
  expect heap.shrink() == 4 and heap.shrink() == 0

  usable = List.filled_by(max_slots, index => index).filter(index => ((bits >> index) & 1) == 0)
  for _ in 0..2 {
    roots = usable.map(index => heap.allocate(index, field_count))
    expect roots.map(root => Int(slot_of(root.id))) == usable
    expect roots.map(root => copy heap.value(root.id)) == usable
    expect stale.all(id => not heap.has(id))

    slot_count = graph_of(heap).headers.size
    expect heap.allocate(0, field_count) fails :full
    expect graph_of(heap).headers.size == slot_count
    for root in take roots { expect heap.freeze(root.id) == 1 and heap.release(root) == 1 }

    expect heap.shrink() == ((usable.last() else -1) + 1)
  }
}

test "a thaw counts the slots that were given back as room, unless they were retired" {
  bits = each(0..8)
  var heap = limited_heap(max_slots: 5)
  (root, _) = ring(edit heap, 2)
  heap.freeze(root.id)
  _ = add_retired_slots(edit heap, 3, bits)
  expect heap.shrink() == 3
  if bits is 0 | 1 | 2 | 4 {
    expect heap.thaw(root.id, []).1.size == 2
  } else {
    expect heap.thaw(root.id, []) fails :full
    expect heap.size == 2 and heap.shrink() == 0
  }
}

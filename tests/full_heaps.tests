// Running out of slots or of words for fields, and reusing them so as not to.

import frozengraph { GraphHeap, Refusal, graph_of, limited_heap }
import /heap/runs { min_run_size }
import ./support/graphs { frozen_chain }

expect "{Refusal.full}" == "the heap has run out of 32-bit addresses for objects or fields"

test "an object with more than 2^31 fields is refused, and takes no slot" {
  var heap = GraphHeap<Text>()
  expect heap.allocate("wide", field_count: (1 << 31) + 1) fails :full
  expect heap.size == 0 and heap.shrink() == 0
}

test "a full heap refuses to grow, until something is freed" {
  var heap = limited_heap(max_slots: 2, max_words: 8)
  first = heap.allocate(1, field_count: 8)
  expect heap.allocate(2, field_count: 5) fails :full

  second = heap.allocate(2, field_count: 4)
  expect heap.allocate(3) fails :full
  expect heap.add_field(first.id, second.id) fails :full
  expect heap.add_field(second.id, second.id) fails :full
  expect heap.size == 2 and heap.reference_count(second.id) == 1

  heap.release(first)
  expect heap.allocate(3, field_count: 8) succeeds
}

test "a thaw is refused as full only if the whole draft doesn't fit, and then changes nothing" {
  spare_slots = each(u32(1), u32(2))
  spare_words = each(u32(15), u32(16))
  is_reused = each(false, true)
  var heap = limited_heap(max_slots: 2 + spare_slots, max_words: 16 + spare_words)
  top = heap.allocate(0, field_count: 5)
  leaf = heap.allocate(1, field_count: 8)
  heap.set_field(top.id, 0, leaf.id)
  heap.freeze(top.id)
  if is_reused { heap.release(heap.allocate(2, field_count: 6)) }

  if spare_slots == 2 and spare_words == 16 {
    expect heap.thaw(top.id, [leaf.id]).1.size == 2
    expect heap.thaw(leaf.id, [top.id]) fails :not_reached
  } else {
    before = copy graph_of(heap)
    expect heap.thaw(top.id, [leaf.id]) fails :full
    expect graph_of(heap).headers == before.headers and graph_of(heap).vacant == before.vacant
    expect graph_of(heap).pool.words == before.pool.words and heap.size == 2
    expect heap.thaw(top.id, []).1.size == 1
  }
}

test "an allocation that's refused brings no slot back" {
  var heap = limited_heap(max_words: 7)
  heap.release(heap.allocate(0))
  expect heap.shrink() == 1
  expect heap.allocate(0, field_count: 5) fails :full
  expect heap.shrink() == 0
}

test "freed blocks stop counting toward a full heap once it has shrunk, wherever they lay" {
  var heap = limited_heap(max_words: 64)
  first = heap.allocate(0, field_count: 16)
  middle = heap.allocate(1, field_count: 9)
  last = heap.allocate(2, field_count: 8)
  grown = heap.allocate(3, field_count: 8)
  heap.release(first)
  heap.add_field(grown.id, middle.id)
  heap.release(last)
  expect heap.allocate(4, field_count: 32) fails :full

  expect heap.shrink() == 0 and graph_of(heap).pool.words.size == 32
  expect heap.allocate(4, field_count: 32) succeeds
  expect heap.allocate(5, field_count: 5) fails :full
  expect heap.shrink() == 0 and heap.field(grown.id, 8) == middle.id
}

// The proofs would still pass if slots or blocks were never reused.
test "a heap stops growing once it frees as much as it builds" {
  var heap = GraphHeap<Int>(), sizes = List<(Int, Int)>()
  has_holder = each(false, true)
  for _ in 0..4 {
    (root, _) = frozen_chain(edit heap, field_count: 9)
    holder = heap.allocate(0, field_count: 5)
    if has_holder { heap.set_field(holder.id, 0, root.id) }
    heap.release(root)
    heap.release(holder)
    sizes.push((graph_of(heap).headers.size, graph_of(heap).pool.words.size))
  }

  expect sizes.all(size => size == (min_run_size + 1, 16 * min_run_size + 8))
}

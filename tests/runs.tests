// Freeing a run, which is a graph in consecutive slots that was frozen all at once.

import frozengraph { GraphHeap, graph_of, has_dropped_every_value, leads_run, set_count, slot_of }
import /heap/graph { large_count }
import /heap/runs { min_run_size }
import /test/support/chains { ring }
import ./support/graphs { frozen_chain }

// Freeing a run in order only affects speed, so no other test would notice its loss.
test "a graph that's frozen and released whole leaves its slots in order" {
  var heap = GraphHeap<Int>()
  for _ in 0..2 {
    (root, ids) = ring(edit heap, min_run_size)
    expect ids.map(id => slot_of(id)).is_sorted()
    heap.freeze(root.id)
    expect heap.release(root) == min_run_size and has_dropped_every_value(heap)
  }
}

test "a run can still be freed whole after a shrink" {
  var heap = GraphHeap<Int>()
  (before, _) = frozen_chain(edit heap)
  (kept, _) = frozen_chain(edit heap)
  (after, _) = frozen_chain(edit heap)
  heap.release(before)
  heap.release(after)
  expect heap.shrink() == min_run_size
  expect leads_run(heap, kept.id)
  expect heap.release(kept) == min_run_size and heap.shrink() == 2 * min_run_size
}

test "a run's slots aren't freed together once they hold other objects" {
  var heap = GraphHeap<Int>()
  top = heap.allocate(0)
  for _ in 1..min_run_size {
    leaf = heap.allocate(1)
    heap.add_field(top.id, leaf.id)
    heap.release(leaf)
  }

  heap.freeze(top.id)
  heap.release(top)

  // Only one reference enters these slots too, but it doesn't reach the abandoned cycle.
  single = heap.allocate(0)
  (cycle, _) = ring(edit heap, min_run_size - 1)
  heap.freeze(single.id)
  expect heap.release(cycle) == 0 and heap.release(single) == 1
}

test "releasing a run's neighbor leaves the run alone" {
  var heap = GraphHeap<Int>()
  neighbor = heap.allocate(0)
  (root, _) = ring(edit heap, min_run_size)
  top = heap.allocate(0)
  heap.add_field(top.id, root.id)
  heap.release(root)
  other_neighbor = heap.allocate(0)
  for id in [neighbor.id, top.id, other_neighbor.id] { heap.freeze(id) }

  expect heap.release(neighbor) == 1 and heap.release(other_neighbor) == 1
  expect heap.release(top) == min_run_size + 1
}

test "an object that's allocated in the middle of a graph isn't freed with it" {
  var heap = GraphHeap<Int>()
  (upper, _) = ring(edit heap, min_run_size)
  (abandoned, ids) = ring(edit heap, 1)
  (lower, _) = ring(edit heap, min_run_size)
  heap.add_field(upper.id, lower.id)
  expect heap.release(abandoned) == 0 and heap.release(lower) == 0

  heap.freeze(upper.id)
  expect heap.release(upper) == 2 * min_run_size and heap.has(ids[0])
}

test "a run isn't freed whole while a reference into it waits to be counted" {
  var heap = GraphHeap<Int>()
  (root, ids) = frozen_chain(edit heap, field_count: each(1, 5))
  holder = heap.allocate(0)
  held = each(1, min_run_size - 1)
  heap.add_field(holder.id, ids[held])
  expect graph_of(heap).deferred_count == 1

  expect heap.release(root) == held and heap.value(ids[held]) == held
  expect heap.release(holder) == 1 + min_run_size - held
}

test "a run isn't freed whole if one of its counts has outgrown its header" {
  var heap = GraphHeap<Int>()
  (root, ids) = frozen_chain(edit heap)
  count = Int(large_count) + each(-1, 0, 1, 2)
  set_count(edit heap, ids[10], count)
  expect heap.release(root) == 10 and heap.reference_count(ids[10]) == count - 1
}

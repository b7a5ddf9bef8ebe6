// Builds chains and rings, for the tests, the programs in test/ and the benchmarks. Each object's
// first field points at the next.

import frozengraph { GraphHeap, Id, Root }

// Returns a root for a mutable chain's first object, and the id of its last. It keeps no list of
// them, which would count in a measurement of memory. Any other fields of an object that has a next
// one point at `base`.
pub fn build_chain<T: Owned>(
  edit heap: GraphHeap<T>,
  size: Size,
  field_count: Size,
  value_at: fn(Int) -> T,
  base: Id<T>? = none,
) -> (Root<T>, Id<T>) {
  root = heap.allocate(value_at(0), field_count)
  var last = root.id
  for at in 1..size {
    next = heap.allocate(value_at(at), field_count)
    set_next(edit heap, last, next.id)
    for number in 1..field_count { heap.set_field(last, number, base) }

    last = next.id
    heap.release(next)
  }

  (root, last)
}

// Points an object's first field at `next`, adding the field if it has none.
pub fn set_next<T: Owned>(edit heap: GraphHeap<T>, id: Id<T>, next: Id<T>) {
  if heap.field_count(id) == 0 { heap.add_field(id, next) } else { heap.set_field(id, 0, next) }
}

// Builds a mutable chain whose values count up from 0. Returns a root for its first object, and the
// ids of all of them.
pub fn chain(
  edit heap: GraphHeap<Int>,
  size: Size,
  field_count: Size = 0,
) -> (Root<Int>, List<Id<Int>>) {
  (root, _) = build_chain(edit heap, size, field_count, at => at)
  var ids: List<Id<Int>> = [root.id]
  for at in 1..size {
    ids.push(heap.field(ids[at - 1], 0) else panic("each has a next one"))
  }

  (root, ids)
}

// The same, but the last object points back at the first.
pub fn ring(edit heap: GraphHeap<Int>, size: Size) -> (Root<Int>, List<Id<Int>>) {
  (root, ids) = chain(edit heap, size)
  set_next(edit heap, ids[size - 1], root.id)
  (root, ids)
}

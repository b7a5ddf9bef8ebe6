// Giving memory back with `shrink`.

import frozengraph { GraphHeap, Root, graph_of, order_of, slot_of, values_of }
import random
import ./support/tickets { Ticket }

// Allocates a, b, c, d and e.
fn five_objects(
  edit heap: GraphHeap<Text>,
) -> (Root<Text>, Root<Text>, Root<Text>, Root<Text>, Root<Text>) {
  (
    heap.allocate("a"),
    heap.allocate("b"),
    heap.allocate("c"),
    heap.allocate("d"),
    heap.allocate("e"),
  )
}

test "a shrink gives back the slots after the last live object, once" {
  var heap = GraphHeap<Text>()
  expect heap.shrink() == 0

  (_, _, c, d, e) = five_objects(edit heap)
  heap.release(d)
  heap.release(e)
  expect heap.shrink() == 2 and heap.shrink() == 0
  expect heap.size == 3 and heap.value(c.id) == "c"
}

test "vacant slots before the last live object stay" {
  var heap = GraphHeap<Text>()
  (a, b, c, d, e) = five_objects(edit heap)
  heap.release(b)
  heap.release(c)
  expect heap.shrink() == 0

  heap.release(e)
  expect heap.shrink() == 1

  heap.release(d)
  expect heap.shrink() == 3

  f = heap.allocate("f")
  expect heap.size == 2 and heap.value(a.id) == "a" and heap.value(f.id) == "f"
}

test "a shrink keeps fields, groups and counts, though a freed block lay before them" {
  var heap = GraphHeap<Text>()
  wide = heap.allocate("wide", field_count: 100)
  hen = heap.allocate("hen")
  egg = heap.allocate("egg")
  nest = heap.allocate("nest", field_count: 9)
  pair = [hen.id, egg.id]
  heap.add_field(hen.id, egg.id)
  heap.add_field(egg.id, hen.id)
  heap.set_field(nest.id, 8, hen.id)
  heap.freeze(hen.id)
  heap.release(egg)
  heap.release(wide)
  leader = heap.group_leader(hen.id)

  expect heap.shrink() == 0
  for id in pair {
    expect heap.is_frozen(id) and heap.group_leader(id) == leader and heap.reference_count(id) == 2
  }

  expect heap.field_count(nest.id) == 9 and heap.field(nest.id, 8) == hen.id
  for number in 0..8 { expect heap.field(nest.id, number) is none }

  heap.add_field(nest.id, none)
  expect heap.field_count(nest.id) == 10
  expect heap.release(hen) == 0 and heap.release(nest) == 3 and heap.shrink() == 4
}

test "a block that has moved can grow without disturbing the next" {
  var heap = GraphHeap<Int>()
  field_count = each(5, 8, 9)
  freed = heap.allocate(0, field_count)
  roots = List.filled_by(3, value => heap.allocate(value))
  for root in roots {
    for _ in 0..field_count { heap.add_field(root.id, root.id) }
  }

  heap.release(freed)
  for added in 1..=10 {
    expect heap.shrink() == 0
    for root in roots { heap.add_field(root.id, root.id) }
    for root in roots {
      for number in 0..field_count + added { expect heap.field(root.id, number) == root.id }
    }
  }
}

test "an abandoned cycle outlives a shrink" {
  var heap = GraphHeap<Text>()
  a = heap.allocate("a")
  b = heap.allocate("b")
  a_id = a.id
  heap.add_field(a.id, b.id)
  heap.add_field(b.id, a.id)
  heap.release(a)
  heap.release(b)
  expect heap.shrink() == 0 and heap.size == 2
  expect heap.discard(heap.retain(a_id)) == 2 and heap.shrink() == 2
}

test "an object that's allocated between a discard and a shrink can keep all the slots" {
  var heap = GraphHeap<Int>()
  var roots = List.filled_by(100, value => heap.allocate(value))
  for at, root in roots { heap.add_field(root.id, roots[(at + 1) % 100].id) }
  while roots.size > 1 { heap.release(roots.remove(1)) }
  expect heap.discard(roots.remove(0)) == 100

  does_allocate_first = each(false, true)
  if does_allocate_first { _ = heap.allocate(0) }
  expect heap.shrink() == if does_allocate_first { 0 } else { 100 }
}

test "a heap can shrink while a draft is open, and between drafts" {
  var heap = GraphHeap<Text>()
  a = heap.allocate("a")
  b = heap.allocate("b")
  c = heap.allocate("c")
  c_id = c.id
  heap.add_field(a.id, b.id)
  heap.add_field(b.id, c.id)
  heap.release(b)
  heap.release(c)
  heap.freeze(a.id)

  (draft, copies) = heap.thaw(a.id, [c_id])
  expect copies.size == 3 and heap.shrink() == 0
  expect heap.discard(draft) == 3 and heap.shrink() == 3

  (second_draft, second_copies) = heap.thaw(a.id, [c_id])
  expect second_copies.size == 3 and heap.freeze(second_draft.id) == 3
  expect copies.all((_, its_copy) => not heap.has(its_copy))
}

test "a heap whose values can't be copied can shrink" {
  var heap = GraphHeap<Ticket>()
  kept = heap.allocate(Ticket { number: 1 })
  heap.release(heap.allocate(Ticket { number: 2 }))
  expect heap.shrink() == 1 and heap.value(kept.id).number == 1
}

// A vacant slot's value is none too.
test "an object whose value is none keeps its slot" {
  var heap = GraphHeap<Text?>()
  object = heap.allocate(none)
  expect heap.shrink() == 0 and heap.value(object.id) is none
}

test "a shrink leaves just the slots up to the last live object, and the live blocks" (seed: u32) {
  var heap = GraphHeap<Int>(), rng = random.new(seed), roots = List<Root<Int>>(), slot_count = 0
  for _ in 0..20 {
    for value in 0..rng.below(8) { roots.push(heap.allocate(value, field_count: rng.below(20))) }

    slot_count = max(slot_count, roots.size)
    for _ in 0..rng.below(roots.size + 1) { heap.release(roots.remove(rng.below(roots.size))) }

    kept = roots.map(root => slot_of(root.id) + 1).max() else 0
    expect heap.shrink() == slot_count - kept
    expect values_of(heap).size == kept and order_of(heap).numbers.size == kept
    expect graph_of(heap).pool.words.size == roots.sum(root => match heap.field_count(root.id) {
      0..=4 => 0
      5..=8 => 8
      9..=16 => 16
      else => 32
    })

    slot_count = kept
  }
}

test "the vacant slots that stay are reused first, in the same order" {
  var heap = GraphHeap<Int>()
  var roots = List.filled_by(7, value => heap.allocate(value))
  for index in [2, 6, 0, 5, 3] {
    heap.release(roots.remove(try roots.find_where(root => slot_of(root.id) == index)))
  }

  expect heap.shrink() == 2
  expect List.filled_by(6, value => slot_of(heap.allocate(value).id)) == [3, 0, 2, 5, 6, 7]
}

// Gives one heap the ids and roots of another.

import frozengraph { GraphHeap, Refusal, Root, tag_of }
import ./support/graphs { frozen_grammar }
import ./support/panics { expect_panic, expect_panic_at_foreign_root }

// A heap whose only object has this value and one empty field.
fn heap_of(value: Int) -> (GraphHeap<Int>, Root<Int>) {
  var heap = GraphHeap<Int>()
  root = heap.allocate(value, field_count: 1)
  (heap, root)
}

fn frozen_hen(edit heap: GraphHeap<Text>) -> Root<Text> {
  hen = heap.allocate("hen")
  egg = heap.allocate("egg")
  heap.add_field(hen.id, egg.id)
  heap.add_field(egg.id, hen.id)
  heap.release(egg)
  heap.freeze(hen.id)
  hen
}

type Call = discard | discard_all | discard_all_with_map | only_map

expect "{Refusal.wrong_heap}" == "the id is from another heap"

test "another heap's id can't be read, retained or frozen" {
  (a, x) = heap_of(1)
  var (b, y) = heap_of(2)
  expect x.id != y.id and Set.of([x.id, y.id]).size == 2
  expect not b.has(x.id)
  expect b.value(x.id) fails :wrong_heap
  expect b.field(x.id, 0) fails :wrong_heap
  expect b.field_count(x.id) fails :wrong_heap
  expect b.group_leader(x.id) fails :wrong_heap
  expect b.reference_count(x.id) fails :wrong_heap
  expect b.retain(x.id) fails :wrong_heap
  expect b.freeze(x.id) fails :wrong_heap
  expect not a.is_frozen(x.id) and a.reference_count(x.id) == 1
  expect not b.is_frozen(y.id) and b.reference_count(y.id) == 1

  b.freeze(y.id)
  expect not b.is_frozen(x.id)
}

test "another heap's id can't be written, or be a field's target" {
  (_, x) = heap_of(1)
  var (b, y) = heap_of(2)
  var was_called = false
  expect b.set_value(x.id, 9) fails :wrong_heap
  expect b.edit_value(x.id, (edit _) => { was_called = true }) fails :wrong_heap
  expect b.set_field(x.id, 0, y.id) fails :wrong_heap
  expect b.add_field(x.id, none) fails :wrong_heap
  expect b.set_field(y.id, 0, x.id) fails :wrong_heap
  expect b.add_field(y.id, x.id) fails :wrong_heap
  expect not was_called and b.value(y.id) == 2 and b.reference_count(y.id) == 1
  expect b.field_count(y.id) == 1 and b.field(y.id, 0) is none
}

test "a call reports its object first, then its field number, and then its target" {
  (_, x) = heap_of(1)
  var (b, y) = heap_of(2)
  expect b.set_field(x.id, 5, none) fails :wrong_heap
  expect b.field(x.id, 5) fails :wrong_heap
  expect b.set_field(y.id, 5, x.id) fails :no_such_field

  b.freeze(y.id)
  expect b.set_field(y.id, 0, x.id) fails :frozen
  expect b.set_value(x.id, 9) fails :wrong_heap
}

test "releasing another heap's root panics" {
  expect_panic_at_foreign_root(() => {
    (_, x) = heap_of(1)
    var (b, y) = heap_of(2)
    b.freeze(y.id)
    b.release(x)
  })
}

test "releasing a root in an empty heap panics" {
  expect_panic_at_foreign_root(() => {
    (_, x) = heap_of(1)
    var empty = GraphHeap<Int>()
    empty.release(x)
  })
}

test "an id still belongs to its heap once its object is freed, and its heap dropped" {
  (b, _) = heap_of(2)
  stale = {
    var (a, x) = heap_of(1)
    id = x.id
    expect a.release(x) == 1
    expect a.value(id) fails :freed
    expect b.value(id) fails :wrong_heap
    id
  }

  (c, _) = heap_of(3)
  expect not c.has(stale) and c.value(stale) fails :wrong_heap
}

test "each id that a heap returns is its own" {
  var first = GraphHeap<Text>(), second = GraphHeap<Text>()
  hen = frozen_hen(edit first)
  other_hen = frozen_hen(edit second)
  egg = try first.field(hen.id, 0)
  retained = first.retain(hen.id)
  for id in [egg, first.group_leader(hen.id), retained.id] {
    expect first.value(id) succeeds
    expect second.value(id) fails :wrong_heap
  }

  expect first.field(egg, 0) == hen.id
  expect first.release(retained) == 0
  expect first.release(hen) == 2 and second.release(other_hen) == 2
}

test "discarding another heap's root panics" {
  is_frozen = each(false, true)
  expect_panic_at_foreign_root(() => {
    var (heap, _, _) = frozen_grammar()
    var (other, root, _) = frozen_grammar()
    _ = heap.allocate("twin")
    heap.discard(if is_frozen { root } else { other.allocate("twin") })
  })
}

test "ending another heap's draft panics" {
  expect_panic("the draft is from another heap", () => {
    var (heap, _, _) = frozen_grammar()
    var (other, _, grammar) = frozen_grammar()
    heap.discard_all([], other.thaw(grammar.program, []).1)
  })
}

test "giving up another heap's root among one's own panics" {
  position = each(0..=2)
  expect_panic_at_foreign_root(() => {
    var heap = GraphHeap<Int>(), other = GraphHeap<Int>()
    var roots: List<Root<Int>> = [heap.allocate(0), heap.allocate(1)]
    roots.insert(position, other.allocate(0))
    heap.discard_all(roots)
  })
}

test "a panic names another heap's root before its map, even if that draft has been discarded" {
  call = each(Call.all)
  expect_panic(
    "the {if call == :only_map { "draft" } else { "root" }} is from another heap",
    () => {
      var (heap, _, _) = frozen_grammar()
      var (other, root, _) = frozen_grammar()
      (draft, copies) = other.thaw(root.id, [])
      other.discard(draft)
      match call {
        :discard => heap.discard(root)
        :discard_all => heap.discard_all([root])
        :discard_all_with_map => heap.discard_all([root], copies)
        :only_map => heap.discard_all([], copies)
      }
    },
  )
}

test "a root from a heap with the same tag can't have an object freed twice" {
  expect_panic_at_foreign_root(() => {
    var (heap, root) = heap_of(1)
    var twin = GraphHeap<Int>()
    tag_of(edit twin) = tag_of(heap)
    heap.discard_all([root, twin.allocate(2)])
  })
}

// The proofs would still pass if heaps often had the same tag.
test "tags differ, and use all 32 bits evenly" {
  tags = List.filled_by(2000, _ => tag_of(GraphHeap<Int>()))
  expect Set.of(tags).size == 2000
  for bit in 0..32 {
    expect 900 < tags.count(tag => ((tag >> bit) & 1) == 1) < 1100
  }
}

// Thawing a frozen graph, and editing the draft. discards.tests has the ways to end one.

import frozengraph { GraphHeap, Id, Refusal, order_of }
import /heap/freeze_order { last_freeze }
import /test/support/chains { ring }
import ./support/graphs { Grammar, counts_of, fields_of, frozen_grammar }

fn has_copied(copies: Map<Id<Text>, Id<Text>>, originals: [Id<Text>]) -> Bool {
  Set.of(copies.keys()) == Set.of(originals)
}

data Linked { ids: List<Id<Linked>> }

expect "{Refusal.not_frozen}" == "the object isn't frozen"
expect "{Refusal.not_reached}" == "the top doesn't reach the object"

test "a draft is edited and frozen, and outlives its original" {
  var (heap, root, grammar) = frozen_grammar()
  Grammar { program, sum, product, number, name } = grammar
  (draft_root, copies) = heap.thaw(program, [number])
  draft = grammar.drafted(copies)
  expect has_copied(copies, [program, sum, product, number]) and heap.size == 9
  expect draft_root.id == draft.program
  expect fields_of(heap, draft.program) == [draft.sum, name, none]
  expect fields_of(heap, draft.sum) == [draft.product]
  expect fields_of(heap, draft.product) == [draft.sum, draft.number, name]
  for original, its_copy in copies {
    expect heap.value(its_copy) == heap.value(original) and not heap.is_frozen(its_copy)
  }

  expect counts_of(heap, draft.all()) == [1, 2, 1, 1, 4]

  heap.set_value(draft.number, "integer")
  expect heap.freeze(draft.program) == 4
  expect heap.group_leader(draft.sum) == heap.group_leader(draft.product)
  expect heap.group_leader(draft.sum) != heap.group_leader(sum)
  expect heap.value(number) == "number" and heap.value(draft.number) == "integer"
  expect heap.release(root) == 4 and heap.reference_count(name) == 2
  expect heap.release(draft_root) == 5
}

test "with nothing listed, a thaw copies top's group" {
  var (heap, _, grammar) = frozen_grammar()
  if each(false, true) {
    expect has_copied(heap.thaw(grammar.product, []).1, [grammar.sum, grammar.product])
  } else {
    expect has_copied(heap.thaw(grammar.program, []).1, [grammar.program])
    expect counts_of(heap, [grammar.sum, grammar.name]) == [2, 3]
  }
}

test "an object that's listed twice is copied once" {
  var (heap, _, grammar) = frozen_grammar()
  (_, copies) = heap.thaw(grammar.program, [grammar.sum, grammar.sum])
  expect has_copied(copies, [grammar.program, grammar.sum, grammar.product])
  expect heap.reference_count(grammar.number) == 2 and heap.size == 8
}

test "an object that's reached in two ways is copied once" {
  var (heap, _, grammar) = frozen_grammar()
  (_, copies) = heap.thaw(grammar.program, [grammar.name])
  draft = grammar.drafted(copies)
  expect has_copied(copies, [grammar.program, grammar.sum, grammar.product, grammar.name])
  expect heap.field(draft.program, 1) == draft.name and heap.field(draft.product, 2) == draft.name
  expect heap.reference_count(draft.name) == 2
}

test "a thaw reports top first, then each listed id, and then one that isn't reached" {
  var (heap, _, grammar) = frozen_grammar()
  Grammar { program, sum, number, .. } = grammar
  mutable = heap.allocate("mutable").id
  gone = heap.allocate("freed")
  freed = gone.id
  heap.release(gone)
  foreign = frozen_grammar().1.id

  expect heap.thaw(mutable, [foreign]) fails :not_frozen
  expect heap.thaw(foreign, [mutable]) fails :wrong_heap
  expect heap.thaw(program, [freed, foreign]) fails :freed
  expect heap.thaw(program, [number, foreign, mutable]) fails :wrong_heap
  expect heap.thaw(sum, [program]) fails :not_reached
  expect heap.thaw(sum, [program, mutable]) fails :not_frozen
  expect heap.size == 6 and counts_of(heap, grammar.all() + [mutable]) == [1, 1, 1, 1, 2, 1]
}

test "a value that's none can be copied" {
  var heap = GraphHeap<Text?>()
  object = heap.allocate(none)
  heap.freeze(object.id)
  (draft, _) = heap.thaw(object.id, [])
  expect heap.value(draft.id) is none and heap.discard(draft) == 1
}

test "a copy has its own value, and an id inside that isn't redirected" {
  var heap = GraphHeap<Linked>()
  original = heap.allocate(Linked { ids: [] })
  heap.edit_value(original.id, (edit value) => value.ids.push(original.id))
  heap.freeze(original.id)
  (draft, _) = heap.thaw(original.id, [])
  heap.edit_value(draft.id, (edit value) => value.ids.push(draft.id))
  expect heap.value(draft.id).ids == [original.id, draft.id]
  expect heap.value(original.id).ids == [original.id]
}

test "a thaw copies the same objects once the freezes' numbers have run out" {
  var heap = GraphHeap<Int>(), layers = List<Id<Int>>()
  order_of(edit heap).latest = last_freeze - each(u32(0), u32(2), u32(4))
  for _ in 0..4 {
    (root, _) = ring(edit heap, 2)
    heap.add_field(root.id, layers.last())
    heap.freeze(root.id)
    layers.push(root.id)
  }

  for at, layer in layers { expect heap.thaw(layers[3], [layer]).1.size == 2 * (4 - at) }
  expect heap.thaw(layers[2], [layers[3]]) fails :not_reached
}

// `discard` and `discard_all`, and ending a draft with them.

import frozengraph { GraphHeap }
import ./support/graphs { Grammar, counts_of, fields_of, frozen_call, frozen_grammar }

test "discarding an unfinished cycle frees it, and the frozen base that only it held" {
  var (heap, base, grammar) = frozen_grammar()
  block = heap.allocate("block", field_count: each(0, 5))
  statement = heap.allocate("statement")
  heap.add_field(block.id, statement.id)
  for target in [block.id, statement.id, grammar.sum] { heap.add_field(statement.id, target) }
  expect heap.discard(statement) == 0 and heap.release(base) == 1
  expect heap.discard(block) == 6 and heap.size == 0
}

test "discarding a frozen object's root is releasing it" {
  var (heap, root, grammar) = frozen_grammar()
  sum = heap.retain(grammar.sum)
  expect heap.discard(root) == 1 and heap.discard(sum) == 4
}

test "roots that are given up together leave only what another root reaches" {
  var heap = GraphHeap<Text>()
  a = heap.allocate("a")
  b = heap.allocate("b")
  c = heap.allocate("c")
  d = heap.allocate("d")
  for (source, target) in [(a.id, b.id), (b.id, a.id), (b.id, c.id), (c.id, c.id), (d.id, d.id)] {
    heap.add_field(source, target)
  }

  other_a = heap.retain(a.id)
  other_c = heap.retain(c.id)
  expect heap.discard_all([a, other_a, b, d, c]) == 3
  expect heap.size == 1 and not heap.is_frozen(other_c.id) and heap.reference_count(other_c.id) == 2
  expect heap.discard_all([]) == 0 and heap.size == 1 and heap.reference_count(other_c.id) == 2
  expect heap.discard(other_c) == 1
}

test "a frozen group's roots can be given up together, a few at a time" {
  var heap = GraphHeap<Text>()
  (call, list) = frozen_call(edit heap)
  first = heap.retain(list)
  last = heap.retain(list)
  expect heap.discard_all([call, first]) == 0 and heap.reference_count(list) == 1
  expect heap.discard_all([last]) == 2
}

test "discarding a fresh draft undoes the thaw" {
  var (heap, _, grammar) = frozen_grammar()
  (draft_root, copies) = heap.thaw(grammar.program, [grammar.number])
  expect heap.discard(draft_root) == 4
  expect heap.size == 5 and counts_of(heap, grammar.all()) == [1, 1, 1, 1, 2]
  for _, its_copy in copies { expect heap.value(its_copy) fails :freed }
}

test "discarding a draft frees what it shared with an original that has been released" {
  var (heap, root, grammar) = frozen_grammar()
  (draft_root, _) = heap.thaw(grammar.program, [grammar.number])
  expect heap.release(root) == 4 and heap.discard(draft_root) == 5
}

test "releasing a draft leaves its cycles, which can still be discarded" {
  var (heap, _, grammar) = frozen_grammar()
  (draft_root, copies) = heap.thaw(grammar.program, [grammar.number])
  expect heap.release(draft_root) == 1
  expect heap.discard(heap.retain(copies[grammar.sum])) == 3
}

test "the part of a draft that another root reaches survives a discard unchanged" {
  var (heap, _, grammar) = frozen_grammar()
  (draft_root, copies) = heap.thaw(grammar.program, [grammar.number])
  Grammar { sum, product, number, name, .. } = grammar.drafted(copies)
  retained = heap.retain(product)
  expect heap.discard(draft_root) == 1
  expect [sum, product, number].all(id => not heap.is_frozen(id))
  expect fields_of(heap, sum) == [product] and fields_of(heap, product) == [sum, number, name]
  expect heap.field_count(number) == 0 and counts_of(heap, [sum, product, number]) == [1, 2, 1]
  expect heap.discard(retained) == 3
}

test "the part of a draft that an abandoned cycle reaches survives a discard" {
  var (heap, _, grammar) = frozen_grammar()
  (draft_root, copies) = heap.thaw(grammar.program, [grammar.number])
  number = copies[grammar.number]
  holder_root = heap.allocate("holder")
  holder = holder_root.id
  for target in [holder, number] { heap.add_field(holder, target) }
  expect heap.release(holder_root) == 0 and heap.discard(draft_root) == 3
  expect not heap.is_frozen(holder) and not heap.is_frozen(number)
  expect counts_of(heap, [holder, number]) == [1, 1] and heap.size == 7
}

test "giving up a draft frees the copies that an edit has cut off" {
  var heap = GraphHeap<Text>()
  (call, _) = frozen_call(edit heap)
  (draft, copies) = heap.thaw(call.id, [])
  heap.set_field(draft.id, 0, none)
  expect heap.discard_all([draft], copies) == 2
  expect heap.size == 2 and heap.reference_count(call.id) == 1
  for _, its_copy in copies { expect heap.value(its_copy) fails :freed }
  expect heap.release(call) == 2
}

test "finishing a draft leaves a copy that was cut off, if a root reaches it" {
  var heap = GraphHeap<Text>()
  (call, list) = frozen_call(edit heap)
  (draft, copies) = heap.thaw(call.id, [])
  held = heap.retain(copies[list])
  heap.set_field(draft.id, 0, none)
  heap.freeze(draft.id)
  expect heap.discard_all([], copies) == 0 and heap.size == 4
  expect heap.is_frozen(draft.id) and heap.reference_count(draft.id) == 2
  expect not heap.is_frozen(held.id) and fields_of(heap, held.id) == [draft.id, held.id]
  expect heap.discard(held) == 1 and heap.release(draft) == 1
}

test "ending a draft leaves alone an object that has taken a freed copy's slot" {
  var (heap, _, grammar) = frozen_grammar()
  (draft, copies) = heap.thaw(grammar.program, [grammar.number])
  heap.set_field(copies[grammar.product], 1, none)
  expect not heap.has(copies[grammar.number])

  cycle = heap.allocate("abandoned")
  cycle_id = cycle.id
  heap.add_field(cycle.id, cycle.id)
  heap.release(cycle)
  expect heap.discard_all([draft], copies) == 3 and heap.has(cycle_id)
}

test "a draft's map frees nothing while its root is held, or once its slots have been given back" {
  var heap = GraphHeap<Text>()
  (call, _) = frozen_call(edit heap)
  (draft, copies) = heap.thaw(call.id, [])
  expect heap.discard_all([], copies) == 0 and heap.size == 4
  expect copies.all((_, its_copy) => heap.has(its_copy) and not heap.is_frozen(its_copy))
  expect heap.discard_all([draft], copies) == 2 and heap.shrink() == 2
  expect heap.discard_all([], copies) == 0 and heap.size == 2
}

test "finishing a draft keeps the added objects that it reaches, and frees the others" {
  var heap = GraphHeap<Text>()
  (call, list) = frozen_call(edit heap)
  (draft, copies) = heap.thaw(call.id, [])
  extra = heap.allocate("extra")
  spare = heap.allocate("spare")
  heap.add_field(extra.id, draft.id)
  for target in [spare.id, copies[list]] { heap.add_field(spare.id, target) }
  heap.add_field(draft.id, extra.id)
  group = [draft.id, copies[list], extra.id]

  expect heap.freeze(draft.id) == 3
  expect heap.discard_all([extra, spare], copies) == 1 and heap.size == 5
  expect group.all(id => heap.group_leader(id) == heap.group_leader(draft.id))
  expect counts_of(heap, group) == [1, 1, 1] and heap.release(draft) == 3
}

test "a draft that another one points into is only freed when both have been given up" {
  var heap = GraphHeap<Text>()
  (call, list) = frozen_call(edit heap)
  (first, first_copies) = heap.thaw(call.id, [])
  (second, second_copies) = heap.thaw(call.id, [])
  heap.set_field(second.id, 0, first_copies[list])
  expect heap.discard_all([first], first_copies) == 0 and heap.size == 6
  expect heap.discard_all([second], second_copies) == 4
  expect heap.size == 2 and heap.reference_count(call.id) == 1
}

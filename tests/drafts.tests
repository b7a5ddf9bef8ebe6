// Examples of thawing and discarding.

import frozengraph { GraphHeap, Id, Refusal, Root }
import ./support/panics { expect_panic_at_foreign_root }

data Grammar {
  program: Id<Text>,
  sum: Id<Text>,
  product: Id<Text>,
  number: Id<Text>,
  name: Id<Text>,
}

// A heap of five frozen objects, and its only root, which is program's.
fn frozen_grammar() -> (GraphHeap<Text>, Root<Text>, Grammar) {
  var heap = GraphHeap<Text>()
  program = heap.allocate("program")
  sum = heap.allocate("sum")
  product = heap.allocate("product")
  number = heap.allocate("number")
  name = heap.allocate("name")
  for target in [sum.id, name.id] { heap.add_field(program.id, target) }
  heap.add_field(program.id, none)
  heap.add_field(sum.id, product.id)
  for target in [sum.id, number.id, name.id] { heap.add_field(product.id, target) }

  grammar = Grammar {
    program: program.id,
    sum: sum.id,
    product: product.id,
    number: number.id,
    name: name.id,
  }

  heap.release(sum)
  heap.release(product)
  heap.release(number)
  heap.release(name)
  heap.freeze(program.id)
  (heap, program, grammar)
}

fn Grammar.all(self) -> List<Id<Text>> { [@program, @sum, @product, @number, @name] }

// The same grammar, with each object that was copied replaced by its copy.
fn Grammar.drafted(self, copies: Map<Id<Text>, Id<Text>>) -> Grammar {
  ids = @all().map(id => copies.get(id) else id)
  Grammar { program: ids[0], sum: ids[1], product: ids[2], number: ids[3], name: ids[4] }
}

fn fields_of(heap: GraphHeap<Text>, id: Id<Text>) -> List<Id<Text>?> {
  List.filled_by(heap.field_count(id), number => heap.field(id, number))
}

fn counts_of(heap: GraphHeap<Text>, ids: [Id<Text>]) -> List<Int> {
  ids.map(id => heap.reference_count(id))
}

fn has_copied(copies: Map<Id<Text>, Id<Text>>, originals: [Id<Text>]) -> Bool {
  Set.of(copies.keys()) == Set.of(originals)
}

expect "{Refusal.not_frozen}" == "the object isn't frozen"
expect "{Refusal.not_reached}" == "the top doesn't reach the object"

test "a draft is edited and frozen, and outlives its original" {
  var (heap, root, grammar) = frozen_grammar()
  Grammar { program, sum, product, number, name } = grammar
  (draft_root, copies) = heap.thaw(program, [number])
  draft = grammar.drafted(copies)
  expect has_copied(copies, [program, sum, product, number]) and heap.size == 9
  expect draft_root.id == draft.program
  expect fields_of(heap, draft.program) == [draft.sum, name, none]
  expect fields_of(heap, draft.sum) == [draft.product]
  expect fields_of(heap, draft.product) == [draft.sum, draft.number, name]
  for original, its_copy in copies {
    expect heap.value(its_copy) == heap.value(original) and not heap.is_frozen(its_copy)
  }

  expect counts_of(heap, draft.all()) == [1, 2, 1, 1, 4]

  heap.set_value(draft.number, "integer")
  expect heap.freeze(draft.program) == 4
  expect heap.group_leader(draft.sum) == heap.group_leader(draft.product)
  expect heap.group_leader(draft.sum) != heap.group_leader(sum)
  expect heap.value(number) == "number" and heap.value(draft.number) == "integer"
  expect heap.release(root) == 4 and heap.reference_count(name) == 2
  expect heap.release(draft_root) == 5
}

test "with nothing listed, a thaw copies top's group" {
  var (heap, _, grammar) = frozen_grammar()
  if each(false, true) {
    expect has_copied(heap.thaw(grammar.product, []).1, [grammar.sum, grammar.product])
  } else {
    expect has_copied(heap.thaw(grammar.program, []).1, [grammar.program])
    expect counts_of(heap, [grammar.sum, grammar.name]) == [2, 3]
  }
}

test "an object that's listed twice is copied once" {
  var (heap, _, grammar) = frozen_grammar()
  (_, copies) = heap.thaw(grammar.program, [grammar.sum, grammar.sum])
  expect has_copied(copies, [grammar.program, grammar.sum, grammar.product])
  expect heap.reference_count(grammar.number) == 2 and heap.size == 8
}

test "an object that's reached in two ways is copied once" {
  var (heap, _, grammar) = frozen_grammar()
  (_, copies) = heap.thaw(grammar.program, [grammar.name])
  draft = grammar.drafted(copies)
  expect has_copied(copies, [grammar.program, grammar.sum, grammar.product, grammar.name])
  expect heap.field(draft.program, 1) == draft.name and heap.field(draft.product, 2) == draft.name
  expect heap.reference_count(draft.name) == 2
}

test "a thaw reports top first, then each listed id, and then one that isn't reached" {
  var (heap, _, grammar) = frozen_grammar()
  Grammar { program, sum, number, .. } = grammar
  mutable = heap.allocate("mutable").id
  gone = heap.allocate("freed")
  freed = gone.id
  heap.release(gone)
  foreign = frozen_grammar().1.id

  expect heap.thaw(mutable, [foreign]) fails :not_frozen
  expect heap.thaw(foreign, [mutable]) fails :wrong_heap
  expect heap.thaw(program, [freed, foreign]) fails :freed
  expect heap.thaw(program, [number, foreign, mutable]) fails :wrong_heap
  expect heap.thaw(sum, [program]) fails :not_reached
  expect heap.thaw(sum, [program, mutable]) fails :not_frozen
  expect heap.size == 6 and counts_of(heap, grammar.all() + [mutable]) == [1, 1, 1, 1, 2, 1]
}

test "discarding a fresh draft undoes the thaw" {
  var (heap, _, grammar) = frozen_grammar()
  (draft_root, copies) = heap.thaw(grammar.program, [grammar.number])
  expect heap.discard(draft_root) == 4
  expect heap.size == 5 and counts_of(heap, grammar.all()) == [1, 1, 1, 1, 2]
  for _, its_copy in copies { expect heap.value(its_copy) fails :freed }
}

test "discarding a draft frees what it shared with an original that has been released" {
  var (heap, root, grammar) = frozen_grammar()
  (draft_root, _) = heap.thaw(grammar.program, [grammar.number])
  expect heap.release(root) == 4 and heap.discard(draft_root) == 5
}

test "releasing a draft leaves its cycles, which can still be discarded" {
  var (heap, _, grammar) = frozen_grammar()
  (draft_root, copies) = heap.thaw(grammar.program, [grammar.number])
  expect heap.release(draft_root) == 1
  expect heap.discard(heap.retain(copies[grammar.sum])) == 3
}

test "the part of a draft that another root reaches survives a discard unchanged" {
  var (heap, _, grammar) = frozen_grammar()
  (draft_root, copies) = heap.thaw(grammar.program, [grammar.number])
  Grammar { sum, product, number, name, .. } = grammar.drafted(copies)
  retained = heap.retain(product)
  expect heap.discard(draft_root) == 1
  expect [sum, product, number].all(id => not heap.is_frozen(id))
  expect fields_of(heap, sum) == [product] and fields_of(heap, product) == [sum, number, name]
  expect heap.field_count(number) == 0 and counts_of(heap, [sum, product, number]) == [1, 2, 1]
  expect heap.discard(retained) == 3
}

test "the part of a draft that an abandoned cycle reaches survives a discard" {
  var (heap, _, grammar) = frozen_grammar()
  (draft_root, copies) = heap.thaw(grammar.program, [grammar.number])
  number = copies[grammar.number]
  holder_root = heap.allocate("holder")
  holder = holder_root.id
  for target in [holder, number] { heap.add_field(holder, target) }
  expect heap.release(holder_root) == 0 and heap.discard(draft_root) == 3
  expect not heap.is_frozen(holder) and not heap.is_frozen(number)
  expect counts_of(heap, [holder, number]) == [1, 1] and heap.size == 7
}

test "discarding an unfinished cycle frees it, and the frozen base that only it held" {
  var (heap, base, grammar) = frozen_grammar()
  block = heap.allocate("block", field_count: each(0, 5))
  statement = heap.allocate("statement")
  heap.add_field(block.id, statement.id)
  for target in [block.id, statement.id, grammar.sum] { heap.add_field(statement.id, target) }
  expect heap.discard(statement) == 0 and heap.release(base) == 1
  expect heap.discard(block) == 6 and heap.size == 0
}

test "discarding a frozen object's root is releasing it" {
  var (heap, root, grammar) = frozen_grammar()
  sum = heap.retain(grammar.sum)
  expect heap.discard(root) == 1 and heap.discard(sum) == 4
}

test "discarding another heap's root panics" {
  is_frozen = each(false, true)
  expect_panic_at_foreign_root(() => {
    var (heap, _, _) = frozen_grammar()
    var (other, root, _) = frozen_grammar()
    _ = heap.allocate("twin")
    heap.discard(if is_frozen { root } else { other.allocate("twin") })
  })
}

// Freezes call: [list] and list: [call, list]. Returns call's root, which is the only one, and
// list.
fn frozen_call(edit heap: GraphHeap<Text>) -> (Root<Text>, Id<Text>) {
  call = heap.allocate("call")
  list = heap.allocate("list")
  list_id = list.id
  heap.add_field(call.id, list.id)
  for target in [call.id, list.id] { heap.add_field(list.id, target) }
  heap.release(list)
  heap.freeze(call.id)
  (call, list_id)
}

test "giving up a draft frees the copies that an edit has cut off" {
  var heap = GraphHeap<Text>()
  (call, _) = frozen_call(edit heap)
  (draft, copies) = heap.thaw(call.id, [])
  heap.set_field(draft.id, 0, none)
  expect heap.discard_all([draft], copies) == 2
  expect heap.size == 2 and heap.reference_count(call.id) == 1
  for _, its_copy in copies { expect heap.value(its_copy) fails :freed }
  expect heap.release(call) == 2
}

test "finishing a draft leaves a copy that was cut off, if a root reaches it" {
  var heap = GraphHeap<Text>()
  (call, list) = frozen_call(edit heap)
  (draft, copies) = heap.thaw(call.id, [])
  held = heap.retain(copies[list])
  heap.set_field(draft.id, 0, none)
  heap.freeze(draft.id)
  expect heap.discard_all([], copies) == 0 and heap.size == 4
  expect heap.is_frozen(draft.id) and heap.reference_count(draft.id) == 2
  expect not heap.is_frozen(held.id) and fields_of(heap, held.id) == [draft.id, held.id]
  expect heap.discard(held) == 1 and heap.release(draft) == 1
}

test "ending a draft leaves alone an object that has taken a freed copy's slot" {
  var (heap, _, grammar) = frozen_grammar()
  (draft, copies) = heap.thaw(grammar.program, [grammar.number])
  heap.set_field(copies[grammar.product], 1, none)
  expect not heap.has(copies[grammar.number])

  cycle = heap.allocate("abandoned")
  cycle_id = cycle.id
  heap.add_field(cycle.id, cycle.id)
  heap.release(cycle)
  expect heap.discard_all([draft], copies) == 3 and heap.has(cycle_id)
}

test "ending another heap's draft panics" {
  expect_panic_at_foreign_root(() => {
    var (heap, _, _) = frozen_grammar()
    var (other, _, grammar) = frozen_grammar()
    heap.discard_all([], other.thaw(grammar.program, []).1)
  })
}

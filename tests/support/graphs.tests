// Frozen graphs that the tests of several topics start from.

import frozengraph { GraphHeap, Id, Root }
import /heap/runs { min_run_size }
import /test/support/chains { chain }

// Builds and freezes a run in which each object points to the next, so each is its own group.
pub fn frozen_chain(
  edit heap: GraphHeap<Int>,
  field_count: Size = 1,
) -> (Root<Int>, List<Id<Int>>) {
  (root, ids) = chain(edit heap, min_run_size, field_count)
  heap.freeze(root.id)
  (root, ids)
}

pub data Grammar {
  program: Id<Text>,
  sum: Id<Text>,
  product: Id<Text>,
  number: Id<Text>,
  name: Id<Text>,
}

// A heap of five frozen objects, and its only root, which is program's.
pub fn frozen_grammar() -> (GraphHeap<Text>, Root<Text>, Grammar) {
  var heap = GraphHeap<Text>()
  program = heap.allocate("program")
  sum = heap.allocate("sum")
  product = heap.allocate("product")
  number = heap.allocate("number")
  name = heap.allocate("name")
  for target in [sum.id, name.id] { heap.add_field(program.id, target) }
  heap.add_field(program.id, none)
  heap.add_field(sum.id, product.id)
  for target in [sum.id, number.id, name.id] { heap.add_field(product.id, target) }

  grammar = Grammar {
    program: program.id,
    sum: sum.id,
    product: product.id,
    number: number.id,
    name: name.id,
  }

  heap.release(sum)
  heap.release(product)
  heap.release(number)
  heap.release(name)
  heap.freeze(program.id)
  (heap, program, grammar)
}

pub fn Grammar.all(self) -> List<Id<Text>> { [@program, @sum, @product, @number, @name] }

// The same grammar, with each object that was copied replaced by its copy.
pub fn Grammar.drafted(self, copies: Map<Id<Text>, Id<Text>>) -> Grammar {
  ids = @all().map(id => copies.get(id) else id)
  Grammar { program: ids[0], sum: ids[1], product: ids[2], number: ids[3], name: ids[4] }
}

// Freezes call: [list] and list: [call, list]. Returns call's root, which is the only one, and
// list.
pub fn frozen_call(edit heap: GraphHeap<Text>) -> (Root<Text>, Id<Text>) {
  call = heap.allocate("call")
  list = heap.allocate("list")
  list_id = list.id
  heap.add_field(call.id, list.id)
  for target in [call.id, list.id] { heap.add_field(list.id, target) }
  heap.release(list)
  heap.freeze(call.id)
  (call, list_id)
}

pub fn fields_of(heap: GraphHeap<Text>, id: Id<Text>) -> List<Id<Text>?> {
  List.filled_by(heap.field_count(id), number => heap.field(id, number))
}

pub fn counts_of(heap: GraphHeap<Text>, ids: [Id<Text>]) -> List<Int> {
  ids.map(id => heap.reference_count(id))
}

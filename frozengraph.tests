// What the tests in tests/ may see and do inside a heap. Only this file can reach its private
// fields, and a test gets these helpers from `import frozengraph`.

import ./heap/field_pool { FieldPool }
import ./heap/header { generation_step, last_generation }

pub fn slot_of(id: Id<Int>) -> u32 { id.index }
pub fn tag_of(heap: GraphHeap<Int>) -> edit u32 { heap.tag }
pub fn graph_of(heap: GraphHeap<Int>) -> edit Graph { heap.graph }
pub fn order_of(heap: GraphHeap<Int>) -> edit FreezeOrder { heap.order }
pub fn values_of(heap: GraphHeap<Int>) -> [Int?] { heap.values }

pub fn has_dropped_every_value(heap: GraphHeap<Int>) -> Bool {
  heap.values.all(value => value is none)
}

// Whether the heap knows of a run whose top group has this object.
pub fn leads_run(heap: GraphHeap<Int>, id: Id<Int>) -> Bool {
  heap.runs.find(heap.graph, id.index) is not none
}

// A new heap that's `:full` at this many slots, or this many words of fields.
pub fn limited_heap(max_slots: u32 = 0xffff_ffff, max_words: u32 = 0xffff_ffff) -> GraphHeap<Int> {
  var heap = GraphHeap<Int>()
  heap.graph = Graph { max_slots, pool: FieldPool(max_size: max_words) }
  heap
}

// Makes room for this many slots, so that no list has to grow.
pub fn reserve_slots(edit heap: GraphHeap<Int>, count: Size) {
  heap.values.reserve(count)
  heap.order.numbers.reserve(count)
  heap.graph.headers.reserve(count)
  heap.graph.rows.reserve(count)
  heap.graph.vacant.reserve(count)
}

// Overwrites the count of an object that leads its group, since no test could retain one 2^32
// times.
pub fn set_count(edit heap: GraphHeap<Int>, leader: Id<Int>, count: Int) {
  heap.graph.set_count(leader.index, count)
}

// Makes any call panic that follows a field of one of the objects so far. The number is neither an
// object's index nor a position in the pool.
pub fn spoil_fields(edit heap: GraphHeap<Int>) {
  for edit row in heap.graph.rows { row.fill(1_000_000) }
}

// Makes the next object that's allocated the last that its slot will hold. Reusing a slot 2^26
// times would take too long for a test.
pub fn retire_after_next_object(edit heap: GraphHeap<Int>) {
  index = heap.graph.vacant.last() else panic("the test has freed an object")
  edit header = heap.graph.headers[index]
  header.stamp += last_generation - generation_step - header.generation()
}

import random { Rng }
import tasks
import ./heap/field_pool { FieldPool }
import ./heap/freeze_order { last_freeze }
import ./heap/graph { large_count }
import ./heap/header { generation_step, last_generation }
import ./test/support/chains { ring }

pub fn slot_of(id: Id<Int>) -> u32 { id.index }
pub fn tag_of(heap: GraphHeap<Int>) -> edit u32 { heap.tag }
pub fn graph_of(heap: GraphHeap<Int>) -> edit Graph { heap.graph }
pub fn order_of(heap: GraphHeap<Int>) -> edit FreezeOrder { heap.order }
pub fn values_of(heap: GraphHeap<Int>) -> [Int?] { heap.values }

pub fn has_dropped_every_value(heap: GraphHeap<Int>) -> Bool {
  heap.values.all(value => value is none)
}

// Whether the heap knows of a run whose top group has this object.
pub fn leads_run(heap: GraphHeap<Int>, id: Id<Int>) -> Bool {
  heap.runs.find(heap.graph, id.index) is not none
}

// A new heap that's `:full` at this many slots, or this many words of fields.
pub fn limited_heap(max_slots: u32 = 0xffff_ffff, max_words: u32 = 0xffff_ffff) -> GraphHeap<Int> {
  var heap = GraphHeap<Int>()
  heap.graph = Graph { max_slots, pool: FieldPool(max_size: max_words) }
  heap
}

// Makes room for this many slots, so that no list has to grow.
pub fn reserve_slots(edit heap: GraphHeap<Int>, count: Size) {
  heap.values.reserve(count)
  heap.order.numbers.reserve(count)
  heap.graph.headers.reserve(count)
  heap.graph.rows.reserve(count)
  heap.graph.vacant.reserve(count)
}

// Overwrites the count of an object that leads its group, since no test could retain one 2^32
// times.
pub fn set_count(edit heap: GraphHeap<Int>, leader: Id<Int>, count: Int) {
  heap.graph.set_count(leader.index, count)
}

// Makes any call panic that follows a field of one of the objects so far. The number is neither an
// object's index nor a position in the pool.
pub fn spoil_fields(edit heap: GraphHeap<Int>) {
  for edit row in heap.graph.rows { row.fill(1_000_000) }
}

// Makes the next object that's allocated the last that its slot will hold. Reusing a slot 2^26
// times would take too long for a test.
pub fn wear_out_next_slot(edit heap: GraphHeap<Int>) {
  index = heap.graph.vacant.last() else panic("the test has freed an object")
  edit header = heap.graph.headers[index]
  header.stamp += last_generation - generation_step - header.generation()
}

test "a value that's none can be copied" {
  var heap = GraphHeap<Text?>()
  object = heap.allocate(none)
  heap.freeze(object.id)
  (draft, _) = heap.thaw(object.id, [])
  expect heap.value(draft.id) is none and heap.discard(draft) == 1
}

data Linked { ids: List<Id<Linked>> }

test "a copy has its own value, and an id inside that isn't redirected" {
  var heap = GraphHeap<Linked>()
  original = heap.allocate(Linked { ids: [] })
  heap.edit_value(original.id, (edit value) => value.ids.push(original.id))
  heap.freeze(original.id)
  (draft, _) = heap.thaw(original.id, [])
  heap.edit_value(draft.id, (edit value) => value.ids.push(draft.id))
  expect heap.value(draft.id).ids == [original.id, draft.id]
  expect heap.value(original.id).ids == [original.id]
}

test "a thaw copies the same objects once the freezes' numbers have run out" {
  var heap = GraphHeap<Int>(), layers = List<Id<Int>>()
  order_of(edit heap).latest = last_freeze - each(u32(0), u32(2), u32(4))
  for _ in 0..4 {
    (root, _) = ring(edit heap, 2)
    heap.add_field(root.id, layers.last())
    heap.freeze(root.id)
    layers.push(root.id)
  }

  for at, layer in layers { expect heap.thaw(layers[3], [layer]).1.size == 2 * (4 - at) }
  expect heap.thaw(layers[2], [layers[3]]) fails :not_reached
}

test "a shrink leaves just the slots up to the last live object, and the live blocks" (seed: u32) {
  var heap = GraphHeap<Int>(), rng = random.new(seed), roots = List<Root<Int>>(), slot_count = 0
  for _ in 0..20 {
    for value in 0..rng.below(8) { roots.push(heap.allocate(value, field_count: rng.below(20))) }

    slot_count = max(slot_count, roots.size)
    for _ in 0..rng.below(roots.size + 1) { heap.release(roots.remove(rng.below(roots.size))) }

    kept = roots.map(root => slot_of(root.id) + 1).max() else 0
    expect heap.shrink() == slot_count - kept
    expect values_of(heap).size == kept and order_of(heap).numbers.size == kept
    expect graph_of(heap).pool.words.size == roots.sum(root => match heap.field_count(root.id) {
      0..=4 => 0
      5..=8 => 8
      9..=16 => 16
      else => 32
    })

    slot_count = kept
  }
}

test "the vacant slots that stay are reused first, in the same order" {
  var heap = GraphHeap<Int>()
  var roots = List.filled_by(7, value => heap.allocate(value))
  for index in [2, 6, 0, 5, 3] {
    heap.release(roots.remove(try roots.find_where(root => slot_of(root.id) == index)))
  }

  expect heap.shrink() == 2
  expect List.filled_by(6, value => slot_of(heap.allocate(value).id)) == [3, 0, 2, 5, 6, 7]
}

// The proofs would still pass if heaps often had the same tag.
test "tags differ, and use all 32 bits evenly" {
  tags = List.filled_by(2000, _ => tag_of(GraphHeap<Int>()))
  expect Set.of(tags).size == 2000
  for bit in 0..32 {
    expect 900 < tags.count(tag => ((tag >> bit) & 1) == 1) < 1100
  }
}

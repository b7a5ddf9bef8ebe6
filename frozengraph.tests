import random { Rng }
import tasks
import ./heap/field_pool { FieldPool }
import ./heap/freeze_order { last_freeze }
import ./heap/graph { large_count }
import ./heap/header { generation_step, last_generation }
import ./heap/runs { min_run_size }
import ./test/support/chains { chain, ring }
import ./tests/support/tickets { Ticket }

pub fn slot_of(id: Id<Int>) -> u32 { id.index }
pub fn tag_of(heap: GraphHeap<Int>) -> edit u32 { heap.tag }
pub fn graph_of(heap: GraphHeap<Int>) -> edit Graph { heap.graph }
pub fn order_of(heap: GraphHeap<Int>) -> edit FreezeOrder { heap.order }
pub fn values_of(heap: GraphHeap<Int>) -> [Int?] { heap.values }

pub fn has_dropped_every_value(heap: GraphHeap<Int>) -> Bool {
  heap.values.all(value => value is none)
}

// Whether the heap knows of a run whose top group has this object.
pub fn leads_run(heap: GraphHeap<Int>, id: Id<Int>) -> Bool {
  heap.runs.find(heap.graph, id.index) is not none
}

// A new heap that's `:full` at this many slots, or this many words of fields.
pub fn limited_heap(max_slots: u32 = 0xffff_ffff, max_words: u32 = 0xffff_ffff) -> GraphHeap<Int> {
  var heap = GraphHeap<Int>()
  heap.graph = Graph { max_slots, pool: FieldPool(max_size: max_words) }
  heap
}

// Makes room for this many slots, so that no list has to grow.
pub fn reserve_slots(edit heap: GraphHeap<Int>, count: Size) {
  heap.values.reserve(count)
  heap.order.numbers.reserve(count)
  heap.graph.headers.reserve(count)
  heap.graph.rows.reserve(count)
  heap.graph.vacant.reserve(count)
}

// Overwrites the count of an object that leads its group, since no test could retain one 2^32
// times.
pub fn set_count(edit heap: GraphHeap<Int>, leader: Id<Int>, count: Int) {
  heap.graph.set_count(leader.index, count)
}

// Makes any call panic that follows a field of one of the objects so far. The number is neither an
// object's index nor a position in the pool.
pub fn spoil_fields(edit heap: GraphHeap<Int>) {
  for edit row in heap.graph.rows { row.fill(1_000_000) }
}

// Makes the next object that's allocated the last that its slot will hold. Reusing a slot 2^26
// times would take too long for a test.
pub fn wear_out_next_slot(edit heap: GraphHeap<Int>) {
  index = heap.graph.vacant.last() else panic("the test has freed an object")
  edit header = heap.graph.headers[index]
  header.stamp += last_generation - generation_step - header.generation()
}

test "an object holds a value and its fields" {
  var heap = GraphHeap<Text>()
  parent = heap.allocate("parent", field_count: 2)
  child = heap.allocate("child")
  heap.set_field(parent.id, 1, child.id)
  heap.add_field(parent.id, parent.id)
  heap.set_value(parent.id, "mother")
  heap.edit_value(child.id, (edit name) => name.add("ren"))

  expect heap.value(parent.id) == "mother" and heap.value(child.id) == "children"
  expect heap.field_count(parent.id) == 3 and heap.field(parent.id, 0) is none
  expect heap.field(parent.id, 1) == child.id and heap.field(parent.id, 2) == parent.id
}

// A vacant slot's value is none too, and the proofs are only checked for Int.
test "a value can itself be none" {
  var heap = GraphHeap<Text?>()
  if each(false, true) { heap.release(heap.allocate("earlier")) }
  object = heap.allocate(none)
  expect heap.value(object.id) is none

  heap.edit_value(object.id, (edit value) => { value = "edited" })
  expect heap.value(object.id) == "edited"

  heap.set_value(object.id, none)
  expect heap.value(object.id) is none and heap.release(object) == 1
}

test "a value that's none can be copied" {
  var heap = GraphHeap<Text?>()
  object = heap.allocate(none)
  heap.freeze(object.id)
  (draft, _) = heap.thaw(object.id, [])
  expect heap.value(draft.id) is none and heap.discard(draft) == 1
}

test "a heap whose values can't be copied offers all but thaw" {
  var heap = GraphHeap<Ticket>()
  ticket = heap.allocate(Ticket { number: 1 })
  heap.add_field(ticket.id, ticket.id)
  expect heap.value(ticket.id).number == 1
  if each(false, true) { heap.freeze(ticket.id) }
  expect heap.discard(ticket) == 1
}

data Linked { ids: List<Id<Linked>> }

test "a copy has its own value, and an id inside that isn't redirected" {
  var heap = GraphHeap<Linked>()
  original = heap.allocate(Linked { ids: [] })
  heap.edit_value(original.id, (edit value) => value.ids.push(original.id))
  heap.freeze(original.id)
  (draft, _) = heap.thaw(original.id, [])
  heap.edit_value(draft.id, (edit value) => value.ids.push(draft.id))
  expect heap.value(draft.id).ids == [original.id, draft.id]
  expect heap.value(original.id).ids == [original.id]
}

test "a field that the object doesn't have is refused" {
  var heap = GraphHeap<Int>()
  object = heap.allocate(0, field_count: 3)
  number = each(-1, 3, Int.max_value(), Int.min_value())
  expect heap.field(object.id, number) fails :no_such_field
  expect heap.set_field(object.id, number, object.id) fails :no_such_field
  expect heap.reference_count(object.id) == 1
}

test "a field can skip to an object that only its old target kept alive" {
  var heap = GraphHeap<Int>()
  head = heap.allocate(0)
  middle = heap.allocate(1)
  tail = heap.allocate(2)
  tail_id = tail.id
  heap.add_field(head.id, middle.id)
  heap.add_field(middle.id, tail.id)
  expect heap.release(middle) == 0 and heap.release(tail) == 0

  heap.set_field(head.id, 0, tail_id)
  expect heap.size == 2 and heap.reference_count(tail_id) == 1
  expect heap.release(head) == 2
  expect has_dropped_every_value(heap)
}

test "a freed object isn't mistaken for the one that takes its slot" {
  var heap = GraphHeap<Int>()
  first = heap.allocate(1)
  stale = first.id
  heap.release(first)

  second = heap.allocate(2)
  expect slot_of(second.id) == slot_of(stale) and not heap.has(stale)
  expect heap.value(stale) fails :freed
  expect heap.add_field(second.id, stale) fails :freed
  expect heap.field_count(second.id) == 0
}

test "a slot is retired before its generation can wrap around" {
  var heap = GraphHeap<Int>()
  heap.release(heap.allocate(0))
  wear_out_next_slot(edit heap)
  expect heap.release(heap.allocate(1)) == 1
  expect slot_of(heap.allocate(2).id) == 1
}

test "a full heap refuses to grow, until something is freed" {
  var heap = limited_heap(max_slots: 2, max_words: 8)
  first = heap.allocate(1, field_count: 8)
  expect heap.allocate(2, field_count: 5) fails :full

  second = heap.allocate(2, field_count: 4)
  expect heap.allocate(3) fails :full
  expect heap.add_field(first.id, second.id) fails :full
  expect heap.add_field(second.id, second.id) fails :full
  expect heap.size == 2 and heap.reference_count(second.id) == 1

  heap.release(first)
  expect heap.allocate(3, field_count: 8) succeeds
}

test "copies fit in new slots and vacant ones, but not in those that were retired" {
  var heap = limited_heap(max_slots: 4, max_words: 16)
  small = slot_of(heap.allocate(0, field_count: 4).id)
  large = slot_of(heap.allocate(1, field_count: 5).id)
  heap.release(heap.allocate(2))
  expect graph_of(heap).can_copy([small, large]) and not graph_of(heap).can_copy([large, large])
  expect not graph_of(heap).can_copy([small, small, small])

  wear_out_next_slot(edit heap)
  heap.release(heap.allocate(3))
  expect graph_of(heap).can_copy([large]) and not graph_of(heap).can_copy([small, small])
}

test "a frozen cycle has one count, whichever member is held" {
  var heap = GraphHeap<Int>()
  size = each(1, 2, 5)
  (first, ids) = ring(edit heap, size)
  expect heap.freeze(first.id) == size

  last = heap.retain(ids[size - 1])
  for id in ids {
    expect heap.reference_count(id) == 2 and heap.group_leader(id) == heap.group_leader(ids[0])
  }

  expect heap.release(first) == 0 and heap.release(last) == size
  expect heap.size == 0 and has_dropped_every_value(heap)
}

test "freeing a group passes the release on" {
  var heap = GraphHeap<Int>()
  (upper, upper_ids) = ring(edit heap, 2)
  (lower, lower_ids) = ring(edit heap, 3)
  heap.add_field(upper_ids[0], lower_ids[1])
  heap.add_field(upper_ids[1], lower_ids[2])
  expect heap.freeze(upper.id) == 5
  expect heap.reference_count(upper.id) == 1 and heap.reference_count(lower.id) == 3
  expect heap.release(lower) == 0 and heap.release(upper) == 5
}

test "a frozen object rejects every write" {
  var heap = GraphHeap<Int>()
  (root, ids) = ring(edit heap, 2)
  heap.freeze(root.id)
  expect heap.set_value(ids[1], 9) fails :frozen
  expect heap.edit_value(ids[1], (edit value) => { value = 9 }) fails :frozen
  expect heap.set_field(ids[1], 0, none) fails :frozen
  expect heap.add_field(ids[1], none) fails :frozen
  expect heap.value(ids[1]) == 1 and heap.field_count(ids[1]) == 1
  expect heap.field(ids[1], 0) == root.id
}

test "freezing an abandoned cycle frees it" {
  var heap = GraphHeap<Int>()
  (root, ids) = ring(edit heap, 3)
  expect heap.release(root) == 0
  expect heap.freeze(ids[1]) == 3 and heap.size == 0
  expect heap.freeze(ids[1]) fails :freed
}

test "a freeze neither follows nor changes a group that was already frozen" {
  var heap = GraphHeap<Int>()
  (base, base_ids) = ring(edit heap, 4)
  heap.freeze(base.id)
  spoil_fields(edit heap)

  (layer, layer_ids) = ring(edit heap, 2)
  for id in base_ids { heap.add_field(layer_ids[1], id) }
  graph_of(edit heap).count_deferred()
  base_headers = copy graph_of(heap).headers[..4]
  expect heap.freeze(layer.id) == 2 and heap.freeze(base.id) == 0
  expect graph_of(heap).headers[..4] == base_headers
  expect heap.reference_count(base.id) == 5
}

// No test could freeze 2^32 times, so this starts just short of that.
test "each object has the number of the freeze that froze it, until the numbers run out" {
  var heap = GraphHeap<Int>()
  order_of(edit heap).latest = last_freeze - 2
  var base: Id<Int>? = none
  for number in [last_freeze - 1, last_freeze, last_freeze] {
    (root, ids) = ring(edit heap, 3)
    heap.add_field(root.id, base)
    expect heap.freeze(root.id) == 3 and heap.freeze(root.id) == 0
    expect ids.all(id => order_of(heap).numbers[slot_of(id)] == number)
    base = root.id
  }

  expect order_of(heap).numbers[0] == last_freeze - 1
}

test "a thaw copies the same objects once the freezes' numbers have run out" {
  var heap = GraphHeap<Int>(), layers = List<Id<Int>>()
  order_of(edit heap).latest = last_freeze - each(u32(0), u32(2), u32(4))
  for _ in 0..4 {
    (root, _) = ring(edit heap, 2)
    heap.add_field(root.id, layers.last())
    heap.freeze(root.id)
    layers.push(root.id)
  }

  for at, layer in layers { expect heap.thaw(layers[3], [layer]).1.size == 2 * (4 - at) }
  expect heap.thaw(layers[2], [layers[3]]) fails :not_reached
}

test "a thaw is refused as full only if the whole draft doesn't fit, and then changes nothing" {
  spare_slots = each(u32(1), u32(2))
  spare_words = each(u32(15), u32(16))
  is_reused = each(false, true)
  var heap = limited_heap(max_slots: 2 + spare_slots, max_words: 16 + spare_words)
  top = heap.allocate(0, field_count: 5)
  leaf = heap.allocate(1, field_count: 8)
  heap.set_field(top.id, 0, leaf.id)
  heap.freeze(top.id)
  if is_reused { heap.release(heap.allocate(2, field_count: 6)) }

  if spare_slots == 2 and spare_words == 16 {
    expect heap.thaw(top.id, [leaf.id]).1.size == 2
    expect heap.thaw(leaf.id, [top.id]) fails :not_reached
  } else {
    before = copy graph_of(heap)
    expect heap.thaw(top.id, [leaf.id]) fails :full
    expect graph_of(heap).headers == before.headers and graph_of(heap).vacant == before.vacant
    expect graph_of(heap).pool.words == before.pool.words and heap.size == 2
    expect heap.thaw(top.id, []).1.size == 1
  }
}

test "neither a thaw nor a discard reads the fields of an earlier freeze" {
  var heap = GraphHeap<Int>()
  (base, base_ids) = frozen_chain(edit heap, field_count: each(1, 5))
  spoil_fields(edit heap)

  (layer, layer_ids) = ring(edit heap, 3)
  for at, id in base_ids { heap.add_field(layer_ids[at % 3], id) }
  heap.freeze(layer.id)
  (draft, copies) = heap.thaw(layer.id, [layer_ids[2]])
  expect copies.size == 3 and heap.reference_count(base.id) == 3
  expect heap.discard(draft) == 3 and heap.discard(layer) == 3
}

test "giving up a frozen object's root with others doesn't read its fields" {
  var heap = GraphHeap<Int>()
  (base, _) = frozen_chain(edit heap, field_count: each(1, 5))
  spoil_fields(edit heap)

  (layer, _) = ring(edit heap, 3)
  heap.add_field(layer.id, base.id)
  expect heap.discard_all([heap.retain(base.id), layer]) == 3 and heap.reference_count(base.id) == 1
}

test "a discard goes by a count that has outgrown its header" {
  var heap = GraphHeap<Int>()
  (root, ids) = ring(edit heap, 2)
  graph_of(edit heap).count_deferred()
  count = Int(large_count) + each(-1, 0, 1, 2)
  set_count(edit heap, ids[1], count)
  expect heap.discard(root) == 0 and heap.reference_count(ids[1]) == count
  expect heap.field(ids[1], 0) == ids[0]
}

// No test could retain an object 2^32 times, so this starts just short of that.
test "a count can outgrow its header, and shrink again" {
  var heap = GraphHeap<Int>()
  (root, ids) = ring(edit heap, 2)
  start = Int(large_count) - 2
  graph_of(edit heap).count_deferred()
  for id in ids { set_count(edit heap, id, start) }

  var roots = List<Root<Int>>()
  for extra in 1..=4 {
    roots.push(heap.retain(root.id))
    heap.add_field(root.id, ids[1])
    for id in ids { expect heap.reference_count(id) == start + extra }
  }

  while roots.pop() is some(extra) {
    expect heap.release(extra) == 0 and heap.reference_count(root.id) == start + roots.size
  }

  // The ring's two fields and the four new ones are now inside the group.
  heap.freeze(root.id)
  expect heap.reference_count(root.id) == 2 * start - 2

  holder = heap.allocate(0)
  heap.add_field(holder.id, ids[1])
  expect heap.reference_count(root.id) == 2 * start - 1
  expect heap.release(holder) == 1 and heap.reference_count(root.id) == 2 * start - 2
}

test "a new field keeps its target alive, however many are waiting to be counted" {
  var heap = GraphHeap<Int>()
  (base, ids) = ring(edit heap, 3)
  heap.freeze(base.id)

  field_count = each(1, 63, 64, 65, 200)
  holder = heap.allocate(0, field_count)
  for number in 0..field_count {
    heap.set_field(holder.id, number, ids[number % 3])
    expect heap.reference_count(base.id) == number + 2
  }

  expect heap.release(base) == 0 and heap.release(holder) == 4
}

// Freeing a run in order only affects speed, so no other test would notice its loss.
test "a graph that's frozen and released whole leaves its slots in order" {
  var heap = GraphHeap<Int>()
  for _ in 0..2 {
    (root, ids) = ring(edit heap, min_run_size)
    expect ids.map(id => slot_of(id)).is_sorted()
    heap.freeze(root.id)
    expect heap.release(root) == min_run_size and has_dropped_every_value(heap)
  }
}

test "a run can still be freed whole after a shrink" {
  var heap = GraphHeap<Int>()
  (before, _) = frozen_chain(edit heap)
  (kept, _) = frozen_chain(edit heap)
  (after, _) = frozen_chain(edit heap)
  heap.release(before)
  heap.release(after)
  expect heap.shrink() == min_run_size
  expect leads_run(heap, kept.id)
  expect heap.release(kept) == min_run_size and heap.shrink() == 2 * min_run_size
}

test "a run's slots aren't freed together once they hold other objects" {
  var heap = GraphHeap<Int>()
  top = heap.allocate(0)
  for _ in 1..min_run_size {
    leaf = heap.allocate(1)
    heap.add_field(top.id, leaf.id)
    heap.release(leaf)
  }

  heap.freeze(top.id)
  heap.release(top)

  // Only one reference enters these slots too, but it doesn't reach the abandoned cycle.
  single = heap.allocate(0)
  (cycle, _) = ring(edit heap, min_run_size - 1)
  heap.freeze(single.id)
  expect heap.release(cycle) == 0 and heap.release(single) == 1
}

test "a worn-out slot is retired from a run too" {
  var heap = GraphHeap<Int>()
  heap.release(heap.allocate(0))
  wear_out_next_slot(edit heap)
  (root, _) = ring(edit heap, min_run_size)
  heap.freeze(root.id)
  expect heap.release(root) == min_run_size and not graph_of(heap).vacant.has(0)
}

// The proofs would still pass if other slots were retired with it.
test "retiring a slot leaves all the others for reuse" {
  var heap = GraphHeap<Int>()
  slot_count = 2 * min_run_size
  roots = List.filled_by(slot_count, value => heap.allocate(value))
  for root in take roots { heap.release(root) }

  wear_out_next_slot(edit heap)
  (root, _) = ring(edit heap, each(1, 3, min_run_size))
  heap.freeze(root.id)
  heap.release(root)
  expect graph_of(heap).vacant.size == slot_count - 1
}

test "releasing a run's neighbor leaves the run alone" {
  var heap = GraphHeap<Int>()
  neighbor = heap.allocate(0)
  (root, _) = ring(edit heap, min_run_size)
  top = heap.allocate(0)
  heap.add_field(top.id, root.id)
  heap.release(root)
  other_neighbor = heap.allocate(0)
  for id in [neighbor.id, top.id, other_neighbor.id] { heap.freeze(id) }

  expect heap.release(neighbor) == 1 and heap.release(other_neighbor) == 1
  expect heap.release(top) == min_run_size + 1
}

test "an object that's allocated in the middle of a graph isn't freed with it" {
  var heap = GraphHeap<Int>()
  (upper, _) = ring(edit heap, min_run_size)
  (abandoned, ids) = ring(edit heap, 1)
  (lower, _) = ring(edit heap, min_run_size)
  heap.add_field(upper.id, lower.id)
  expect heap.release(abandoned) == 0 and heap.release(lower) == 0

  heap.freeze(upper.id)
  expect heap.release(upper) == 2 * min_run_size and heap.has(ids[0])
}

// Builds and freezes a run in which each object points to the next, so each is its own group.
fn frozen_chain(edit heap: GraphHeap<Int>, field_count: Size = 1) -> (Root<Int>, List<Id<Int>>) {
  (root, ids) = chain(edit heap, min_run_size, field_count)
  heap.freeze(root.id)
  (root, ids)
}

test "a run isn't freed whole while a reference into it waits to be counted" {
  var heap = GraphHeap<Int>()
  (root, ids) = frozen_chain(edit heap, field_count: each(1, 5))
  holder = heap.allocate(0)
  held = each(1, min_run_size - 1)
  heap.add_field(holder.id, ids[held])
  expect graph_of(heap).deferred_count == 1

  expect heap.release(root) == held and heap.value(ids[held]) == held
  expect heap.release(holder) == 1 + min_run_size - held
}

test "a run isn't freed whole if one of its counts has outgrown its header" {
  var heap = GraphHeap<Int>()
  (root, ids) = frozen_chain(edit heap)
  count = Int(large_count) + each(-1, 0, 1, 2)
  set_count(edit heap, ids[10], count)
  expect heap.release(root) == 10 and heap.reference_count(ids[10]) == count - 1
}

test "a slot's next object doesn't inherit a large count" {
  var heap = GraphHeap<Int>()
  first = heap.allocate(0)
  for count in [Int(large_count) + 50, 1] { set_count(edit heap, first.id, count) }
  heap.release(first)

  second = heap.allocate(1)
  start = Int(large_count) - 3
  set_count(edit heap, second.id, start)
  for extra in 1..=5 {
    heap.add_field(second.id, second.id)
    expect heap.reference_count(second.id) == start + extra
  }
}

// `holder` is mutable, and has a field.
fn expect_to_find_nothing(edit heap: GraphHeap<Int>, id: Id<Int>, holder: Id<Int>) {
  expect not heap.has(id) and not heap.is_frozen(id)
  expect heap.value(id) fails :freed
  expect heap.field(id, 0) fails :freed
  expect heap.field_count(id) fails :freed
  expect heap.group_leader(id) fails :freed
  expect heap.reference_count(id) fails :freed
  expect heap.retain(id) fails :freed
  expect heap.freeze(id) fails :freed
  expect heap.thaw(id, []) fails :freed
  expect heap.set_value(id, 0) fails :freed
  expect heap.edit_value(id, (edit value) => { value = 0 }) fails :freed
  expect heap.set_field(id, 0, none) fails :freed
  expect heap.add_field(id, none) fails :freed
  expect heap.set_field(holder, 0, id) fails :freed
  expect heap.add_field(holder, id) fails :freed
}

// The table of originals only has whole pages in a heap of over a thousand objects.
test "every call refuses a freed id in a large heap, before and after its slot is reused" {
  var heap = GraphHeap<Int>()
  var roots = List.filled_by(2100, value => heap.allocate(value, field_count: 1))
  holder = heap.allocate(0, field_count: each(1, 4, 5))
  root = roots.swap_remove(each(0, 1023, 1024, 2099))
  stale = root.id
  heap.release(root)
  expect_to_find_nothing(edit heap, stale, holder.id)

  successor = heap.allocate(-1, field_count: 1)
  for value in 0..1024 { roots.push(heap.allocate(value)) }
  expect_to_find_nothing(edit heap, stale, holder.id)
  expect slot_of(successor.id) == slot_of(stale) and heap.reference_count(successor.id) == 1
  expect roots.all(other => heap.has(other.id))
}

test "every call refuses a freed id once its slot is given back, and once it comes back" {
  var heap = GraphHeap<Int>(), stale = List<Id<Int>>()
  holder = heap.allocate(0, field_count: each(1, 4, 5))
  kept = List.filled_by(each(0, 63, 1022, 1023, 1024), value => heap.allocate(value))
  for size in [1100, 3, 2100] {
    (root, ids) = ring(edit heap, size)
    for id in stale { expect_to_find_nothing(edit heap, id, holder.id) }
    expect ids.all(id => heap.has(id)) and kept.all(other => heap.has(other.id))

    expect heap.discard(root) == size and heap.shrink() == size
    stale.extend(ids)
    for id in stale { expect_to_find_nothing(edit heap, id, holder.id) }
  }
}

// Gives a heap this many vacant slots, and retires those whose bits are set. Returns the ids of the
// objects that they held.
fn add_retired_slots(edit heap: GraphHeap<Int>, slot_count: Size, bits: Int) -> List<Id<Int>> {
  var roots = List.filled_by(slot_count, value => heap.allocate(value))
  var stale = roots.map(root => root.id)
  while roots.pop() is some(root) {
    heap.release(root)
    if ((bits >> roots.size) & 1) == 1 {
      wear_out_next_slot(edit heap)
      last = heap.allocate(0)
      stale.push(last.id)
      heap.release(last)
    }
  }

  stale
}

test "a retired slot is given back, and comes back retired" {
  bits = each(0..16)
  max_slots = each(u32(4), u32(5))
  field_count = each(0, 5)
  var heap = limited_heap(max_slots)
  stale = add_retired_slots(edit heap, 4, bits)
  expect heap.shrink() == 4 and heap.shrink() == 0

  usable = List.filled_by(max_slots, index => index).filter(index => ((bits >> index) & 1) == 0)
  for _ in 0..2 {
    roots = usable.map(index => heap.allocate(index, field_count))
    expect roots.map(root => Int(slot_of(root.id))) == usable
    expect roots.map(root => copy heap.value(root.id)) == usable
    expect stale.all(id => not heap.has(id))

    slot_count = graph_of(heap).headers.size
    expect heap.allocate(0, field_count) fails :full
    expect graph_of(heap).headers.size == slot_count
    for root in take roots { expect heap.freeze(root.id) == 1 and heap.release(root) == 1 }

    expect heap.shrink() == ((usable.last() else -1) + 1)
  }
}

test "a thaw counts the slots that were given back as room, unless they were retired" {
  bits = each(0..8)
  var heap = limited_heap(max_slots: 5)
  (root, _) = ring(edit heap, 2)
  heap.freeze(root.id)
  _ = add_retired_slots(edit heap, 3, bits)
  expect heap.shrink() == 3
  if bits is 0 | 1 | 2 | 4 {
    expect heap.thaw(root.id, []).1.size == 2
  } else {
    expect heap.thaw(root.id, []) fails :full
    expect heap.size == 2 and heap.shrink() == 0
  }
}

test "an allocation that's refused brings no slot back" {
  var heap = limited_heap(max_words: 7)
  heap.release(heap.allocate(0))
  expect heap.shrink() == 1
  expect heap.allocate(0, field_count: 5) fails :full
  expect heap.shrink() == 0
}

test "freed blocks stop counting toward a full heap once it has shrunk, wherever they lay" {
  var heap = limited_heap(max_words: 64)
  first = heap.allocate(0, field_count: 16)
  middle = heap.allocate(1, field_count: 9)
  last = heap.allocate(2, field_count: 8)
  grown = heap.allocate(3, field_count: 8)
  heap.release(first)
  heap.add_field(grown.id, middle.id)
  heap.release(last)
  expect heap.allocate(4, field_count: 32) fails :full

  expect heap.shrink() == 0 and graph_of(heap).pool.words.size == 32
  expect heap.allocate(4, field_count: 32) succeeds
  expect heap.allocate(5, field_count: 5) fails :full
  expect heap.shrink() == 0 and heap.field(grown.id, 8) == middle.id
}

test "a shrink leaves just the slots up to the last live object, and the live blocks" (seed: u32) {
  var heap = GraphHeap<Int>(), rng = random.new(seed), roots = List<Root<Int>>(), slot_count = 0
  for _ in 0..20 {
    for value in 0..rng.below(8) { roots.push(heap.allocate(value, field_count: rng.below(20))) }

    slot_count = max(slot_count, roots.size)
    for _ in 0..rng.below(roots.size + 1) { heap.release(roots.remove(rng.below(roots.size))) }

    kept = roots.map(root => slot_of(root.id) + 1).max() else 0
    expect heap.shrink() == slot_count - kept
    expect values_of(heap).size == kept and order_of(heap).numbers.size == kept
    expect graph_of(heap).pool.words.size == roots.sum(root => match heap.field_count(root.id) {
      0..=4 => 0
      5..=8 => 8
      9..=16 => 16
      else => 32
    })

    slot_count = kept
  }
}

test "the vacant slots that stay are reused first, in the same order" {
  var heap = GraphHeap<Int>()
  var roots = List.filled_by(7, value => heap.allocate(value))
  for index in [2, 6, 0, 5, 3] {
    heap.release(roots.remove(try roots.find_where(root => slot_of(root.id) == index)))
  }

  expect heap.shrink() == 2
  expect List.filled_by(6, value => slot_of(heap.allocate(value).id)) == [3, 0, 2, 5, 6, 7]
}

// Only a heap that has drawn the same tag could give out such an id.
test "every call refuses an id whose slot the heap doesn't have" {
  var heap = GraphHeap<Int>(), larger = GraphHeap<Int>()
  tag_of(edit larger) = tag_of(heap)
  holder = heap.allocate(0, field_count: 1)
  _ = larger.allocate(0)
  if each(false, true) { larger.release(larger.allocate(1)) }
  expect_to_find_nothing(edit heap, larger.allocate(2).id, holder.id)
}

// The proofs would still pass if heaps often had the same tag.
test "tags differ, and use all 32 bits evenly" {
  tags = List.filled_by(2000, _ => tag_of(GraphHeap<Int>()))
  expect Set.of(tags).size == 2000
  for bit in 0..32 {
    expect 900 < tags.count(tag => ((tag >> bit) & 1) == 1) < 1100
  }
}

// The proofs would still pass if slots or blocks were never reused.
test "a heap stops growing once it frees as much as it builds" {
  var heap = GraphHeap<Int>(), sizes = List<(Int, Int)>()
  has_holder = each(false, true)
  for _ in 0..4 {
    (root, _) = frozen_chain(edit heap, field_count: 9)
    holder = heap.allocate(0, field_count: 5)
    if has_holder { heap.set_field(holder.id, 0, root.id) }
    heap.release(root)
    heap.release(holder)
    sizes.push((graph_of(heap).headers.size, graph_of(heap).pool.words.size))
  }

  expect sizes.all(size => size == (min_run_size + 1, 16 * min_run_size + 8))
}

// The freezer reads a row in one way for a small graph and another for a large one.
test "no kind of freeze reads a frozen object's fields" {
  var heap = GraphHeap<Int>()
  (base, base_ids) = frozen_chain(edit heap, field_count: each(1, 5))
  spoil_fields(edit heap)

  size = each(2, 2000)
  (layer, layer_ids) = ring(edit heap, size)
  for at, id in base_ids { heap.add_field(layer_ids[size - 1 - at % size], id) }
  expect heap.freeze(layer.id) == size
  expect heap.reference_count(base.id) == 2 and heap.release(layer) == size
}

// In a test, CPU time is counted in calls and loop passes, so it's the same on every machine. This
// much is about 14,000 of them, which is too few to look at a whole crowd.
const turn_limit = 100us
const crowd_size = 30_000

// Gives `work` a new heap, and stops the test if a turn takes longer than turn_limit.
fn in_short_turns(work: concurrent fn(edit GraphHeap<Int>) fails Refusal) {
  tasks.isolated(limits: tasks.Limits { cpu: :per_slice(turn_limit) }, () => {
    // Growing a list is only cheap on average, so each starts with enough room.
    var heap = GraphHeap<Int>()
    reserve_slots(edit heap, 4 * crowd_size)
    work(edit heap)
    end_turn()
  })
}

fn end_turn() { _ = tasks.sleep(1ms) }

fn add_vacant_crowd(edit heap: GraphHeap<Int>) {
  var roots = List<Root<Int>>()
  roots.reserve(crowd_size)
  for value in 0..crowd_size {
    roots.push(heap.allocate(value))
    if roots.size % 100 == 0 { end_turn() }
  }

  while roots.pop() is some(root) {
    heap.release(root)
    if roots.size % 100 == 0 { end_turn() }
  }
}

test "a release that retires a slot doesn't look at the other vacant ones" {
  is_worn_out = each(false, true)
  in_short_turns((edit heap) => {
    add_vacant_crowd(edit heap)
    if is_worn_out { wear_out_next_slot(edit heap) }
    expect heap.release(heap.allocate(0)) == 1
  })
}

// Adds a frozen chain, with a mutable holder for each of its links. Returns the links' ids.
fn add_live_crowd(edit heap: GraphHeap<Int>) -> List<Id<Int>> {
  var links = List<Id<Int>>()
  links.reserve(crowd_size)
  for value in 0..crowd_size {
    link = heap.allocate(value)
    heap.add_field(link.id, links.last())
    heap.freeze(link.id)
    heap.add_field(heap.allocate(value).id, link.id)
    links.push(link.id)
    heap.release(link)
    if links.size % 50 == 0 { end_turn() }
  }

  links
}

// Builds a small graph that points into `base`, and returns its only root. Some of its slots will
// be retired when it's freed.
fn build_in_turns(edit heap: GraphHeap<Int>, base: [Id<Int>], edit rng: Rng) -> Root<Int> {
  top = heap.allocate(0)
  var ids: List<Id<Int>> = [top.id]
  for value in 0..rng.below(2 * min_run_size) {
    if rng.below(min_run_size) == 0 { wear_out_next_slot(edit heap) }
    object = heap.allocate(value, field_count: 1 + rng.below(8))
    heap.add_field(ids[rng.below(ids.size)], object.id)
    heap.add_field(object.id, base[rng.below(base.size)])
    if rng.below(2) == 0 { heap.set_field(object.id, 0, ids[rng.below(ids.size)]) }
    heap.set_value(object.id, 0)
    heap.edit_value(object.id, (edit stored) => { stored = value })
    ids.push(object.id)
    heap.release(object)
    end_turn()
  }

  top
}

test "no call's work grows with the rest of the heap" (seed: u32) {
  in_short_turns((edit heap) => {
    base = add_live_crowd(edit heap)
    add_vacant_crowd(edit heap)
    var rng = random.new(seed)
    holder = heap.allocate(0, field_count: 1)
    for _ in 0..10 {
      top = build_in_turns(edit heap, base, edit rng)
      id = top.id
      if rng.below(4) > 0 { heap.freeze(id) }
      end_turn()

      expect heap.value(id) == 0 and heap.field(id, heap.field_count(id)) fails :no_such_field
      expect heap.reference_count(heap.group_leader(id)) > 0
      expect heap.release(heap.retain(id)) == 0

      // The graph may be freed by any of these three calls.
      if rng.below(2) == 0 { heap.set_field(holder.id, 0, id) }
      heap.release(top)
      heap.set_field(holder.id, 0, none)
      if heap.has(id) { heap.freeze(id) }
      end_turn()
    }
  })
}

test "a draft's work doesn't grow with its base, or with the rest of the heap" {
  in_short_turns((edit heap) => {
    base = add_live_crowd(edit heap)
    add_vacant_crowd(edit heap)
    (layer, ids) = ring(edit heap, 10)
    for id in ids { heap.add_field(id, base.last()) }
    heap.freeze(layer.id)
    end_turn()

    (draft, _) = heap.thaw(layer.id, [ids[9]])
    expect heap.discard(draft) == 10
  })
}

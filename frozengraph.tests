import random { Rng }
import tasks
import ./heap/field_pool { FieldPool }
import ./heap/freeze_order { last_freeze }
import ./heap/graph { large_count }
import ./heap/header { generation_step, last_generation }
import ./heap/runs { min_run_size }
import ./test/support/chains { ring }
import ./tests/support/graphs { frozen_chain }

pub fn slot_of(id: Id<Int>) -> u32 { id.index }
pub fn tag_of(heap: GraphHeap<Int>) -> edit u32 { heap.tag }
pub fn graph_of(heap: GraphHeap<Int>) -> edit Graph { heap.graph }
pub fn order_of(heap: GraphHeap<Int>) -> edit FreezeOrder { heap.order }
pub fn values_of(heap: GraphHeap<Int>) -> [Int?] { heap.values }

pub fn has_dropped_every_value(heap: GraphHeap<Int>) -> Bool {
  heap.values.all(value => value is none)
}

// Whether the heap knows of a run whose top group has this object.
pub fn leads_run(heap: GraphHeap<Int>, id: Id<Int>) -> Bool {
  heap.runs.find(heap.graph, id.index) is not none
}

// A new heap that's `:full` at this many slots, or this many words of fields.
pub fn limited_heap(max_slots: u32 = 0xffff_ffff, max_words: u32 = 0xffff_ffff) -> GraphHeap<Int> {
  var heap = GraphHeap<Int>()
  heap.graph = Graph { max_slots, pool: FieldPool(max_size: max_words) }
  heap
}

// Makes room for this many slots, so that no list has to grow.
pub fn reserve_slots(edit heap: GraphHeap<Int>, count: Size) {
  heap.values.reserve(count)
  heap.order.numbers.reserve(count)
  heap.graph.headers.reserve(count)
  heap.graph.rows.reserve(count)
  heap.graph.vacant.reserve(count)
}

// Overwrites the count of an object that leads its group, since no test could retain one 2^32
// times.
pub fn set_count(edit heap: GraphHeap<Int>, leader: Id<Int>, count: Int) {
  heap.graph.set_count(leader.index, count)
}

// Makes any call panic that follows a field of one of the objects so far. The number is neither an
// object's index nor a position in the pool.
pub fn spoil_fields(edit heap: GraphHeap<Int>) {
  for edit row in heap.graph.rows { row.fill(1_000_000) }
}

// Makes the next object that's allocated the last that its slot will hold. Reusing a slot 2^26
// times would take too long for a test.
pub fn wear_out_next_slot(edit heap: GraphHeap<Int>) {
  index = heap.graph.vacant.last() else panic("the test has freed an object")
  edit header = heap.graph.headers[index]
  header.stamp += last_generation - generation_step - header.generation()
}

test "a value that's none can be copied" {
  var heap = GraphHeap<Text?>()
  object = heap.allocate(none)
  heap.freeze(object.id)
  (draft, _) = heap.thaw(object.id, [])
  expect heap.value(draft.id) is none and heap.discard(draft) == 1
}

data Linked { ids: List<Id<Linked>> }

test "a copy has its own value, and an id inside that isn't redirected" {
  var heap = GraphHeap<Linked>()
  original = heap.allocate(Linked { ids: [] })
  heap.edit_value(original.id, (edit value) => value.ids.push(original.id))
  heap.freeze(original.id)
  (draft, _) = heap.thaw(original.id, [])
  heap.edit_value(draft.id, (edit value) => value.ids.push(draft.id))
  expect heap.value(draft.id).ids == [original.id, draft.id]
  expect heap.value(original.id).ids == [original.id]
}

test "a slot is retired before its generation can wrap around" {
  var heap = GraphHeap<Int>()
  heap.release(heap.allocate(0))
  wear_out_next_slot(edit heap)
  expect heap.release(heap.allocate(1)) == 1
  expect slot_of(heap.allocate(2).id) == 1
}

test "a full heap refuses to grow, until something is freed" {
  var heap = limited_heap(max_slots: 2, max_words: 8)
  first = heap.allocate(1, field_count: 8)
  expect heap.allocate(2, field_count: 5) fails :full

  second = heap.allocate(2, field_count: 4)
  expect heap.allocate(3) fails :full
  expect heap.add_field(first.id, second.id) fails :full
  expect heap.add_field(second.id, second.id) fails :full
  expect heap.size == 2 and heap.reference_count(second.id) == 1

  heap.release(first)
  expect heap.allocate(3, field_count: 8) succeeds
}

test "copies fit in new slots and vacant ones, but not in those that were retired" {
  var heap = limited_heap(max_slots: 4, max_words: 16)
  small = slot_of(heap.allocate(0, field_count: 4).id)
  large = slot_of(heap.allocate(1, field_count: 5).id)
  heap.release(heap.allocate(2))
  expect graph_of(heap).can_copy([small, large]) and not graph_of(heap).can_copy([large, large])
  expect not graph_of(heap).can_copy([small, small, small])

  wear_out_next_slot(edit heap)
  heap.release(heap.allocate(3))
  expect graph_of(heap).can_copy([large]) and not graph_of(heap).can_copy([small, small])
}

test "a freeze neither follows nor changes a group that was already frozen" {
  var heap = GraphHeap<Int>()
  (base, base_ids) = ring(edit heap, 4)
  heap.freeze(base.id)
  spoil_fields(edit heap)

  (layer, layer_ids) = ring(edit heap, 2)
  for id in base_ids { heap.add_field(layer_ids[1], id) }
  graph_of(edit heap).count_deferred()
  base_headers = copy graph_of(heap).headers[..4]
  expect heap.freeze(layer.id) == 2 and heap.freeze(base.id) == 0
  expect graph_of(heap).headers[..4] == base_headers
  expect heap.reference_count(base.id) == 5
}

test "a thaw copies the same objects once the freezes' numbers have run out" {
  var heap = GraphHeap<Int>(), layers = List<Id<Int>>()
  order_of(edit heap).latest = last_freeze - each(u32(0), u32(2), u32(4))
  for _ in 0..4 {
    (root, _) = ring(edit heap, 2)
    heap.add_field(root.id, layers.last())
    heap.freeze(root.id)
    layers.push(root.id)
  }

  for at, layer in layers { expect heap.thaw(layers[3], [layer]).1.size == 2 * (4 - at) }
  expect heap.thaw(layers[2], [layers[3]]) fails :not_reached
}

test "a thaw is refused as full only if the whole draft doesn't fit, and then changes nothing" {
  spare_slots = each(u32(1), u32(2))
  spare_words = each(u32(15), u32(16))
  is_reused = each(false, true)
  var heap = limited_heap(max_slots: 2 + spare_slots, max_words: 16 + spare_words)
  top = heap.allocate(0, field_count: 5)
  leaf = heap.allocate(1, field_count: 8)
  heap.set_field(top.id, 0, leaf.id)
  heap.freeze(top.id)
  if is_reused { heap.release(heap.allocate(2, field_count: 6)) }

  if spare_slots == 2 and spare_words == 16 {
    expect heap.thaw(top.id, [leaf.id]).1.size == 2
    expect heap.thaw(leaf.id, [top.id]) fails :not_reached
  } else {
    before = copy graph_of(heap)
    expect heap.thaw(top.id, [leaf.id]) fails :full
    expect graph_of(heap).headers == before.headers and graph_of(heap).vacant == before.vacant
    expect graph_of(heap).pool.words == before.pool.words and heap.size == 2
    expect heap.thaw(top.id, []).1.size == 1
  }
}

test "neither a thaw nor a discard reads the fields of an earlier freeze" {
  var heap = GraphHeap<Int>()
  (base, base_ids) = frozen_chain(edit heap, field_count: each(1, 5))
  spoil_fields(edit heap)

  (layer, layer_ids) = ring(edit heap, 3)
  for at, id in base_ids { heap.add_field(layer_ids[at % 3], id) }
  heap.freeze(layer.id)
  (draft, copies) = heap.thaw(layer.id, [layer_ids[2]])
  expect copies.size == 3 and heap.reference_count(base.id) == 3
  expect heap.discard(draft) == 3 and heap.discard(layer) == 3
}

test "giving up a frozen object's root with others doesn't read its fields" {
  var heap = GraphHeap<Int>()
  (base, _) = frozen_chain(edit heap, field_count: each(1, 5))
  spoil_fields(edit heap)

  (layer, _) = ring(edit heap, 3)
  heap.add_field(layer.id, base.id)
  expect heap.discard_all([heap.retain(base.id), layer]) == 3 and heap.reference_count(base.id) == 1
}

// Freeing a run in order only affects speed, so no other test would notice its loss.
test "a graph that's frozen and released whole leaves its slots in order" {
  var heap = GraphHeap<Int>()
  for _ in 0..2 {
    (root, ids) = ring(edit heap, min_run_size)
    expect ids.map(id => slot_of(id)).is_sorted()
    heap.freeze(root.id)
    expect heap.release(root) == min_run_size and has_dropped_every_value(heap)
  }
}

test "a run can still be freed whole after a shrink" {
  var heap = GraphHeap<Int>()
  (before, _) = frozen_chain(edit heap)
  (kept, _) = frozen_chain(edit heap)
  (after, _) = frozen_chain(edit heap)
  heap.release(before)
  heap.release(after)
  expect heap.shrink() == min_run_size
  expect leads_run(heap, kept.id)
  expect heap.release(kept) == min_run_size and heap.shrink() == 2 * min_run_size
}

test "a run's slots aren't freed together once they hold other objects" {
  var heap = GraphHeap<Int>()
  top = heap.allocate(0)
  for _ in 1..min_run_size {
    leaf = heap.allocate(1)
    heap.add_field(top.id, leaf.id)
    heap.release(leaf)
  }

  heap.freeze(top.id)
  heap.release(top)

  // Only one reference enters these slots too, but it doesn't reach the abandoned cycle.
  single = heap.allocate(0)
  (cycle, _) = ring(edit heap, min_run_size - 1)
  heap.freeze(single.id)
  expect heap.release(cycle) == 0 and heap.release(single) == 1
}

test "a worn-out slot is retired from a run too" {
  var heap = GraphHeap<Int>()
  heap.release(heap.allocate(0))
  wear_out_next_slot(edit heap)
  (root, _) = ring(edit heap, min_run_size)
  heap.freeze(root.id)
  expect heap.release(root) == min_run_size and not graph_of(heap).vacant.has(0)
}

// The proofs would still pass if other slots were retired with it.
test "retiring a slot leaves all the others for reuse" {
  var heap = GraphHeap<Int>()
  slot_count = 2 * min_run_size
  roots = List.filled_by(slot_count, value => heap.allocate(value))
  for root in take roots { heap.release(root) }

  wear_out_next_slot(edit heap)
  (root, _) = ring(edit heap, each(1, 3, min_run_size))
  heap.freeze(root.id)
  heap.release(root)
  expect graph_of(heap).vacant.size == slot_count - 1
}

test "releasing a run's neighbor leaves the run alone" {
  var heap = GraphHeap<Int>()
  neighbor = heap.allocate(0)
  (root, _) = ring(edit heap, min_run_size)
  top = heap.allocate(0)
  heap.add_field(top.id, root.id)
  heap.release(root)
  other_neighbor = heap.allocate(0)
  for id in [neighbor.id, top.id, other_neighbor.id] { heap.freeze(id) }

  expect heap.release(neighbor) == 1 and heap.release(other_neighbor) == 1
  expect heap.release(top) == min_run_size + 1
}

test "an object that's allocated in the middle of a graph isn't freed with it" {
  var heap = GraphHeap<Int>()
  (upper, _) = ring(edit heap, min_run_size)
  (abandoned, ids) = ring(edit heap, 1)
  (lower, _) = ring(edit heap, min_run_size)
  heap.add_field(upper.id, lower.id)
  expect heap.release(abandoned) == 0 and heap.release(lower) == 0

  heap.freeze(upper.id)
  expect heap.release(upper) == 2 * min_run_size and heap.has(ids[0])
}

test "a run isn't freed whole while a reference into it waits to be counted" {
  var heap = GraphHeap<Int>()
  (root, ids) = frozen_chain(edit heap, field_count: each(1, 5))
  holder = heap.allocate(0)
  held = each(1, min_run_size - 1)
  heap.add_field(holder.id, ids[held])
  expect graph_of(heap).deferred_count == 1

  expect heap.release(root) == held and heap.value(ids[held]) == held
  expect heap.release(holder) == 1 + min_run_size - held
}

test "a run isn't freed whole if one of its counts has outgrown its header" {
  var heap = GraphHeap<Int>()
  (root, ids) = frozen_chain(edit heap)
  count = Int(large_count) + each(-1, 0, 1, 2)
  set_count(edit heap, ids[10], count)
  expect heap.release(root) == 10 and heap.reference_count(ids[10]) == count - 1
}

// Gives a heap this many vacant slots, and retires those whose bits are set. Returns the ids of the
// objects that they held.
fn add_retired_slots(edit heap: GraphHeap<Int>, slot_count: Size, bits: Int) -> List<Id<Int>> {
  var roots = List.filled_by(slot_count, value => heap.allocate(value))
  var stale = roots.map(root => root.id)
  while roots.pop() is some(root) {
    heap.release(root)
    if ((bits >> roots.size) & 1) == 1 {
      wear_out_next_slot(edit heap)
      last = heap.allocate(0)
      stale.push(last.id)
      heap.release(last)
    }
  }

  stale
}

test "a retired slot is given back, and comes back retired" {
  bits = each(0..16)
  max_slots = each(u32(4), u32(5))
  field_count = each(0, 5)
  var heap = limited_heap(max_slots)
  stale = add_retired_slots(edit heap, 4, bits)
  expect heap.shrink() == 4 and heap.shrink() == 0

  usable = List.filled_by(max_slots, index => index).filter(index => ((bits >> index) & 1) == 0)
  for _ in 0..2 {
    roots = usable.map(index => heap.allocate(index, field_count))
    expect roots.map(root => Int(slot_of(root.id))) == usable
    expect roots.map(root => copy heap.value(root.id)) == usable
    expect stale.all(id => not heap.has(id))

    slot_count = graph_of(heap).headers.size
    expect heap.allocate(0, field_count) fails :full
    expect graph_of(heap).headers.size == slot_count
    for root in take roots { expect heap.freeze(root.id) == 1 and heap.release(root) == 1 }

    expect heap.shrink() == ((usable.last() else -1) + 1)
  }
}

test "a thaw counts the slots that were given back as room, unless they were retired" {
  bits = each(0..8)
  var heap = limited_heap(max_slots: 5)
  (root, _) = ring(edit heap, 2)
  heap.freeze(root.id)
  _ = add_retired_slots(edit heap, 3, bits)
  expect heap.shrink() == 3
  if bits is 0 | 1 | 2 | 4 {
    expect heap.thaw(root.id, []).1.size == 2
  } else {
    expect heap.thaw(root.id, []) fails :full
    expect heap.size == 2 and heap.shrink() == 0
  }
}

test "an allocation that's refused brings no slot back" {
  var heap = limited_heap(max_words: 7)
  heap.release(heap.allocate(0))
  expect heap.shrink() == 1
  expect heap.allocate(0, field_count: 5) fails :full
  expect heap.shrink() == 0
}

test "freed blocks stop counting toward a full heap once it has shrunk, wherever they lay" {
  var heap = limited_heap(max_words: 64)
  first = heap.allocate(0, field_count: 16)
  middle = heap.allocate(1, field_count: 9)
  last = heap.allocate(2, field_count: 8)
  grown = heap.allocate(3, field_count: 8)
  heap.release(first)
  heap.add_field(grown.id, middle.id)
  heap.release(last)
  expect heap.allocate(4, field_count: 32) fails :full

  expect heap.shrink() == 0 and graph_of(heap).pool.words.size == 32
  expect heap.allocate(4, field_count: 32) succeeds
  expect heap.allocate(5, field_count: 5) fails :full
  expect heap.shrink() == 0 and heap.field(grown.id, 8) == middle.id
}

test "a shrink leaves just the slots up to the last live object, and the live blocks" (seed: u32) {
  var heap = GraphHeap<Int>(), rng = random.new(seed), roots = List<Root<Int>>(), slot_count = 0
  for _ in 0..20 {
    for value in 0..rng.below(8) { roots.push(heap.allocate(value, field_count: rng.below(20))) }

    slot_count = max(slot_count, roots.size)
    for _ in 0..rng.below(roots.size + 1) { heap.release(roots.remove(rng.below(roots.size))) }

    kept = roots.map(root => slot_of(root.id) + 1).max() else 0
    expect heap.shrink() == slot_count - kept
    expect values_of(heap).size == kept and order_of(heap).numbers.size == kept
    expect graph_of(heap).pool.words.size == roots.sum(root => match heap.field_count(root.id) {
      0..=4 => 0
      5..=8 => 8
      9..=16 => 16
      else => 32
    })

    slot_count = kept
  }
}

test "the vacant slots that stay are reused first, in the same order" {
  var heap = GraphHeap<Int>()
  var roots = List.filled_by(7, value => heap.allocate(value))
  for index in [2, 6, 0, 5, 3] {
    heap.release(roots.remove(try roots.find_where(root => slot_of(root.id) == index)))
  }

  expect heap.shrink() == 2
  expect List.filled_by(6, value => slot_of(heap.allocate(value).id)) == [3, 0, 2, 5, 6, 7]
}

// The proofs would still pass if heaps often had the same tag.
test "tags differ, and use all 32 bits evenly" {
  tags = List.filled_by(2000, _ => tag_of(GraphHeap<Int>()))
  expect Set.of(tags).size == 2000
  for bit in 0..32 {
    expect 900 < tags.count(tag => ((tag >> bit) & 1) == 1) < 1100
  }
}

// The proofs would still pass if slots or blocks were never reused.
test "a heap stops growing once it frees as much as it builds" {
  var heap = GraphHeap<Int>(), sizes = List<(Int, Int)>()
  has_holder = each(false, true)
  for _ in 0..4 {
    (root, _) = frozen_chain(edit heap, field_count: 9)
    holder = heap.allocate(0, field_count: 5)
    if has_holder { heap.set_field(holder.id, 0, root.id) }
    heap.release(root)
    heap.release(holder)
    sizes.push((graph_of(heap).headers.size, graph_of(heap).pool.words.size))
  }

  expect sizes.all(size => size == (min_run_size + 1, 16 * min_run_size + 8))
}

// The freezer reads a row in one way for a small graph and another for a large one.
test "no kind of freeze reads a frozen object's fields" {
  var heap = GraphHeap<Int>()
  (base, base_ids) = frozen_chain(edit heap, field_count: each(1, 5))
  spoil_fields(edit heap)

  size = each(2, 2000)
  (layer, layer_ids) = ring(edit heap, size)
  for at, id in base_ids { heap.add_field(layer_ids[size - 1 - at % size], id) }
  expect heap.freeze(layer.id) == size
  expect heap.reference_count(base.id) == 2 and heap.release(layer) == size
}

// In a test, CPU time is counted in calls and loop passes, so it's the same on every machine. This
// much is about 14,000 of them, which is too few to look at a whole crowd.
const turn_limit = 100us
const crowd_size = 30_000

// Gives `work` a new heap, and stops the test if a turn takes longer than turn_limit.
fn in_short_turns(work: concurrent fn(edit GraphHeap<Int>) fails Refusal) {
  tasks.isolated(limits: tasks.Limits { cpu: :per_slice(turn_limit) }, () => {
    // Growing a list is only cheap on average, so each starts with enough room.
    var heap = GraphHeap<Int>()
    reserve_slots(edit heap, 4 * crowd_size)
    work(edit heap)
    end_turn()
  })
}

fn end_turn() { _ = tasks.sleep(1ms) }

fn add_vacant_crowd(edit heap: GraphHeap<Int>) {
  var roots = List<Root<Int>>()
  roots.reserve(crowd_size)
  for value in 0..crowd_size {
    roots.push(heap.allocate(value))
    if roots.size % 100 == 0 { end_turn() }
  }

  while roots.pop() is some(root) {
    heap.release(root)
    if roots.size % 100 == 0 { end_turn() }
  }
}

test "a release that retires a slot doesn't look at the other vacant ones" {
  is_worn_out = each(false, true)
  in_short_turns((edit heap) => {
    add_vacant_crowd(edit heap)
    if is_worn_out { wear_out_next_slot(edit heap) }
    expect heap.release(heap.allocate(0)) == 1
  })
}

// Adds a frozen chain, with a mutable holder for each of its links. Returns the links' ids.
fn add_live_crowd(edit heap: GraphHeap<Int>) -> List<Id<Int>> {
  var links = List<Id<Int>>()
  links.reserve(crowd_size)
  for value in 0..crowd_size {
    link = heap.allocate(value)
    heap.add_field(link.id, links.last())
    heap.freeze(link.id)
    heap.add_field(heap.allocate(value).id, link.id)
    links.push(link.id)
    heap.release(link)
    if links.size % 50 == 0 { end_turn() }
  }

  links
}

// Builds a small graph that points into `base`, and returns its only root. Some of its slots will
// be retired when it's freed.
fn build_in_turns(edit heap: GraphHeap<Int>, base: [Id<Int>], edit rng: Rng) -> Root<Int> {
  top = heap.allocate(0)
  var ids: List<Id<Int>> = [top.id]
  for value in 0..rng.below(2 * min_run_size) {
    if rng.below(min_run_size) == 0 { wear_out_next_slot(edit heap) }
    object = heap.allocate(value, field_count: 1 + rng.below(8))
    heap.add_field(ids[rng.below(ids.size)], object.id)
    heap.add_field(object.id, base[rng.below(base.size)])
    if rng.below(2) == 0 { heap.set_field(object.id, 0, ids[rng.below(ids.size)]) }
    heap.set_value(object.id, 0)
    heap.edit_value(object.id, (edit stored) => { stored = value })
    ids.push(object.id)
    heap.release(object)
    end_turn()
  }

  top
}

test "no call's work grows with the rest of the heap" (seed: u32) {
  in_short_turns((edit heap) => {
    base = add_live_crowd(edit heap)
    add_vacant_crowd(edit heap)
    var rng = random.new(seed)
    holder = heap.allocate(0, field_count: 1)
    for _ in 0..10 {
      top = build_in_turns(edit heap, base, edit rng)
      id = top.id
      if rng.below(4) > 0 { heap.freeze(id) }
      end_turn()

      expect heap.value(id) == 0 and heap.field(id, heap.field_count(id)) fails :no_such_field
      expect heap.reference_count(heap.group_leader(id)) > 0
      expect heap.release(heap.retain(id)) == 0

      // The graph may be freed by any of these three calls.
      if rng.below(2) == 0 { heap.set_field(holder.id, 0, id) }
      heap.release(top)
      heap.set_field(holder.id, 0, none)
      if heap.has(id) { heap.freeze(id) }
      end_turn()
    }
  })
}

test "a draft's work doesn't grow with its base, or with the rest of the heap" {
  in_short_turns((edit heap) => {
    base = add_live_crowd(edit heap)
    add_vacant_crowd(edit heap)
    (layer, ids) = ring(edit heap, 10)
    for id in ids { heap.add_field(id, base.last()) }
    heap.freeze(layer.id)
    end_turn()

    (draft, _) = heap.thaw(layer.id, [ids[9]])
    expect heap.discard(draft) == 10
  })
}

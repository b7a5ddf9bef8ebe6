import random { Rng }
import tasks
import ./heap/field_pool { FieldPool }
import ./heap/freeze_order { last_freeze }
import ./heap/graph { large_count }
import ./heap/header { generation_step, last_generation }
import ./heap/runs { min_run_size }
import ./test/support/chains { ring }
import ./tests/support/graphs { frozen_chain }

pub fn slot_of(id: Id<Int>) -> u32 { id.index }
pub fn tag_of(heap: GraphHeap<Int>) -> edit u32 { heap.tag }
pub fn graph_of(heap: GraphHeap<Int>) -> edit Graph { heap.graph }
pub fn order_of(heap: GraphHeap<Int>) -> edit FreezeOrder { heap.order }
pub fn values_of(heap: GraphHeap<Int>) -> [Int?] { heap.values }

pub fn has_dropped_every_value(heap: GraphHeap<Int>) -> Bool {
  heap.values.all(value => value is none)
}

// Whether the heap knows of a run whose top group has this object.
pub fn leads_run(heap: GraphHeap<Int>, id: Id<Int>) -> Bool {
  heap.runs.find(heap.graph, id.index) is not none
}

// A new heap that's `:full` at this many slots, or this many words of fields.
pub fn limited_heap(max_slots: u32 = 0xffff_ffff, max_words: u32 = 0xffff_ffff) -> GraphHeap<Int> {
  var heap = GraphHeap<Int>()
  heap.graph = Graph { max_slots, pool: FieldPool(max_size: max_words) }
  heap
}

// Makes room for this many slots, so that no list has to grow.
pub fn reserve_slots(edit heap: GraphHeap<Int>, count: Size) {
  heap.values.reserve(count)
  heap.order.numbers.reserve(count)
  heap.graph.headers.reserve(count)
  heap.graph.rows.reserve(count)
  heap.graph.vacant.reserve(count)
}

// Overwrites the count of an object that leads its group, since no test could retain one 2^32
// times.
pub fn set_count(edit heap: GraphHeap<Int>, leader: Id<Int>, count: Int) {
  heap.graph.set_count(leader.index, count)
}

// Makes any call panic that follows a field of one of the objects so far. The number is neither an
// object's index nor a position in the pool.
pub fn spoil_fields(edit heap: GraphHeap<Int>) {
  for edit row in heap.graph.rows { row.fill(1_000_000) }
}

// Makes the next object that's allocated the last that its slot will hold. Reusing a slot 2^26
// times would take too long for a test.
pub fn wear_out_next_slot(edit heap: GraphHeap<Int>) {
  index = heap.graph.vacant.last() else panic("the test has freed an object")
  edit header = heap.graph.headers[index]
  header.stamp += last_generation - generation_step - header.generation()
}

test "a value that's none can be copied" {
  var heap = GraphHeap<Text?>()
  object = heap.allocate(none)
  heap.freeze(object.id)
  (draft, _) = heap.thaw(object.id, [])
  expect heap.value(draft.id) is none and heap.discard(draft) == 1
}

data Linked { ids: List<Id<Linked>> }

test "a copy has its own value, and an id inside that isn't redirected" {
  var heap = GraphHeap<Linked>()
  original = heap.allocate(Linked { ids: [] })
  heap.edit_value(original.id, (edit value) => value.ids.push(original.id))
  heap.freeze(original.id)
  (draft, _) = heap.thaw(original.id, [])
  heap.edit_value(draft.id, (edit value) => value.ids.push(draft.id))
  expect heap.value(draft.id).ids == [original.id, draft.id]
  expect heap.value(original.id).ids == [original.id]
}

test "a freeze neither follows nor changes a group that was already frozen" {
  var heap = GraphHeap<Int>()
  (base, base_ids) = ring(edit heap, 4)
  heap.freeze(base.id)
  spoil_fields(edit heap)

  (layer, layer_ids) = ring(edit heap, 2)
  for id in base_ids { heap.add_field(layer_ids[1], id) }
  graph_of(edit heap).count_deferred()
  base_headers = copy graph_of(heap).headers[..4]
  expect heap.freeze(layer.id) == 2 and heap.freeze(base.id) == 0
  expect graph_of(heap).headers[..4] == base_headers
  expect heap.reference_count(base.id) == 5
}

test "a thaw copies the same objects once the freezes' numbers have run out" {
  var heap = GraphHeap<Int>(), layers = List<Id<Int>>()
  order_of(edit heap).latest = last_freeze - each(u32(0), u32(2), u32(4))
  for _ in 0..4 {
    (root, _) = ring(edit heap, 2)
    heap.add_field(root.id, layers.last())
    heap.freeze(root.id)
    layers.push(root.id)
  }

  for at, layer in layers { expect heap.thaw(layers[3], [layer]).1.size == 2 * (4 - at) }
  expect heap.thaw(layers[2], [layers[3]]) fails :not_reached
}

test "neither a thaw nor a discard reads the fields of an earlier freeze" {
  var heap = GraphHeap<Int>()
  (base, base_ids) = frozen_chain(edit heap, field_count: each(1, 5))
  spoil_fields(edit heap)

  (layer, layer_ids) = ring(edit heap, 3)
  for at, id in base_ids { heap.add_field(layer_ids[at % 3], id) }
  heap.freeze(layer.id)
  (draft, copies) = heap.thaw(layer.id, [layer_ids[2]])
  expect copies.size == 3 and heap.reference_count(base.id) == 3
  expect heap.discard(draft) == 3 and heap.discard(layer) == 3
}

test "giving up a frozen object's root with others doesn't read its fields" {
  var heap = GraphHeap<Int>()
  (base, _) = frozen_chain(edit heap, field_count: each(1, 5))
  spoil_fields(edit heap)

  (layer, _) = ring(edit heap, 3)
  heap.add_field(layer.id, base.id)
  expect heap.discard_all([heap.retain(base.id), layer]) == 3 and heap.reference_count(base.id) == 1
}

test "a shrink leaves just the slots up to the last live object, and the live blocks" (seed: u32) {
  var heap = GraphHeap<Int>(), rng = random.new(seed), roots = List<Root<Int>>(), slot_count = 0
  for _ in 0..20 {
    for value in 0..rng.below(8) { roots.push(heap.allocate(value, field_count: rng.below(20))) }

    slot_count = max(slot_count, roots.size)
    for _ in 0..rng.below(roots.size + 1) { heap.release(roots.remove(rng.below(roots.size))) }

    kept = roots.map(root => slot_of(root.id) + 1).max() else 0
    expect heap.shrink() == slot_count - kept
    expect values_of(heap).size == kept and order_of(heap).numbers.size == kept
    expect graph_of(heap).pool.words.size == roots.sum(root => match heap.field_count(root.id) {
      0..=4 => 0
      5..=8 => 8
      9..=16 => 16
      else => 32
    })

    slot_count = kept
  }
}

test "the vacant slots that stay are reused first, in the same order" {
  var heap = GraphHeap<Int>()
  var roots = List.filled_by(7, value => heap.allocate(value))
  for index in [2, 6, 0, 5, 3] {
    heap.release(roots.remove(try roots.find_where(root => slot_of(root.id) == index)))
  }

  expect heap.shrink() == 2
  expect List.filled_by(6, value => slot_of(heap.allocate(value).id)) == [3, 0, 2, 5, 6, 7]
}

// The proofs would still pass if heaps often had the same tag.
test "tags differ, and use all 32 bits evenly" {
  tags = List.filled_by(2000, _ => tag_of(GraphHeap<Int>()))
  expect Set.of(tags).size == 2000
  for bit in 0..32 {
    expect 900 < tags.count(tag => ((tag >> bit) & 1) == 1) < 1100
  }
}

// The freezer reads a row in one way for a small graph and another for a large one.
test "no kind of freeze reads a frozen object's fields" {
  var heap = GraphHeap<Int>()
  (base, base_ids) = frozen_chain(edit heap, field_count: each(1, 5))
  spoil_fields(edit heap)

  size = each(2, 2000)
  (layer, layer_ids) = ring(edit heap, size)
  for at, id in base_ids { heap.add_field(layer_ids[size - 1 - at % size], id) }
  expect heap.freeze(layer.id) == size
  expect heap.reference_count(base.id) == 2 and heap.release(layer) == size
}

// In a test, CPU time is counted in calls and loop passes, so it's the same on every machine. This
// much is about 14,000 of them, which is too few to look at a whole crowd.
const turn_limit = 100us
const crowd_size = 30_000

// Gives `work` a new heap, and stops the test if a turn takes longer than turn_limit.
fn in_short_turns(work: concurrent fn(edit GraphHeap<Int>) fails Refusal) {
  tasks.isolated(limits: tasks.Limits { cpu: :per_slice(turn_limit) }, () => {
    // Growing a list is only cheap on average, so each starts with enough room.
    var heap = GraphHeap<Int>()
    reserve_slots(edit heap, 4 * crowd_size)
    work(edit heap)
    end_turn()
  })
}

fn end_turn() { _ = tasks.sleep(1ms) }

fn add_vacant_crowd(edit heap: GraphHeap<Int>) {
  var roots = List<Root<Int>>()
  roots.reserve(crowd_size)
  for value in 0..crowd_size {
    roots.push(heap.allocate(value))
    if roots.size % 100 == 0 { end_turn() }
  }

  while roots.pop() is some(root) {
    heap.release(root)
    if roots.size % 100 == 0 { end_turn() }
  }
}

test "a release that retires a slot doesn't look at the other vacant ones" {
  is_worn_out = each(false, true)
  in_short_turns((edit heap) => {
    add_vacant_crowd(edit heap)
    if is_worn_out { wear_out_next_slot(edit heap) }
    expect heap.release(heap.allocate(0)) == 1
  })
}

// Adds a frozen chain, with a mutable holder for each of its links. Returns the links' ids.
fn add_live_crowd(edit heap: GraphHeap<Int>) -> List<Id<Int>> {
  var links = List<Id<Int>>()
  links.reserve(crowd_size)
  for value in 0..crowd_size {
    link = heap.allocate(value)
    heap.add_field(link.id, links.last())
    heap.freeze(link.id)
    heap.add_field(heap.allocate(value).id, link.id)
    links.push(link.id)
    heap.release(link)
    if links.size % 50 == 0 { end_turn() }
  }

  links
}

// Builds a small graph that points into `base`, and returns its only root. Some of its slots will
// be retired when it's freed.
fn build_in_turns(edit heap: GraphHeap<Int>, base: [Id<Int>], edit rng: Rng) -> Root<Int> {
  top = heap.allocate(0)
  var ids: List<Id<Int>> = [top.id]
  for value in 0..rng.below(2 * min_run_size) {
    if rng.below(min_run_size) == 0 { wear_out_next_slot(edit heap) }
    object = heap.allocate(value, field_count: 1 + rng.below(8))
    heap.add_field(ids[rng.below(ids.size)], object.id)
    heap.add_field(object.id, base[rng.below(base.size)])
    if rng.below(2) == 0 { heap.set_field(object.id, 0, ids[rng.below(ids.size)]) }
    heap.set_value(object.id, 0)
    heap.edit_value(object.id, (edit stored) => { stored = value })
    ids.push(object.id)
    heap.release(object)
    end_turn()
  }

  top
}

test "no call's work grows with the rest of the heap" (seed: u32) {
  in_short_turns((edit heap) => {
    base = add_live_crowd(edit heap)
    add_vacant_crowd(edit heap)
    var rng = random.new(seed)
    holder = heap.allocate(0, field_count: 1)
    for _ in 0..10 {
      top = build_in_turns(edit heap, base, edit rng)
      id = top.id
      if rng.below(4) > 0 { heap.freeze(id) }
      end_turn()

      expect heap.value(id) == 0 and heap.field(id, heap.field_count(id)) fails :no_such_field
      expect heap.reference_count(heap.group_leader(id)) > 0
      expect heap.release(heap.retain(id)) == 0

      // The graph may be freed by any of these three calls.
      if rng.below(2) == 0 { heap.set_field(holder.id, 0, id) }
      heap.release(top)
      heap.set_field(holder.id, 0, none)
      if heap.has(id) { heap.freeze(id) }
      end_turn()
    }
  })
}

test "a draft's work doesn't grow with its base, or with the rest of the heap" {
  in_short_turns((edit heap) => {
    base = add_live_crowd(edit heap)
    add_vacant_crowd(edit heap)
    (layer, ids) = ring(edit heap, 10)
    for id in ids { heap.add_field(id, base.last()) }
    heap.freeze(layer.id)
    end_turn()

    (draft, _) = heap.thaw(layer.id, [ids[9]])
    expect heap.discard(draft) == 10
  })
}

// Checks how much work the calls do. In a test, CPU time is counted in steps, which are calls and
// loop passes, so it's the same on every machine. Each limit is on one turn of a task.

import frozengraph { GraphHeap, Id, Refusal, Root, reserve_slots, retire_after_next_object }
import random { Rng }
import tasks
import /heap/runs { min_run_size }
import /test/support/chains { ring }

// About 14,000 steps, which is too few to look at a whole crowd.
const turn_limit = 100us
const crowd_size = 30_000

// About 140 steps, for each rule and each link.
const time_per_part = 1us

fn end_turn() { _ = tasks.sleep(1ms) }

// Gives `work` a new heap, and stops the test if a turn takes longer than turn_limit.
fn in_short_turns(work: concurrent fn(edit GraphHeap<Int>) fails Refusal) {
  tasks.isolated(limits: tasks.Limits { cpu: :per_slice(turn_limit) }, () => {
    // Growing a list is only cheap on average, so each starts with enough room.
    var heap = GraphHeap<Int>()
    reserve_slots(edit heap, 4 * crowd_size)
    work(edit heap)
    end_turn()
  })
}

fn add_vacant_crowd(edit heap: GraphHeap<Int>) {
  var roots = List<Root<Int>>()
  roots.reserve(crowd_size)
  for value in 0..crowd_size {
    roots.push(heap.allocate(value))
    if roots.size % 100 == 0 { end_turn() }
  }

  while roots.pop() is some(root) {
    heap.release(root)
    if roots.size % 100 == 0 { end_turn() }
  }
}

// Adds a frozen chain, with a mutable holder for each of its links. Returns the links' ids.
fn add_live_crowd(edit heap: GraphHeap<Int>) -> List<Id<Int>> {
  var links = List<Id<Int>>()
  links.reserve(crowd_size)
  for value in 0..crowd_size {
    link = heap.allocate(value)
    heap.add_field(link.id, links.last())
    heap.freeze(link.id)
    heap.add_field(heap.allocate(value).id, link.id)
    links.push(link.id)
    heap.release(link)
    if links.size % 50 == 0 { end_turn() }
  }

  links
}

// Builds a small graph that points into `base`, and returns its only root. Some of its slots will
// be retired when it's freed.
fn build_in_turns(edit heap: GraphHeap<Int>, base: [Id<Int>], edit rng: Rng) -> Root<Int> {
  top = heap.allocate(0)
  var ids: List<Id<Int>> = [top.id]
  for value in 0..rng.below(2 * min_run_size) {
    if rng.below(min_run_size) == 0 { retire_after_next_object(edit heap) }
    object = heap.allocate(value, field_count: 1 + rng.below(8))
    heap.add_field(ids[rng.below(ids.size)], object.id)
    heap.add_field(object.id, base[rng.below(base.size)])
    if rng.below(2) == 0 { heap.set_field(object.id, 0, ids[rng.below(ids.size)]) }
    heap.set_value(object.id, 0)
    heap.edit_value(object.id, (edit stored) => { stored = value })
    ids.push(object.id)
    heap.release(object)
    end_turn()
  }

  top
}

type RuleCount = Int where 100 <= it <= 1000
type LinkCount = Int where 0 <= it <= 6

// Each rule's links lead to the next `span` rules, or the span wraps around to make cycles.
data Shape { size: RuleCount, links: LinkCount, span: RuleCount, has_cycles: Bool, seed: u32 }

// Some rules have two roots, and some of the last are frozen. The roots are in any order.
fn build_shape(edit heap: GraphHeap<Int>, shape: Shape) -> List<Root<Int>> {
  var roots = List<Root<Int>>(), rng = random.new(shape.seed)
  for value in 0..shape.size { roots.push(heap.allocate(value)) }
  for at in 0..shape.size {
    for _ in 0..shape.links {
      target = at + 1 + rng.below(shape.span)
      if shape.has_cycles or target < shape.size {
        heap.add_field(roots[at].id, roots[target % shape.size].id)
      }
    }

    if rng.below(4) == 0 { roots.push(heap.retain(roots[at].id)) }
    if at % 10 == 0 { end_turn() }
  }

  if rng.below(4) == 0 {
    heap.freeze(roots[shape.size - 1 - rng.below(shape.size / 2)].id)
  }

  rng.shuffle(edit roots)
  roots
}

test "a release that retires a slot doesn't look at the other vacant ones" {
  does_retire = each(false, true)
  in_short_turns((edit heap) => {
    add_vacant_crowd(edit heap)
    if does_retire { retire_after_next_object(edit heap) }
    expect heap.release(heap.allocate(0)) == 1
  })
}

test "no call's work grows with the rest of the heap" (seed: u32) {
  in_short_turns((edit heap) => {
    base = add_live_crowd(edit heap)
    add_vacant_crowd(edit heap)
    var rng = random.new(seed)
    holder = heap.allocate(0, field_count: 1)
    for _ in 0..10 {
      top = build_in_turns(edit heap, base, edit rng)
      id = top.id
      if rng.below(4) > 0 { heap.freeze(id) }
      end_turn()

      expect heap.value(id) == 0 and heap.field(id, heap.field_count(id)) fails :no_such_field
      expect heap.reference_count(heap.group_leader(id)) > 0
      expect heap.release(heap.retain(id)) == 0

      // The graph may be freed by any of these three calls.
      if rng.below(2) == 0 { heap.set_field(holder.id, 0, id) }
      heap.release(top)
      heap.set_field(holder.id, 0, none)
      if heap.has(id) { heap.freeze(id) }
      end_turn()
    }
  })
}

test "a draft's work doesn't grow with its base, or with the rest of the heap" {
  in_short_turns((edit heap) => {
    base = add_live_crowd(edit heap)
    add_vacant_crowd(edit heap)
    (layer, ids) = ring(edit heap, 10)
    for id in ids { heap.add_field(id, base.last()) }
    heap.freeze(layer.id)
    end_turn()

    (draft, _) = heap.thaw(layer.id, [ids[9]])
    expect heap.discard(draft) == 10
  })
}

test "giving up a graph of any shape takes linear time, and leaves nothing" (shape: Shape) {
  time_limit = time_per_part * (shape.size * (2 + shape.links))
  tasks.isolated(limits: tasks.Limits { cpu: :per_slice(time_limit) }, () => {
    var heap = GraphHeap<Int>()
    roots = build_shape(edit heap, shape)
    end_turn()

    expect heap.discard_all(roots) == shape.size and heap.size == 0
    end_turn()
  })
}

// Compares the real heap with the plain one, on graphs that are too large for the model.

import frozengraph { GraphHeap, Id, Root }
import random { Rng }
import ./support/plain_heap { PlainHeap }

// An object is known by its position in both `ids` and the plain heap, which is also its value.
type Twins { heap: GraphHeap<Int>, plain: PlainHeap, ids: List<Id<Int>>, rng: Rng }

fn Twins.new(seed: u32) -> Twins {
  Twins { heap: GraphHeap(), plain: PlainHeap {}, ids: [], rng: random.new(seed) }
}

fn Twins.allocate(edit self, field_count: Size) -> Root<Int> {
  root = @heap.allocate(@plain.allocate(field_count), field_count)
  @ids.push(root.id)
  root
}

fn Twins.retain(edit self, object: Int) -> Root<Int> {
  @plain.retain(object)
  @heap.retain(@ids[object])
}

fn Twins.release(edit self, take root: Root<Int>) {
  object = copy @heap.value(root.id)
  expect @heap.release(root) == @plain.release(object)
}

fn Twins.add_field(edit self, object: Int, target: Int?) {
  @heap.add_field(@ids[object], target.map(at => @ids[at]))
  @plain.add_field(object, target)
}

fn Twins.set_field(edit self, object: Int, number: Int, target: Int?) {
  @heap.set_field(@ids[object], number, target.map(at => @ids[at]))
  @plain.set_field(object, number, target)
}

fn Twins.freeze(edit self, object: Int) {
  expect @heap.freeze(@ids[object]) == @plain.freeze(object)
}

fn Twins.expect_agreement_on(self, at: Int) {
  object = @plain.objects[at]
  id = @ids[at]
  expect @heap.has(id) == object.is_alive
  expect @heap.is_frozen(id) == (object.is_alive and object.is_frozen)
  if not object.is_alive { return }

  expect @heap.value(id) == at and @heap.field_count(id) == object.fields.size
  for number, target in object.fields {
    expect @heap.field(id, number) == target.map(other => @ids[other])
  }

  expect @heap.reference_count(id) == @plain.objects[object.leader].count
  leader = @heap.group_leader(id)
  expect leader == @heap.group_leader(@ids[object.leader])
  expect @plain.objects[@heap.value(leader)].leader == object.leader
}

fn Twins.expect_agreement(self) {
  expect @heap.size == @plain.objects.count(object => object.is_alive)
  for at in 0..@ids.size { @expect_agreement_on(at) }
}

// Builds and freezes a grammar as bench/grammars.stet does. If there's a base, it was built first.
fn Twins.grammar(edit self, size: Size, base_size: Size) -> Root<Int> {
  top = @ids.size
  root = @allocate(0)
  first = top + 1
  for at in 0..size {
    rule = @allocate(0)
    @add_field(top, first + at)
    @release(rule)
  }

  for at in 0..size {
    module_start = at - at % 20
    for _ in 0..2 {
      @add_field(first + at, first + module_start + @rng.below(20))
    }

    if module_start > 0 { @add_field(first + at, first + @rng.below(module_start)) }
    if @rng.below(100) == 0 { @add_field(first + at, first + @rng.below(size)) }
    if base_size > 0 { @add_field(first + at, 1 + @rng.below(base_size)) }
  }

  @freeze(top)
  root
}

test "grammars on top of a large one give the plain heap's results" {
  var twins = Twins(each(u32(1), u32(2))), kept = List<Root<Int>>()
  base = twins.grammar(10_000, 0)
  for _ in 0..20 {
    kept.push(twins.grammar(200, 10_000))
    if kept.size > 5 { twins.release(kept.remove(0)) }
  }

  twins.expect_agreement()
  twins.release(base)
  twins.expect_agreement()
  for root in take kept { twins.release(root) }
  expect twins.heap.size == 0
}

// A grammar in consecutive slots is freed all at once, but only if nothing else refers into it.
test "what's still held outlives its grammar" (seed: u32) {
  var twins = Twins(seed), held = List<Root<Int>>()
  base = twins.grammar(80, 0)
  for _ in 0..4 {
    top = twins.ids.size
    size = 60 + 20 * twins.rng.below(3)
    grammar = twins.grammar(size, 80)
    match twins.rng.below(4) {
      0 => held.push(twins.retain(top + twins.rng.below(size + 1)))
      1 => {
        held.push(twins.allocate(0))
        twins.add_field(twins.ids.size - 1, top + twins.rng.below(size + 1))
      }
      else => {}
    }

    twins.release(grammar)
    twins.expect_agreement()
  }

  held.push(twins.grammar(80, 80))
  twins.release(base)
  twins.expect_agreement()
  for root in take held { twins.release(root) }
  expect twins.heap.size == 0
}

// A freeze takes a long list of fields in pieces, and groups can merge between one and the next.
test "objects with many fields give the plain heap's results" (seed: u32) {
  var twins = Twins(seed)
  roots = List.filled_by(12, _ => twins.allocate(1 + twins.rng.below(200)))
  for _ in 0..twins.rng.below(40) {
    object = twins.rng.below(12)
    number = twins.rng.below(twins.plain.objects[object].fields.size)
    twins.set_field(object, number, twins.rng.below(12))
  }

  for object in 0..12 { twins.freeze(object) }
  twins.expect_agreement()
  for root in take roots { twins.release(root) }
  expect twins.heap.size == 0
}

// Picks an object, which may have been freed. It's most often a recent one.
fn Twins.pick(edit self) -> Int {
  reach = if @rng.below(4) == 0 { @ids.size } else { min(@ids.size, 12) }
  @ids.size - 1 - @rng.below(reach)
}

// Writes a field of a live mutable object.
fn Twins.write_any_field(edit self, object: Int) {
  target: Int? = if @rng.below(8) == 0 { none } else { @pick() }
  field_count = @plain.objects[object].fields.size
  if target is some(at) and not @plain.objects[at].is_alive {
    expect @heap.add_field(@ids[object], @ids[at]) fails :freed
  } else if field_count > 0 and @rng.below(4) == 0 {
    @set_field(object, @rng.below(field_count), target)
  } else {
    @add_field(object, target)
  }
}

test "long runs of random calls give the plain heap's results" (seed: u32) {
  var twins = Twins(seed), roots = List<Root<Int>>()
  roots.push(twins.allocate(0))

  // The calls past the first 20 kinds are all writes, so this sets how dense the graph is.
  kinds = 20 + (2 << twins.rng.below(7))
  for _ in 0..2000 {
    object = twins.pick()
    twins.expect_agreement_on(object)
    is_alive = twins.plain.objects[object].is_alive
    match twins.rng.below(kinds) {
      0..=7 => roots.push(twins.allocate(twins.rng.below(2) * twins.rng.below(10)))
      8..=16 => if roots.size > 0 {
        twins.release(roots.swap_remove(twins.rng.below(roots.size)))
      }
      17..=18 => if is_alive { roots.push(twins.retain(object)) }
      19 => if is_alive { twins.freeze(object) }
      else => if is_alive and not twins.plain.objects[object].is_frozen {
        twins.write_any_field(object)
      }
    }
  }

  twins.expect_agreement()
  for root in take roots { twins.release(root) }
  twins.expect_agreement()
  for object in 0..twins.ids.size {
    if twins.plain.objects[object].is_alive { twins.freeze(object) }
  }

  expect twins.heap.size == 0
}

// Builds a random tree, with more links inside it and to older objects, and returns its root.
fn Twins.tangle(edit self, size: Size) -> Root<Int> {
  top = @ids.size
  field_limit = [1, 9, 140][@rng.below(3)]
  span = [1, 5, size][@rng.below(3)]
  root = @allocate(0)
  for at in 1..size {
    object = @allocate(if @rng.below(4) == 0 { @rng.below(field_limit) } else { 0 })
    @add_field(top + at - 1 - @rng.below(min(at, span)), top + at)
    @release(object)
  }

  for _ in 0..@rng.below(2 * size) {
    target = if @rng.below(3) == 0 { @rng.below(@ids.size) } else { top + @rng.below(size) }
    if @plain.objects[target].is_alive { @add_field(top + @rng.below(size), target) }
  }

  root
}

// The sizes are on both sides of where a run is noted, and where a freeze counts as large.
test "graphs of many sizes in reused slots give the plain heap's results" (seed: u32) {
  is_shrinking = each(false, true)
  var twins = Twins(seed), roots = List<Root<Int>>()
  for _ in 0..6 {
    top = twins.ids.size
    roots.push(twins.tangle([3, 63, 64, 300, 1200][twins.rng.below(5)]))
    if twins.rng.below(5) > 0 { twins.freeze(top) }
    while roots.size > 0 and twins.rng.below(3) > 0 {
      twins.release(roots.swap_remove(twins.rng.below(roots.size)))
    }

    if is_shrinking { twins.heap.shrink() }
    twins.expect_agreement()
  }
}

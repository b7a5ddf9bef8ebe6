// Makes the same calls on a real heap and on the plain one, and builds large graphs in both.

import frozengraph { GraphHeap, Id, Root }
import random { Rng }
import ./plain_heap { PlainHeap }

// An object is known by its position in both `ids` and the plain heap, which is also its value.
pub data Twins { heap: GraphHeap<Int>, plain: PlainHeap, ids: List<Id<Int>>, rng: Rng }

pub fn Twins.new(seed: u32) -> Twins {
  Twins { heap: GraphHeap(), plain: PlainHeap {}, ids: [], rng: random.new(seed) }
}

pub fn Twins.allocate(edit self, field_count: Size) -> Root<Int> {
  root = @heap.allocate(@plain.allocate(field_count), field_count)
  @ids.push(root.id)
  root
}

pub fn Twins.retain(edit self, object: Int) -> Root<Int> {
  @plain.retain(object)
  @heap.retain(@ids[object])
}

pub fn Twins.release(edit self, take root: Root<Int>) {
  object = copy @heap.value(root.id)
  expect @heap.release(root) == @plain.release(object)
}

pub fn Twins.add_field(edit self, object: Int, target: Int?) {
  @heap.add_field(@ids[object], target.map(at => @ids[at]))
  @plain.add_field(object, target)
}

pub fn Twins.set_field(edit self, object: Int, number: Int, target: Int?) {
  @heap.set_field(@ids[object], number, target.map(at => @ids[at]))
  @plain.set_field(object, number, target)
}

pub fn Twins.freeze(edit self, object: Int) {
  expect @heap.freeze(@ids[object]) == @plain.freeze(object)
}

pub fn Twins.expect_agreement_on(self, at: Int) {
  object = @plain.objects[at]
  id = @ids[at]
  expect @heap.has(id) == object.is_alive
  expect @heap.is_frozen(id) == (object.is_alive and object.is_frozen)
  if not object.is_alive { return }

  expect @heap.value(id) == at and @heap.field_count(id) == object.fields.size
  for number, target in object.fields {
    expect @heap.field(id, number) == target.map(other => @ids[other])
  }

  expect @heap.reference_count(id) == @plain.objects[object.leader].count
  leader = @heap.group_leader(id)
  expect leader == @heap.group_leader(@ids[object.leader])
  expect @plain.objects[@heap.value(leader)].leader == object.leader
}

pub fn Twins.expect_agreement(self) {
  expect @heap.size == @plain.objects.count(object => object.is_alive)
  for at in 0..@ids.size { @expect_agreement_on(at) }
}

// Builds and freezes a grammar as bench/grammars.stet does. If there's a base, it was built first.
pub fn Twins.grammar(edit self, size: Size, base_size: Size) -> Root<Int> {
  top = @ids.size
  root = @allocate(0)
  first = top + 1
  for at in 0..size {
    rule = @allocate(0)
    @add_field(top, first + at)
    @release(rule)
  }

  for at in 0..size {
    module_start = at - at % 20
    for _ in 0..2 {
      @add_field(first + at, first + module_start + @rng.below(20))
    }

    if module_start > 0 { @add_field(first + at, first + @rng.below(module_start)) }
    if @rng.below(100) == 0 { @add_field(first + at, first + @rng.below(size)) }
    if base_size > 0 { @add_field(first + at, 1 + @rng.below(base_size)) }
  }

  @freeze(top)
  root
}

// Picks an object, which may have been freed. It's most often a recent one.
pub fn Twins.pick(edit self) -> Int {
  reach = if @rng.below(4) == 0 { @ids.size } else { min(@ids.size, 12) }
  @ids.size - 1 - @rng.below(reach)
}

// Writes a field of a live mutable object.
pub fn Twins.write_any_field(edit self, object: Int) {
  target: Int? = if @rng.below(8) == 0 { none } else { @pick() }
  field_count = @plain.objects[object].fields.size
  if target is some(at) and not @plain.objects[at].is_alive {
    expect @heap.add_field(@ids[object], @ids[at]) fails :freed
  } else if field_count > 0 and @rng.below(4) == 0 {
    @set_field(object, @rng.below(field_count), target)
  } else {
    @add_field(object, target)
  }
}

// Builds a random tree, with more links inside it and to older objects, and returns its root.
pub fn Twins.tangle(edit self, size: Size) -> Root<Int> {
  top = @ids.size
  field_limit = [1, 9, 140][@rng.below(3)]
  span = [1, 5, size][@rng.below(3)]
  root = @allocate(0)
  for at in 1..size {
    object = @allocate(if @rng.below(4) == 0 { @rng.below(field_limit) } else { 0 })
    @add_field(top + at - 1 - @rng.below(min(at, span)), top + at)
    @release(object)
  }

  for _ in 0..@rng.below(2 * size) {
    target = if @rng.below(3) == 0 { @rng.below(@ids.size) } else { top + @rng.below(size) }
    if @plain.objects[target].is_alive { @add_field(top + @rng.below(size), target) }
  }

  root
}

// Makes the same calls on a real heap and on the model, and compares all that a caller can see.

import frozengraph { GraphHeap, Id, Refusal, Root }
import ./model { Model, Object }

// An object is known by its position in both `ids` and the model.
pub data Pair {
  heap: GraphHeap<Int>,
  model: Model,
  ids: List<Id<Int>>,
  roots: List<Root<Int>>,
  // A heap only adds a slot when it has no vacant one.
  slot_count: Int = 0,
  // The map from the latest thaw.
  copies: Map<Id<Int>, Id<Int>> = Map(),
}

pub fn Pair.new() -> Pair {
  Pair { heap: GraphHeap(), model: Model {}, ids: [], roots: [] }
}

pub fn Pair.object_of(self, id: Id<Int>) -> Int { @ids.find(id) else panic("each id was recorded") }

pub fn Pair.allocate(edit self, field_count: Size) {
  root = @heap.allocate(@ids.size, field_count)
  expect not @ids.has(root.id)
  @model.objects.push(Object { value: @ids.size, fields: List.filled(field_count, none) })
  @ids.push(root.id)
  @roots.push(root)
  @slot_count = max(@slot_count, @heap.size)
}

pub fn Pair.retain(edit self, object: Int) {
  if not @model.objects[object].is_alive {
    expect @heap.retain(@ids[object]) fails :freed
    return
  }

  @roots.push(@heap.retain(@ids[object]))
  @model.objects[object].roots += 1
}

pub fn Pair.release(edit self, root_number: Int) {
  root = @roots.remove(root_number)
  object = @object_of(root.id)
  @model.objects[object].roots -= 1
  expect @heap.release(root) == @model.free_unreferenced()
}

pub fn Pair.discard(edit self, root_number: Int) {
  root = @roots.remove(root_number)
  object = @object_of(root.id)
  expect @heap.discard(root) == @model.discard(object)
}

// Gives up one root of each of these objects together. The model gives each live copy a root, and
// discards them all one by one.
pub fn Pair.discard_all(edit self, objects: [Int], copies: Map<Id<Int>, Id<Int>> = Map()) {
  roots = objects.map(object => @take_root(object))
  live = copies.values().map(id => @object_of(id)).filter(at => @model.objects[at].is_alive)
  for object in live { @model.objects[object].roots += 1 }

  var freed_count = 0
  for object in objects + live { freed_count += @model.discard(object) }
  expect @heap.discard_all(roots, copies) == freed_count
}

fn Pair.take_root(edit self, object: Int) -> Root<Int> {
  @roots.remove(@roots.find_where(root => root.id == @ids[object]) else panic("it has a root"))
}

pub fn Pair.freeze(edit self, object: Int) {
  if not @model.objects[object].is_alive {
    expect @heap.freeze(@ids[object]) fails :freed
    return
  }

  expect @heap.freeze(@ids[object]) == @model.freeze(object)
  _ = @model.free_unreferenced()
}

pub fn Pair.thaw(edit self, top: Int, changing: [Int]) {
  listed = changing.map(object => @ids[object])
  if @thaw_refusal(top, changing) is some(refusal) {
    expect refusal_of(() => { _ = @heap.thaw(@ids[top], listed) }) == refusal
    return
  }

  (root, copies) = @heap.thaw(@ids[top], listed)
  expected = @model.thaw(top, changing)
  expect copies.size == expected.size and root.id == copies[@ids[top]]
  for original, _ in expected {
    its_copy = copies[@ids[original]]
    expect not @ids.has(its_copy)
    @ids.push(its_copy)
  }

  expect_same_paths(@heap, @ids[top], root.id, Set.of(copies.keys()))
  @roots.push(root)
  @copies = copies
  @slot_count = max(@slot_count, @heap.size)
}

// A shrink changes no object, so the model has nothing to do. It doesn't know which slot each
// object has, so tests/shrinking.tests checks the exact result.
pub fn Pair.shrink(edit self) {
  live = @ids.filter(id => @heap.has(id))
  leaders = live.map(id => @heap.group_leader(id))
  @slot_count -= @heap.shrink()
  expect @slot_count >= live.size and (@slot_count == 0) == live.is_empty()
  expect @heap.shrink() == 0 and live.map(id => @heap.group_leader(id)) == leaders
}

fn Pair.thaw_refusal(self, top: Int, changing: [Int]) -> Refusal? {
  for object in [top] + changing {
    if not @model.objects[object].is_alive { return :freed }
    if not @model.objects[object].is_frozen { return :not_frozen }
  }

  if @model.reachable_from(top).has_all(Set.of(changing)) { none } else { :not_reached }
}

// Follows every path in an original and its draft together. It doesn't rely on the model.
fn expect_same_paths(heap: GraphHeap<Int>, top: Id<Int>, draft: Id<Int>, copied: Set<Id<Int>>) {
  var seen = Set.of([(top, draft)]), pending = seen.keys()
  while pending.pop() is some((original, drafted)) {
    expect not copied.has(drafted) and heap.value(drafted) == heap.value(original)
    expect heap.field_count(drafted) == heap.field_count(original)
    for number in 0..heap.field_count(original) {
      match (heap.field(original, number), heap.field(drafted, number)) {
        (some(a), some(b)) => if seen.add((a, b)) { pending.push((a, b)) }
        (a, b) => expect a == b
      }
    }
  }
}

// Checks a draft, and then that discarding it leaves the heap as it was.
pub fn Pair.thaw_and_discard(edit self, top: Int, changing: [Int]) {
  live = @ids.filter(id => @heap.has(id))
  counts = live.map(id => @heap.reference_count(id))
  root_count = @roots.size
  @thaw(top, changing)
  @expect_agreement()
  if @roots.size > root_count { @discard(root_count) }
  expect @heap.size == live.size and live.map(id => @heap.reference_count(id)) == counts
}

fn Pair.set_value(edit self, object: Int, value: Int) {
  if @write_refusal(object) is some(refusal) {
    expect refusal_of(() => @heap.set_value(@ids[object], value)) == refusal
    return
  }

  @heap.set_value(@ids[object], value)
  @model.objects[object].value = value
}

fn Pair.edit_value(edit self, object: Int) {
  refusal = refusal_of(() => @heap.edit_value(@ids[object], (edit value) => { value = ~value }))
  expect refusal == @write_refusal(object)
  if refusal is none { @model.objects[object].value = ~@model.objects[object].value }
}

pub fn Pair.add_field(edit self, object: Int, target: Int?) {
  target_id = target.map(at => @ids[at])
  if @write_refusal(object, target) is some(refusal) {
    expect refusal_of(() => @heap.add_field(@ids[object], target_id)) == refusal
    return
  }

  @heap.add_field(@ids[object], target_id)
  @model.objects[object].fields.push(target)
}

pub fn Pair.set_field(edit self, object: Int, number: Int, target: Int?) {
  target_id = target.map(at => @ids[at])
  if @write_refusal(object, target, number) is some(refusal) {
    expect refusal_of(() => @heap.set_field(@ids[object], number, target_id)) == refusal
    return
  }

  @heap.set_field(@ids[object], number, target_id)
  @model.objects[object].fields[number] = target
  _ = @model.free_unreferenced()
}

fn Pair.write_refusal(self, object: Int, target: Int? = none, number: Int? = none) -> Refusal? {
  source = @model.objects[object]
  if not source.is_alive { return :freed }
  if source.is_frozen { return :frozen }
  if number is some(n) and n >= source.fields.size { return :no_such_field }
  if target is some(at) and not @model.objects[at].is_alive { return :freed }
  none
}

fn refusal_of(call: fn() fails Refusal) -> Refusal? {
  call() catch refusal { return refusal }
  none
}

pub fn Pair.expect_agreement(self) {
  expect @heap.size == @model.objects.count(object => object.is_alive)
  for at, object in @model.objects {
    id = @ids[at]
    expect @heap.has(id) == object.is_alive
    expect @heap.is_frozen(id) == (object.is_alive and object.is_frozen)
    if not object.is_alive { continue }

    expect @heap.value(id) == object.value and @heap.field_count(id) == object.fields.size
    for number, target in object.fields {
      expect @heap.field(id, number) == target.map(other => @ids[other])
    }

    expect @heap.reference_count(id) == @model.reference_count(at)
    leader = @heap.group_leader(id)
    group = @ids.filter(other => @heap.has(other) and @heap.group_leader(other) == leader)
    expect Set.of(group) == Set.of(@model.group(at).map(member => @ids[member]))
    expect group.has(leader)
  }

  @expect_no_harm()
}

// This doesn't rely on any counting. Whatever a root reaches is alive, and nothing else is, unless
// a mutable object that was abandoned reaches it.
fn Pair.expect_no_harm(self) {
  var needed = Set<Int>()
  for at, object in @model.objects {
    if object.roots > 0 or (@heap.has(@ids[at]) and not object.is_frozen) {
      needed.add_all(@model.reachable_from(at))
    }
  }

  for at, id in @ids { expect @heap.has(id) == needed.has(at) }
}

// Once everything has been frozen and released, nothing may be left.
pub fn Pair.expect_no_leak(edit self) {
  for object in 0..@ids.size { @freeze(object) }
  while @roots.size > 0 {
    @expect_agreement()
    @release(@roots.size - 1)
  }

  expect @heap.size == 0
  @shrink()
}

// A u8 picks one of the objects so far, even a freed one, or a root or a field.
pub type Step =
  | allocate(u8)
  | retain(u8)
  | release(u8)
  | discard(u8)
  | discard_all(List<u8>)
  | discard_copies(List<u8>)
  | freeze(u8)
  | thaw(u8, List<u8>)
  | set_value(u8, Int)
  | edit_value(u8)
  | add_field(u8, u8?)
  | set_field(u8, u8, u8?)
  | shrink

pub fn Pair.apply(edit self, step: Step) {
  match step {
    :allocate(field_count) => @allocate(field_count % 4)
    :retain(object) => @retain(@pick(object))
    :release(root) => if @roots.size > 0 { @release(Int(root) % @roots.size) }
    :discard(root) => if @roots.size > 0 { @discard(Int(root) % @roots.size) }
    :discard_all(roots) => @discard_all(@pick_roots(roots))
    :discard_copies(roots) => @discard_all(@pick_roots(roots), @copies)
    :freeze(object) => @freeze(@pick(object))
    :thaw(top, changing) => @thaw(@pick(top), changing.map(n => @pick(n)))
    :set_value(object, value) => @set_value(@pick(object), value)
    :edit_value(object) => @edit_value(@pick(object))
    :add_field(object, target) => @add_field(@pick(object), target.map(n => @pick(n)))
    :set_field(object, number, target) => {
      @set_field(@pick(object), number % 3, target.map(n => @pick(n)))
    }
    :shrink => @shrink()
  }
}

// Counts back from the newest object.
pub fn Pair.pick(self, n: u8) -> Int { @ids.size - 1 - Int(n) % @ids.size }

// Picks a different root for each number, while there are any left, and returns their objects.
fn Pair.pick_roots(self, numbers: [u8]) -> List<Int> {
  var held = @roots.map(root => @object_of(root.id))
  numbers.first_items(held.size).map(n => held.remove(Int(n) % held.size))
}

// Makes every call with another heap's id, as its object and as each object's target.
pub fn Pair.expect_to_refuse(edit self, foreign: Id<Int>) {
  expect not @ids.has(foreign) and not Set.of(@ids).has(foreign)
  expect not @heap.has(foreign) and not @heap.is_frozen(foreign)
  expect @heap.value(foreign) fails :wrong_heap
  expect @heap.field_count(foreign) fails :wrong_heap
  expect @heap.group_leader(foreign) fails :wrong_heap
  expect @heap.reference_count(foreign) fails :wrong_heap
  expect @heap.retain(foreign) fails :wrong_heap
  expect @heap.freeze(foreign) fails :wrong_heap
  expect @heap.thaw(foreign, []) fails :wrong_heap
  expect @heap.set_value(foreign, -1) fails :wrong_heap
  expect @heap.edit_value(foreign, (edit value) => { value = ~value }) fails :wrong_heap
  expect @heap.add_field(foreign, none) fails :wrong_heap
  for object, id in @ids {
    expect refusal_of(() => { _ = @heap.thaw(id, [foreign]) })
      == (@thaw_refusal(object, []) else :wrong_heap)

    expect @heap.add_field(foreign, id) fails :wrong_heap
    expect refusal_of(() => @heap.add_field(id, foreign))
      == (@write_refusal(object) else :wrong_heap)

    for number in [0, 5] {
      expect @heap.field(foreign, number) fails :wrong_heap
      expect @heap.set_field(foreign, number, id) fails :wrong_heap
      expect refusal_of(() => @heap.set_field(id, number, foreign))
        == (@write_refusal(object, none, number) else :wrong_heap)
    }
  }
}

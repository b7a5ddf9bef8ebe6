// Makes the same calls on a real heap and on the model, and compares all that a caller can see.

import frozengraph { GraphHeap, Id, Refusal, Root }
import random { Rng }
import ./model { Model, Object }
import ./support/panics { expect_panic_at_foreign_root }

// An object is known by its position in both `ids` and the model.
type Pair {
  heap: GraphHeap<Int>,
  model: Model,
  ids: List<Id<Int>>,
  roots: List<Root<Int>>,
  // A heap only adds a slot when it has no vacant one.
  slot_count: Int = 0,
  // The map from the latest thaw.
  copies: Map<Id<Int>, Id<Int>> = Map(),
}

fn Pair.new() -> Pair {
  Pair { heap: GraphHeap(), model: Model {}, ids: [], roots: [] }
}

fn Pair.object_of(self, id: Id<Int>) -> Int { @ids.find(id) else panic("each id was recorded") }

fn Pair.allocate(edit self, field_count: Size) {
  root = @heap.allocate(@ids.size, field_count)
  expect not @ids.has(root.id)
  @model.objects.push(Object { value: @ids.size, fields: List.filled(field_count, none) })
  @ids.push(root.id)
  @roots.push(root)
  @slot_count = max(@slot_count, @heap.size)
}

fn Pair.retain(edit self, object: Int) {
  if not @model.objects[object].is_alive {
    expect @heap.retain(@ids[object]) fails :freed
    return
  }

  @roots.push(@heap.retain(@ids[object]))
  @model.objects[object].roots += 1
}

fn Pair.release(edit self, root_number: Int) {
  root = @roots.remove(root_number)
  object = @object_of(root.id)
  @model.objects[object].roots -= 1
  expect @heap.release(root) == @model.free_unreferenced()
}

fn Pair.discard(edit self, root_number: Int) {
  root = @roots.remove(root_number)
  object = @object_of(root.id)
  expect @heap.discard(root) == @model.discard(object)
}

// The model gives each live copy a root, and discards them all one by one.
fn Pair.discard_all(edit self, picks: [u8], copies: Map<Id<Int>, Id<Int>> = Map()) {
  var roots = List<Root<Int>>(), freed_count = 0
  live = copies.values().map(id => @object_of(id)).filter(at => @model.objects[at].is_alive)
  for object in live { @model.objects[object].roots += 1 }
  for pick in picks.first_items(@roots.size) {
    root = @roots.remove(Int(pick) % @roots.size)
    freed_count += @model.discard(@object_of(root.id))
    roots.push(root)
  }

  for object in live { freed_count += @model.discard(object) }
  expect @heap.discard_all(roots, copies) == freed_count
}

fn Pair.freeze(edit self, object: Int) {
  if not @model.objects[object].is_alive {
    expect @heap.freeze(@ids[object]) fails :freed
    return
  }

  expect @heap.freeze(@ids[object]) == @model.freeze(object)
  _ = @model.free_unreferenced()
}

fn Pair.thaw(edit self, top: Int, changing: [Int]) {
  listed = changing.map(object => @ids[object])
  if @thaw_refusal(top, changing) is some(refusal) {
    expect refusal_of(() => { _ = @heap.thaw(@ids[top], listed) }) == refusal
    return
  }

  (root, copies) = @heap.thaw(@ids[top], listed)
  expected = @model.thaw(top, changing)
  expect copies.size == expected.size and root.id == copies[@ids[top]]
  for original, _ in expected {
    its_copy = copies[@ids[original]]
    expect not @ids.has(its_copy)
    @ids.push(its_copy)
  }

  expect_same_paths(@heap, @ids[top], root.id, Set.of(copies.keys()))
  @roots.push(root)
  @copies = copies
  @slot_count = max(@slot_count, @heap.size)
}

// A shrink changes no object, so the model has nothing to do. It doesn't know which slot each
// object has, so shrinking.tests checks the exact result.
fn Pair.shrink(edit self) {
  live = @ids.filter(id => @heap.has(id))
  leaders = live.map(id => @heap.group_leader(id))
  @slot_count -= @heap.shrink()
  expect @slot_count >= live.size and (@slot_count == 0) == live.is_empty()
  expect @heap.shrink() == 0 and live.map(id => @heap.group_leader(id)) == leaders
}

fn Pair.thaw_refusal(self, top: Int, changing: [Int]) -> Refusal? {
  for object in [top] + changing {
    if not @model.objects[object].is_alive { return :freed }
    if not @model.objects[object].is_frozen { return :not_frozen }
  }

  if @model.reachable_from(top).has_all(Set.of(changing)) { none } else { :not_reached }
}

// Follows every path in an original and its draft together. It doesn't rely on the model.
fn expect_same_paths(heap: GraphHeap<Int>, top: Id<Int>, draft: Id<Int>, copied: Set<Id<Int>>) {
  var seen = Set.of([(top, draft)]), pending = seen.keys()
  while pending.pop() is some((original, drafted)) {
    expect not copied.has(drafted) and heap.value(drafted) == heap.value(original)
    expect heap.field_count(drafted) == heap.field_count(original)
    for number in 0..heap.field_count(original) {
      match (heap.field(original, number), heap.field(drafted, number)) {
        (some(a), some(b)) => if seen.add((a, b)) { pending.push((a, b)) }
        (a, b) => expect a == b
      }
    }
  }
}

// Checks a draft, and then that discarding it leaves the heap as it was.
fn Pair.thaw_and_discard(edit self, top: Int, changing: [Int]) {
  live = @ids.filter(id => @heap.has(id))
  counts = live.map(id => @heap.reference_count(id))
  root_count = @roots.size
  @thaw(top, changing)
  @expect_agreement()
  if @roots.size > root_count { @discard(root_count) }
  expect @heap.size == live.size and live.map(id => @heap.reference_count(id)) == counts
}

fn Pair.set_value(edit self, object: Int, value: Int) {
  if @write_refusal(object) is some(refusal) {
    expect refusal_of(() => @heap.set_value(@ids[object], value)) == refusal
    return
  }

  @heap.set_value(@ids[object], value)
  @model.objects[object].value = value
}

fn Pair.edit_value(edit self, object: Int) {
  refusal = refusal_of(() => @heap.edit_value(@ids[object], (edit value) => { value = ~value }))
  expect refusal == @write_refusal(object)
  if refusal is none { @model.objects[object].value = ~@model.objects[object].value }
}

fn Pair.add_field(edit self, object: Int, target: Int?) {
  target_id = target.map(at => @ids[at])
  if @write_refusal(object, target) is some(refusal) {
    expect refusal_of(() => @heap.add_field(@ids[object], target_id)) == refusal
    return
  }

  @heap.add_field(@ids[object], target_id)
  @model.objects[object].fields.push(target)
}

fn Pair.set_field(edit self, object: Int, number: Int, target: Int?) {
  target_id = target.map(at => @ids[at])
  if @write_refusal(object, target, number) is some(refusal) {
    expect refusal_of(() => @heap.set_field(@ids[object], number, target_id)) == refusal
    return
  }

  @heap.set_field(@ids[object], number, target_id)
  @model.objects[object].fields[number] = target
  _ = @model.free_unreferenced()
}

fn Pair.write_refusal(self, object: Int, target: Int? = none, number: Int? = none) -> Refusal? {
  source = @model.objects[object]
  if not source.is_alive { return :freed }
  if source.is_frozen { return :frozen }
  if number is some(n) and n >= source.fields.size { return :no_such_field }
  if target is some(at) and not @model.objects[at].is_alive { return :freed }
  none
}

fn refusal_of(call: fn() fails Refusal) -> Refusal? {
  call() catch refusal { return refusal }
  none
}

fn Pair.expect_agreement(self) {
  expect @heap.size == @model.objects.count(object => object.is_alive)
  for at, object in @model.objects {
    id = @ids[at]
    expect @heap.has(id) == object.is_alive
    expect @heap.is_frozen(id) == (object.is_alive and object.is_frozen)
    if not object.is_alive { continue }

    expect @heap.value(id) == object.value and @heap.field_count(id) == object.fields.size
    for number, target in object.fields {
      expect @heap.field(id, number) == target.map(other => @ids[other])
    }

    expect @heap.reference_count(id) == @model.reference_count(at)
    leader = @heap.group_leader(id)
    group = @ids.filter(other => @heap.has(other) and @heap.group_leader(other) == leader)
    expect Set.of(group) == Set.of(@model.group(at).map(member => @ids[member]))
    expect group.has(leader)
  }

  @expect_no_harm()
}

// This doesn't rely on any counting. Whatever a root reaches is alive, and nothing else is, unless
// a mutable object that was abandoned reaches it.
fn Pair.expect_no_harm(self) {
  var needed = Set<Int>()
  for at, object in @model.objects {
    if object.roots > 0 or (@heap.has(@ids[at]) and not object.is_frozen) {
      needed.add_all(@model.reachable_from(at))
    }
  }

  for at, id in @ids { expect @heap.has(id) == needed.has(at) }
}

// Once everything has been frozen and released, nothing may be left.
fn Pair.expect_no_leak(edit self) {
  for object in 0..@ids.size { @freeze(object) }
  while @roots.size > 0 {
    @expect_agreement()
    @release(@roots.size - 1)
  }

  expect @heap.size == 0
  @shrink()
}

// A u8 picks one of the objects so far, even a freed one, or a root or a field.
type Step =
  | allocate(u8)
  | retain(u8)
  | release(u8)
  | discard(u8)
  | discard_all(List<u8>)
  | discard_copies(List<u8>)
  | freeze(u8)
  | thaw(u8, List<u8>)
  | set_value(u8, Int)
  | edit_value(u8)
  | add_field(u8, u8?)
  | set_field(u8, u8, u8?)
  | shrink

fn Pair.apply(edit self, step: Step) {
  match step {
    :allocate(field_count) => @allocate(field_count % 4)
    :retain(object) => @retain(@pick(object))
    :release(root) => if @roots.size > 0 { @release(Int(root) % @roots.size) }
    :discard(root) => if @roots.size > 0 { @discard(Int(root) % @roots.size) }
    :discard_all(roots) => @discard_all(roots)
    :discard_copies(roots) => @discard_all(roots, @copies)
    :freeze(object) => @freeze(@pick(object))
    :thaw(top, changing) => @thaw(@pick(top), changing.map(n => @pick(n)))
    :set_value(object, value) => @set_value(@pick(object), value)
    :edit_value(object) => @edit_value(@pick(object))
    :add_field(object, target) => @add_field(@pick(object), target.map(n => @pick(n)))
    :set_field(object, number, target) => {
      @set_field(@pick(object), number % 3, target.map(n => @pick(n)))
    }
    :shrink => @shrink()
  }
}

// Counts back from the newest object.
fn Pair.pick(self, n: u8) -> Int { @ids.size - 1 - Int(n) % @ids.size }

test "any calls give the model's results" (steps: List<Step>) {
  // With four fields a row is full, and with eight a block is.
  var pair = Pair()
  field_count = each(2, 4, 8)
  for _ in 0..4 { pair.allocate(field_count) }
  for step in steps {
    pair.apply(step)
    pair.expect_agreement()
  }

  pair.expect_no_leak()
}

// Generated steps seldom build nested cycles, or one graph on top of another, so this does.
test "tangled layers give the model's results" (seed: u32) {
  var pair = Pair(), rng = random.new(seed)
  for _ in 0..4 {
    size = 1 + rng.below(12)
    for _ in 0..size { pair.allocate(rng.below(2)) }
    for _ in 0..size + rng.below(2 * size) {
      pair.apply(:add_field(u8(rng.below(size)), u8(rng.below(size + 4))))
    }

    for _ in 0..size {
      pair.apply(match rng.below(5) {
        0 => :freeze(u8(rng.below(size)))
        1 => :set_field(u8(rng.below(size)), u8(rng.below(3)), u8(rng.below(size + 4)))
        else => :release(u8(rng.below(256)))
      })
    }

    pair.expect_agreement()
  }

  pair.expect_no_leak()
}

// Generated steps seldom list objects that the top reaches, or revise a revision, so this does.
test "drafts of tangled layers give the model's results" (seed: u32) {
  var pair = Pair(), rng = random.new(seed)
  for _ in 0..3 {
    size = 1 + rng.below(6)
    for _ in 0..size { pair.allocate(rng.below(2) * rng.below(6)) }
    for _ in 0..size + rng.below(2 * size) {
      pair.apply(:add_field(u8(rng.below(size)), u8(rng.below(size + 4))))
    }

    top = pair.pick(u8(rng.below(size)))
    pair.freeze(top)
    reached = pair.model.reachable_from(top).keys()
    changing = List.filled_by(rng.below(3), _ => reached[rng.below(reached.size)])
    pair.thaw_and_discard(top, changing)
    for _ in 0..1 + rng.below(2) { pair.thaw(top, changing) }
    for _ in 0..size + 2 {
      pair.apply(match rng.below(6) {
        0 => :freeze(u8(rng.below(size)))
        1 => :set_value(u8(rng.below(size)), -1)
        2 => :set_field(u8(rng.below(size)), u8(rng.below(3)), u8(rng.below(size + 4)))
        3 => :release(u8(rng.below(256)))
        else => :discard(u8(rng.below(256)))
      })
    }

    pair.expect_agreement()
  }

  pair.expect_no_leak()
}

// Makes random edits to a draft, whose objects are those from `first` on. Returns how many roots it
// has added at the front of `roots`, which aren't the draft's.
fn Pair.edit_draft(edit self, first: Int, edit rng: Rng) -> Int {
  var added_count = 0
  for _ in 0..rng.below(12) {
    member = first + rng.below(@ids.size - first)
    other_member = first + rng.below(@ids.size - first)
    match rng.below(12) {
      0 | 1 | 2 => @set_field(member, rng.below(3), none)
      3 | 4 => @set_field(member, rng.below(3), other_member)
      5 => @set_field(member, rng.below(3), rng.below(first))
      6 | 7 => @add_field(member, other_member)
      8 => @allocate(rng.below(3))
      9 => @add_field(rng.below(first), member)
      10 => if rng.below(2) == 0 { @freeze(member) }
      else => if @model.objects[member].is_alive {
        @retain(member)
        @roots.insert(0, @roots.remove(@roots.size - 1))
        added_count += 1
      }
    }
  }

  added_count
}

// Finishes a draft or gives it up, as README.md shows. The roots from `draft` on are its top's, and
// those of the objects that were added to it.
fn Pair.end_draft(edit self, draft: Int, is_finished: Bool) {
  if is_finished { @freeze(@object_of(@roots[draft].id)) }
  first = draft + Int(is_finished)
  @discard_all(List.filled_by(@roots.size - first, at => u8(@roots.size - 1 - at)), @copies)
}

// Each of the draft's objects is alive just if a root reaches it, or a live one from outside does.
fn Pair.expect_only_needed(self, first: Int) {
  var needed = Set<Int>()
  for at, object in @model.objects {
    if object.roots > 0 or (at < first and @heap.has(@ids[at])) {
      needed.add_all(@model.reachable_from(at))
    }
  }

  for at in first..@ids.size { expect @heap.has(@ids[at]) == needed.has(at) }
}

test "however a draft is edited, ending it leaves nothing of it that isn't needed" (seed: u32) {
  var rng = random.new(seed)
  for _ in 0..10 {
    var pair = Pair()
    size = 1 + rng.below(6)
    for _ in 0..size { pair.allocate(0) }
    for _ in 0..size + rng.below(2 * size) { pair.add_field(rng.below(size), rng.below(size)) }
    pair.freeze(0)
    reached = pair.model.reachable_from(0).keys()
    for _ in 1..size { pair.release(1) }

    // An object outside the draft, which may be abandoned.
    pair.allocate(0)
    pair.add_field(size, size)
    if rng.below(2) == 0 { pair.release(1) }

    first = pair.ids.size
    root_count = pair.roots.size
    pair.thaw(0, List.filled_by(rng.below(3), _ => reached[rng.below(reached.size)]))
    draft = root_count + pair.edit_draft(first, edit rng)
    pair.end_draft(draft, is_finished: rng.below(2) == 0)
    pair.expect_only_needed(first)
    pair.expect_agreement()
  }
}

// Generated steps seldom free the last slots and then fill them again, so this does.
test "layers that come and go between shrinks give the model's results" (seed: u32) {
  var pair = Pair(), rng = random.new(seed)
  for _ in 0..5 {
    size = 1 + rng.below(6)
    for _ in 0..size { pair.allocate(rng.below(2) * rng.below(18)) }
    for _ in 0..rng.below(3 * size) {
      pair.apply(:add_field(u8(rng.below(size)), u8(rng.below(size + 4))))
    }

    for _ in 0..2 * size {
      pair.apply(match rng.below(8) {
        0 => :freeze(u8(rng.below(size)))
        1 => :thaw(u8(rng.below(size)), [])
        2 => :shrink
        3 | 4 => :release(u8(rng.below(256)))
        else => :discard(u8(rng.below(256)))
      })
    }

    pair.shrink()
    pair.expect_agreement()
  }

  pair.expect_no_leak()
}

// Builds the graph that has the links whose bits are set.
fn graph_of(size: Int, links: [(Int, Int)], bits: Int) -> Pair {
  var pair = Pair()
  for _ in 0..size { pair.allocate(0) }
  for bit, (source, target) in links {
    if ((bits >> bit) & 1) == 1 { pair.add_field(source, target) }
  }

  pair
}

fn possible_links(size: Size) -> List<(Int, Int)> {
  List
    .filled_by(size * size, n => (n / size, n % size))
    .filter(((source, target)) => size == 3 or source != target)
}

test "every graph of three objects, or of four with no links to themselves" {
  size = each(3, 4)
  links = possible_links(size)
  for bits in 0..(1 << links.size) {
    var pair = graph_of(size, links, bits)
    pair.freeze(0)
    pair.expect_agreement()
    pair.expect_no_leak()
  }
}

test "discarding each of those graphs, while its other objects are held or abandoned" {
  size = each(3, 4)
  held_count = each(0, 1)
  links = possible_links(size)
  for bits in 0..(1 << links.size) {
    var pair = graph_of(size, links, bits)
    while pair.roots.size > 1 + held_count { pair.release(1) }
    while pair.roots.size > 0 {
      pair.discard(0)
      pair.expect_agreement()
    }
  }
}

test "giving up any roots of a graph of three together, while the rest are held or abandoned" {
  // Each object's root is given up, kept, or released beforehand.
  fates = [each(0..3), each(0..3), each(0..3)]
  is_last_frozen = each(false, true)
  links = possible_links(3)
  for bits in 0..(1 << links.size) {
    var pair = graph_of(3, links, bits), picks = List<u8>()
    if is_last_frozen { pair.freeze(2) }
    for object in reverse 0..3 {
      if fates[object] == 2 { pair.release(object) }
    }

    for at, fate in reverse fates.filter(fate => fate != 2) {
      if fate == 0 { picks.push(u8(at)) }
    }

    pair.discard_all(picks)
    pair.expect_agreement()
  }
}

test "every thaw of every graph of three objects, frozen in any order" {
  first = each(0..3)
  second = each(0..3)
  listed_bits = each(0..4)
  changing = [1, 2].filter(object => ((listed_bits >> (object - 1)) & 1) == 1)
  links = possible_links(3)
  for bits in 0..(1 << links.size) {
    var pair = graph_of(3, links, bits)
    for object in [first, second, 0, 1, 2] { pair.freeze(object) }
    pair.thaw_and_discard(0, changing)
  }
}

// Only merging groups of equal sizes makes union-find's trees deep, and random graphs seldom do it.
test "cycles that join in pairs, and then in pairs of pairs, make one group" {
  size = 32
  var pair = Pair()
  for _ in 0..size { pair.allocate(0) }
  for object in 0..size {
    for span in [2, 4, 8, 16, 32] {
      if (object + 1) % span == 0 { pair.add_field(object, object + 1 - span) }
    }

    if object + 1 < size { pair.add_field(object, object + 1) }
  }

  for object in 0..size { pair.add_field(size - 1, object) }
  pair.freeze(0)
  pair.expect_agreement()
  expect pair.heap.reference_count(pair.ids[0]) == size
}

// Makes every call with another heap's id, as its object and as each object's target.
fn Pair.expect_to_refuse(edit self, foreign: Id<Int>) {
  expect not @ids.has(foreign) and not Set.of(@ids).has(foreign)
  expect not @heap.has(foreign) and not @heap.is_frozen(foreign)
  expect @heap.value(foreign) fails :wrong_heap
  expect @heap.field_count(foreign) fails :wrong_heap
  expect @heap.group_leader(foreign) fails :wrong_heap
  expect @heap.reference_count(foreign) fails :wrong_heap
  expect @heap.retain(foreign) fails :wrong_heap
  expect @heap.freeze(foreign) fails :wrong_heap
  expect @heap.thaw(foreign, []) fails :wrong_heap
  expect @heap.set_value(foreign, -1) fails :wrong_heap
  expect @heap.edit_value(foreign, (edit value) => { value = ~value }) fails :wrong_heap
  expect @heap.add_field(foreign, none) fails :wrong_heap
  for object, id in @ids {
    expect refusal_of(() => { _ = @heap.thaw(id, [foreign]) })
      == (@thaw_refusal(object, []) else :wrong_heap)

    expect @heap.add_field(foreign, id) fails :wrong_heap
    expect refusal_of(() => @heap.add_field(id, foreign))
      == (@write_refusal(object) else :wrong_heap)

    for number in [0, 5] {
      expect @heap.field(foreign, number) fails :wrong_heap
      expect @heap.set_field(foreign, number, id) fails :wrong_heap
      expect refusal_of(() => @heap.set_field(id, number, foreign))
        == (@write_refusal(object, none, number) else :wrong_heap)
    }
  }
}

// Every pair of ids is tried after each step, which takes cubic time.
type FewSteps = List<Step> where it.size <= 24

// While two heaps take the same steps, each id of one has a twin in the other, with the same slot
// and generation. So the shared steps come first, and then one heap goes on alone.
test "two heaps refuse each other's ids" (shared_steps: FewSteps, later_steps: FewSteps) {
  set_time_limit(120s)

  // add_field has one shortcut for a row that has room, and another for a block that has.
  var first = Pair(), second = Pair()
  for field_count in [2, 4, 5, 8] {
    first.allocate(field_count)
    second.allocate(field_count)
  }

  for at, step in shared_steps + later_steps {
    first.apply(step)
    if at < shared_steps.size { second.apply(step) }
    for id in first.ids { second.expect_to_refuse(id) }
    for id in second.ids { first.expect_to_refuse(id) }
    first.expect_agreement()
    second.expect_agreement()
  }

  first.expect_no_leak()
  second.expect_no_leak()
}

test "no heap takes a root from its twin" (steps: List<Step>, root: u8) {
  expect_panic_at_foreign_root(() => {
    var first = Pair(), second = Pair()
    for step in [Step.allocate(2)] + steps + [Step.allocate(2)] {
      first.apply(step)
      second.apply(step)
    }

    second.heap.release(first.roots.remove(Int(root) % first.roots.size))
  })
}

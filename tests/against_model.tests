// Compares the real heap with the model, on small graphs. support/pair.tests makes the calls.

import random { Rng }
import ./support/pair { Pair, Step }
import ./support/panics { expect_panic_at_foreign_root }

// Every pair of ids is tried after each step, which takes cubic time.
type FewSteps = List<Step> where it.size <= 24

// Builds the graph that has the links whose bits are set.
fn linked_pair(size: Int, links: [(Int, Int)], bits: Int) -> Pair {
  var pair = Pair()
  for _ in 0..size { pair.allocate(0) }
  for bit, (source, target) in links {
    if ((bits >> bit) & 1) == 1 { pair.add_field(source, target) }
  }

  pair
}

fn possible_links(size: Size) -> List<(Int, Int)> {
  List
    .filled_by(size * size, n => (n / size, n % size))
    .filter(((source, target)) => size == 3 or source != target)
}

// Makes random edits to a draft, whose objects are those from `first` on. Returns the objects that
// it has added, each of which still has its root. Any root that it retains isn't the draft's.
fn Pair.edit_draft(edit self, first: Int, edit rng: Rng) -> List<Int> {
  var added = List<Int>()
  for _ in 0..rng.below(12) {
    member = first + rng.below(@ids.size - first)
    other_member = first + rng.below(@ids.size - first)
    match rng.below(12) {
      0 | 1 | 2 => @set_field(member, rng.below(3), none)
      3 | 4 => @set_field(member, rng.below(3), other_member)
      5 => @set_field(member, rng.below(3), rng.below(first))
      6 | 7 => @add_field(member, other_member)
      8 => {
        added.push(@ids.size)
        @allocate(rng.below(3))
      }
      9 => @add_field(rng.below(first), member)
      10 => if rng.below(2) == 0 { @freeze(member) }
      else => if @model.objects[member].is_alive { @retain(member) }
    }
  }

  added
}

// Finishes the latest draft or gives it up, as README.md shows.
fn Pair.end_draft(edit self, top: Int, added: [Int], is_finished: Bool) {
  if is_finished {
    @freeze(top)
    @discard_all(added, @copies)
  } else {
    @discard_all(added + [top], @copies)
  }
}

// Each of the draft's objects is alive just if a root reaches it, or a live one from outside does.
fn Pair.expect_only_needed(self, first: Int) {
  var needed = Set<Int>()
  for at, object in @model.objects {
    if object.roots > 0 or (at < first and @heap.has(@ids[at])) {
      needed.add_all(@model.reachable_from(at))
    }
  }

  for at in first..@ids.size { expect @heap.has(@ids[at]) == needed.has(at) }
}

test "any calls give the model's results" (steps: List<Step>) {
  // With four fields a row is full, and with eight a block is.
  var pair = Pair()
  field_count = each(2, 4, 8)
  for _ in 0..4 { pair.allocate(field_count) }
  for step in steps {
    pair.apply(step)
    pair.expect_agreement()
  }

  pair.expect_no_leak()
}

// Generated steps seldom build nested cycles, or one graph on top of another, so this does.
test "tangled layers give the model's results" (seed: u32) {
  var pair = Pair(), rng = random.new(seed)
  for _ in 0..4 {
    size = 1 + rng.below(12)
    for _ in 0..size { pair.allocate(rng.below(2)) }
    for _ in 0..size + rng.below(2 * size) {
      pair.apply(:add_field(u8(rng.below(size)), u8(rng.below(size + 4))))
    }

    for _ in 0..size {
      pair.apply(match rng.below(5) {
        0 => :freeze(u8(rng.below(size)))
        1 => :set_field(u8(rng.below(size)), u8(rng.below(3)), u8(rng.below(size + 4)))
        else => :release(u8(rng.below(256)))
      })
    }

    pair.expect_agreement()
  }

  pair.expect_no_leak()
}

// Generated steps seldom list objects that the top reaches, or revise a revision, so this does.
test "drafts of tangled layers give the model's results" (seed: u32) {
  var pair = Pair(), rng = random.new(seed)
  for _ in 0..3 {
    size = 1 + rng.below(6)
    for _ in 0..size { pair.allocate(rng.below(2) * rng.below(6)) }
    for _ in 0..size + rng.below(2 * size) {
      pair.apply(:add_field(u8(rng.below(size)), u8(rng.below(size + 4))))
    }

    top = pair.pick(u8(rng.below(size)))
    pair.freeze(top)
    reached = pair.model.reachable_from(top).keys()
    changing = List.filled_by(rng.below(3), _ => reached[rng.below(reached.size)])
    pair.thaw_and_discard(top, changing)
    for _ in 0..1 + rng.below(2) { pair.thaw(top, changing) }
    for _ in 0..size + 2 {
      pair.apply(match rng.below(6) {
        0 => :freeze(u8(rng.below(size)))
        1 => :set_value(u8(rng.below(size)), -1)
        2 => :set_field(u8(rng.below(size)), u8(rng.below(3)), u8(rng.below(size + 4)))
        3 => :release(u8(rng.below(256)))
        else => :discard(u8(rng.below(256)))
      })
    }

    pair.expect_agreement()
  }

  pair.expect_no_leak()
}

test "however a draft is edited, ending it leaves nothing of it that isn't needed" (seed: u32) {
  var rng = random.new(seed)
  for _ in 0..10 {
    var pair = Pair()
    size = 1 + rng.below(6)
    for _ in 0..size { pair.allocate(0) }
    for _ in 0..size + rng.below(2 * size) { pair.add_field(rng.below(size), rng.below(size)) }
    pair.freeze(0)
    reached = pair.model.reachable_from(0).keys()
    for _ in 1..size { pair.release(1) }

    // An object outside the draft, which may be abandoned.
    pair.allocate(0)
    pair.add_field(size, size)
    if rng.below(2) == 0 { pair.release(1) }

    first = pair.ids.size
    pair.thaw(0, List.filled_by(rng.below(3), _ => reached[rng.below(reached.size)]))
    top = pair.object_of(pair.copies[pair.ids[0]])
    added = pair.edit_draft(first, edit rng)
    pair.end_draft(top, added, is_finished: rng.below(2) == 0)
    pair.expect_only_needed(first)
    pair.expect_agreement()
  }
}

// Generated steps seldom free the last slots and then fill them again, so this does.
test "layers that come and go between shrinks give the model's results" (seed: u32) {
  var pair = Pair(), rng = random.new(seed)
  for _ in 0..5 {
    size = 1 + rng.below(6)
    for _ in 0..size { pair.allocate(rng.below(2) * rng.below(18)) }
    for _ in 0..rng.below(3 * size) {
      pair.apply(:add_field(u8(rng.below(size)), u8(rng.below(size + 4))))
    }

    for _ in 0..2 * size {
      pair.apply(match rng.below(8) {
        0 => :freeze(u8(rng.below(size)))
        1 => :thaw(u8(rng.below(size)), [])
        2 => :shrink
        3 | 4 => :release(u8(rng.below(256)))
        else => :discard(u8(rng.below(256)))
      })
    }

    pair.shrink()
    pair.expect_agreement()
  }

  pair.expect_no_leak()
}

test "every graph of three objects, or of four with no links to themselves" {
  size = each(3, 4)
  links = possible_links(size)
  for bits in 0..(1 << links.size) {
    var pair = linked_pair(size, links, bits)
    pair.freeze(0)
    pair.expect_agreement()
    pair.expect_no_leak()
  }
}

test "discarding each of those graphs, while its other objects are held or abandoned" {
  size = each(3, 4)
  held_count = each(0, 1)
  links = possible_links(size)
  for bits in 0..(1 << links.size) {
    var pair = linked_pair(size, links, bits)
    while pair.roots.size > 1 + held_count { pair.release(1) }
    while pair.roots.size > 0 {
      pair.discard(0)
      pair.expect_agreement()
    }
  }
}

test "giving up any roots of a graph of three together, while the rest are held or abandoned" {
  // Each object's root is given up, kept, or released beforehand.
  fates = [each(0..3), each(0..3), each(0..3)]
  is_last_frozen = each(false, true)
  links = possible_links(3)
  for bits in 0..(1 << links.size) {
    var pair = linked_pair(3, links, bits)
    if is_last_frozen { pair.freeze(2) }
    for object in reverse 0..3 {
      if fates[object] == 2 { pair.release(object) }
    }

    pair.discard_all([2, 1, 0].filter(object => fates[object] == 0))
    pair.expect_agreement()
  }
}

test "every thaw of every graph of three objects, frozen in any order" {
  first = each(0..3)
  second = each(0..3)
  listed_bits = each(0..4)
  changing = [1, 2].filter(object => ((listed_bits >> (object - 1)) & 1) == 1)
  links = possible_links(3)
  for bits in 0..(1 << links.size) {
    var pair = linked_pair(3, links, bits)
    for object in [first, second, 0, 1, 2] { pair.freeze(object) }
    pair.thaw_and_discard(0, changing)
  }
}

// Only merging groups of equal sizes makes union-find's trees deep, and random graphs seldom do it.
test "cycles that join in pairs, and then in pairs of pairs, make one group" {
  size = 32
  var pair = Pair()
  for _ in 0..size { pair.allocate(0) }
  for object in 0..size {
    for span in [2, 4, 8, 16, 32] {
      if (object + 1) % span == 0 { pair.add_field(object, object + 1 - span) }
    }

    if object + 1 < size { pair.add_field(object, object + 1) }
  }

  for object in 0..size { pair.add_field(size - 1, object) }
  pair.freeze(0)
  pair.expect_agreement()
  expect pair.heap.reference_count(pair.ids[0]) == size
}

// While two heaps take the same steps, each id of one has a twin in the other, with the same slot
// and generation. So the shared steps come first, and then one heap goes on alone.
test "two heaps refuse each other's ids" (shared_steps: FewSteps, later_steps: FewSteps) {
  set_time_limit(120s)

  // add_field has one shortcut for a row that has room, and another for a block that has.
  var first = Pair(), second = Pair()
  for field_count in [2, 4, 5, 8] {
    first.allocate(field_count)
    second.allocate(field_count)
  }

  for at, step in shared_steps + later_steps {
    first.apply(step)
    if at < shared_steps.size { second.apply(step) }
    for id in first.ids { second.expect_to_refuse(id) }
    for id in second.ids { first.expect_to_refuse(id) }
    first.expect_agreement()
    second.expect_agreement()
  }

  first.expect_no_leak()
  second.expect_no_leak()
}

test "no heap takes a root from its twin" (steps: List<Step>, root: u8) {
  expect_panic_at_foreign_root(() => {
    var first = Pair(), second = Pair()
    for step in [Step.allocate(2)] + steps + [Step.allocate(2)] {
      first.apply(step)
      second.apply(step)
    }

    second.heap.release(first.roots.remove(Int(root) % first.roots.size))
  })
}

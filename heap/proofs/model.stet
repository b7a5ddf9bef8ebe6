// What a heap means, in plain terms. The claims are worded in these, and none of this is compiled.
// An object is known by its slot's index, and an index that has no slot is like a freed object's.

part references

import ../field_pool { empty_field }
import ../header { last_generation }
import ./lists { updated, without_each, without_one }

pub spec data Slot {
  generation: Int = -1,
  is_alive: Bool = false,
  is_frozen: Bool = false,
  is_linked: Bool = false,
  leader: Int = -1,
}

pub spec data Model {
  slots: List<Slot>,
  // Each object's fields, or none if it has been freed.
  contents: List<List<u32>?>,
  // The object of each root that has been returned and not released.
  roots: List<u32>,
}

pub spec fn Model.slot(self, object: Int) -> Slot { @slots.get(object) else Slot {} }
pub spec fn Model.is_alive(self, object: Int) -> Bool { @slot(object).is_alive }

pub spec fn Model.is_frozen(self, object: Int) -> Bool {
  @is_alive(object) and @slot(object).is_frozen
}

pub spec fn Model.is_mutable(self, object: Int) -> Bool {
  @is_alive(object) and not @is_frozen(object)
}

pub spec fn Model.leader(self, object: Int) -> Int { @slot(object).leader }

pub spec fn Model.is_leader(self, object: Int) -> Bool {
  @is_alive(object) and @leader(object) == object
}

pub spec fn Model.has_contents(self, object: Int) -> Bool {
  0 <= object < @contents.size and @contents[object] is not none
}

pub spec fn Model.fields(self, object: Int) -> [u32] {
  if 0 <= object < @contents.size { @contents[object] else [] } else { [] }
}

pub spec fn Model.root_count(self, object: Int) -> Int {
  if u32.of(object) is some(index) { @roots.count_of(index) } else { 0 }
}

// Each of these objects has a root for each time that it's listed.
pub spec fn Model.has_roots(self, objects: [u32]) -> Bool {
  every object: u32 { objects.count_of(object) <= @roots.count_of(object) }
}

pub spec fn Model.points_to(self, source: Int, target: Int) -> Bool {
  target != empty_field and any field in @fields(source) { field == target }
}

pub spec data Steps { count: Int }

// Whether following some number of fields, which may be 0, leads from one object to another.
pub spec fn Model.reaches(self, from: Int, to: Int) -> Bool {
  opaque

  any steps: Steps { @reaches_in(from, to, steps.count) }
}

pub spec fn Model.reaches_in(self, from: Int, to: Int, steps: Int) -> Bool {
  decreases steps

  if steps <= 0 { return from == to }
  any last in 0..@contents.size { @reaches_in(from, last, steps - 1) and @points_to(last, to) }
}

pub spec fn Model.any_reaches(self, starts: [u32], to: Int) -> Bool {
  any start in starts { @reaches(start, to) }
}

// A field, which may be empty, or one of its target's roots.
pub spec data Reference { source: Int, number: Int, target: Int }

// The source of a root.
pub const program = -1

pub spec fn Model.has(self, reference: Reference) -> Bool {
  Reference { source, number, target } = reference
  if source == program {
    return 0 <= target < @slots.size and 0 <= number < @root_count(target)
  }

  0 <= number < @fields(source).size and @fields(source)[number] == target
}

pub spec fn Model.is_inside_group(self, reference: Reference) -> Bool {
  @is_frozen(reference.source) and @leader(reference.source) == @leader(reference.target)
}

// The roots and fields that enter a group from outside it, each listed once.
pub spec fn Model.entering(self, leader: Int) -> [Reference] {
  opaque

  claim every it: Reference {
    result.count_of(it)
      == Int(@has(it) and @leader(it.target) == leader and not @is_inside_group(it))
  }

  those(@references(), it => @leader(it.target) == leader and not @is_inside_group(it))
}

// Nothing refers to a freed object, and a frozen one refers only to others that are frozen.
pub spec fn Model.is_closed(self) -> Bool {
  @contents.size == @slots.size <= empty_field
    and (every object in 0..@slots.size { @has_contents(object) == @is_alive(object) })
    and (every root in @roots { @is_alive(root) })
    and every object in 0..@slots.size {
      every target in @fields(object) {
        target == empty_field
          or if @is_frozen(object) { @is_frozen(target) } else { @is_alive(target) }
      }
    }
}

// A mutable object leads itself, and a frozen one is led by a member of its group.
pub spec fn Model.has_leaders(self) -> Bool {
  every object in 0..@slots.size {
    leader = @leader(object)
    if @is_alive(object) {
      @is_leader(leader)
        and @slot(object).is_linked == (leader != object)
        and if @is_frozen(object) { @is_frozen(leader) } else { leader == object }
    }
  }
}

// Two frozen objects have the same leader exactly when each reaches the other.
pub spec fn Model.has_exact_groups(self) -> Bool {
  opaque

  every a in 0..@slots.size {
    every b in 0..@slots.size {
      if @is_frozen(a) and @is_frozen(b) {
        (@leader(a) == @leader(b)) == (@reaches(a, b) and @reaches(b, a))
      }
    }
  }
}

pub spec fn Model.is_sound(self) -> Bool {
  opaque

  @is_closed() and @has_leaders() and @has_exact_groups()
}

// Each live group's count is positive, and equals the references that enter it. Partway through a
// call, it also includes those in `owed`, which are gone but have yet to be released.
pub spec fn Model.is_counted(self, counts: [Int], owed: [u32]) -> Bool {
  opaque

  counts.size == @slots.size
    and (every target in owed { target == empty_field or @is_alive(target) })
    and every leader, count in counts {
      if @is_leader(leader) {
        count > 0 and count == @entering(leader).size + share(owed, @slots, leader)
      }
    }
}

// How many of these targets are in one group.
pub spec fn share(targets: [u32], slots: [Slot], leader: Int) -> Int {
  targets.count(target => is_in_group(target, slots, leader))
}

pub spec fn is_in_group(target: u32, slots: [Slot], leader: Int) -> Bool {
  target < slots.size and slots[target].leader == leader
}

// What any one call keeps. A slot is only reused with a later generation, and a frozen object
// that's still alive hasn't changed.
pub spec fn Model.follows(self, before: Model) -> Bool {
  opaque

  @slots.size >= before.slots.size and every object, was in before.slots {
    now = @slots[object]
    (if now.is_alive and not was.is_alive {
      now.generation > was.generation
    } else {
      now.generation == was.generation
    })
      and if before.is_frozen(object) and now.is_alive {
        now == was and @fields(object) == before.fields(object)
      }
  }
}

pub spec fn Model.with_fields(self, object: Int, fields: [u32]) -> Model {
  Model { ..self, contents: updated(@contents, object, some(fields)) }
}

pub spec fn Model.with_root(self, object: u32) -> Model {
  Model { ..self, roots: @roots + [object] }
}

pub spec fn Model.with_roots_of(self, other: Model) -> Model {
  Model { ..self, roots: other.roots }
}

pub spec fn Model.without_root(self, object: u32) -> Model {
  Model { ..self, roots: without_one(@roots, object) }
}

pub spec fn Model.without_roots(self, objects: [u32]) -> Model {
  Model { ..self, roots: without_each(@roots, objects) }
}

// The same, followed by the slots that a shrink has given back, as vacant ones. `generations` has
// theirs, with the lowest slot's last.
pub spec fn Model.with_former_slots(self, generations: [u32]) -> Model {
  Model { ..self, slots: all_slots(@slots, generations) }
}

spec fn all_slots(slots: [Slot], generations: [u32]) -> [Slot] {
  opaque

  claim result.size == slots.size + generations.size
  claim every index, slot in result { slot == slot_among(slots, generations, index) }

  range_list(0, slots.size + generations.size).map(index => slot_among(slots, generations, index))
}

spec fn slot_among(slots: [Slot], generations: [u32], index: Int) -> Slot {
  generation = generations.get(slots.size + generations.size - 1 - index) else 0
  slots.get(index) else Slot { generation, leader: index }
}

// The only difference is that this has some more slots, which hold nothing.
pub spec fn Model.is_padding_of(self, fewer: Model) -> Bool {
  fewer.contents.size == fewer.slots.size <= @slots.size <= empty_field
    and @contents.size == @slots.size
    and @roots == fewer.roots
    and every object, slot in @slots {
      if object < fewer.slots.size {
        slot == fewer.slots[object] and @contents[object] == fewer.contents[object]
      } else {
        not slot.is_alive and not @has_contents(object)
      }
    }
}

// The only change is a new mutable object with empty fields, in a slot that wasn't in use. Any
// other slot that's new was retired.
pub spec fn Model.has_added(self, before: Model, object: Int, field_count: Int) -> Bool {
  generation = @slot(object).generation
  not before.is_alive(object)
    and generation > before.slot(object).generation
    and @slot(object) == Slot { generation, is_alive: true, leader: object }
    and @has_contents(object)
    and @fields(object).size == field_count
    and (every field in @fields(object) { field == empty_field })
    and @roots == before.roots
    and @contents.size == @slots.size == max(before.slots.size, object + 1)
    and @slots.size <= empty_field
    and every other in 0..before.slots.size {
      other == object
        or (@slots[other] == before.slots[other]
          and before.contents.get(other) == some(@contents[other]))
    }
    and every other in before.slots.size..object {
      @slots[other] == Slot { generation: last_generation, leader: other }
        and not @has_contents(other)
    }
}

// Each object that was alive is as it was, and any new one has a later generation.
pub spec fn Model.has_only_grown(self, before: Model) -> Bool {
  opaque

  @slots.size >= before.slots.size and every object, was in before.slots {
    now = @slots[object]
    if now.is_alive and not was.is_alive {
      now.generation > was.generation
    } else {
      now == was and @fields(object) == before.fields(object)
    }
  }
}

// The only change is that some objects have been freed, or are being freed.
pub spec fn Model.has_only_freed(self, before: Model) -> Bool {
  @slots.size == @contents.size == before.slots.size == before.contents.size
    and @roots == before.roots
    and every object, slot in @slots {
      slot == Slot { ..before.slots[object], is_alive: slot.is_alive }
        and if @has_contents(object) {
          before.is_alive(object) and @contents[object] == before.contents[object]
        } else {
          not slot.is_alive
        }
    }
}

// A shrink would find no slot to give back.
pub spec fn Model.ends_with_live_object(self) -> Bool {
  @slots.size == 0 or @is_alive(@slots.size - 1)
}

pub spec fn Model.live_count(self) -> Int { @slots.count(slot => slot.is_alive) }

pub spec fn Model.frozen_count(self) -> Int {
  @slots.count(slot => slot.is_alive and slot.is_frozen)
}

// The only change is that the mutable objects which `start` reaches have been frozen and grouped.
pub spec fn Model.has_frozen(self, before: Model, start: Int) -> Bool {
  self == Model { ..before, slots: @slots }
    and @slots.size == before.slots.size
    and every object, was in before.slots {
      if before.is_mutable(object) and before.reaches(start, object) {
        @is_frozen(object) and @slots[object].generation == was.generation
      } else {
        @slots[object] == was
      }
    }
}

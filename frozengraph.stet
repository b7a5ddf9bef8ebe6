// A heap of reference-counted objects. Each has a value of your own type, and a list of fields that
// refer to other objects.
//
// Freezing an object makes all that it reaches immutable, and gives one count to each group of
// objects that all reach one another. The groups form no cycles, so counting alone frees them.

pub module

part terms

import ./heap/field_pool { empty_field }
import ./heap/freezer { Freezer }
import ./heap/graph { Graph }
import ./heap/header { is_generation, pooled, row_size }
import ./heap/proofs/model { Model, Slot }
import ./heap/runs { Runs }
import ./heap/sweeper { Sweeper }

// Names an object without keeping it alive. Once the object is freed, its id never finds anything
// again. Nothing ties an id to one heap, so use it only with the heap that it came from.
pub type Id<T> { index: u32, generation: u32 }
  claim is_generation(@generation)

Id is Equal

// One counted reference to an object, held by the program. It can't be copied, so it can't be
// released twice. If it's dropped without being released, its object lives as long as the heap.
pub unique type Root<T> { pub readonly id: Id<T> }

// Why a call was refused. A refused call changes nothing.
pub type Refusal = freed | frozen | no_such_field | full

pub Refusal is Shown {
  fn text(self) -> Text {
    match self {
      :freed => "the object has been freed"
      :frozen => "the object is frozen"
      :no_such_field => "the object has no field with that number"
      :full => "the heap has run out of 32-bit addresses for objects or fields"
    }
  }
}

// It's unique because a copy would count roots that nobody holds.
pub unique type GraphHeap<T: Owned> {
  graph: Graph,
  freezer: Freezer,
  sweeper: Sweeper,
  runs: Runs,
  // These are kept apart from the headers, so that their size doesn't slow a walk over the graph.
  values: List<T?>,
  // The number of live objects.
  pub readonly size: Size,
}

pub fn GraphHeap.new() -> GraphHeap<T> {
  claim result.is_valid() and result.size == 0

  GraphHeap {
    graph: Graph {},
    freezer: Freezer(),
    sweeper: Sweeper(),
    runs: Runs(),
    values: [],
    size: 0,
  }
}

// Creates a mutable object whose fields are empty, and returns the only reference to it.
pub inline fn GraphHeap.allocate(edit self, take value: T, field_count: Size = 0) -> Root<T>
    fails Refusal {
  index = @graph.allocate(field_count) else fail :full
  if index < @values.size { @values[index] = value } else { @values.push(value) }
  @size += 1
  Root { id: @id_at(index) }
}

// Returns another reference to an object.
pub inline fn GraphHeap.retain(edit self, id: Id<T>) -> Root<T> fails Refusal {
  @graph.retain(@live_index(id))
  Root { id }
}

// Gives up a reference, and returns how many objects that freed.
pub inline fn GraphHeap.release(edit self, take root: Root<T>) -> ignorable Size {
  // A root keeps its object alive, so only one from another heap can break this.
  require @matches_header(root.id)

  @release_index(root.id.index)
}

// Makes an object and all that it reaches immutable, and returns how many weren't frozen already.
// It takes nearly linear time in those objects and their fields.
pub fn GraphHeap.freeze(edit self, id: Id<T>) -> ignorable Size fails Refusal {
  if @is_frozen(id) { return 0 }

  // If id is in an abandoned cycle, this is its group's only reference, and releasing it frees it.
  root = @retain(id)
  frozen_count = @freezer.freeze(edit @graph, edit @runs, id.index)
  @release(root)
  frozen_count
}

// Whether an object is still alive.
pub inline fn GraphHeap.has(self, id: Id<T>) -> Bool {
  claim if @is_valid() { result == @is_alive(id) }

  @is_original(id) or @matches_header(id)
}

// Whether an object is alive and frozen.
pub fn GraphHeap.is_frozen(self, id: Id<T>) -> Bool {
  claim if @is_valid() { result == @is_alive_and_frozen(id) }

  @has(id) and not @graph.headers[id.index].is_mutable_for(id.generation)
}

pub inline fn GraphHeap.value(self, id: Id<T>) -> read T fails Refusal {
  claim if @is_alive(id) {
    succeeds and identical(some(result), @values[id.index])
  } else {
    fails :freed
  }

  @values[@live_index(id)] else panic("a live object has a value")
}

pub inline fn GraphHeap.field_count(self, id: Id<T>) -> Size fails Refusal {
  claim if @is_alive(id) { succeeds } else { fails :freed }
  claim if succeeds and @is_valid() { result == @targets(id).size }

  @graph.fields(@live_index(id)).size
}

// Returns the object that a field refers to, or none if it's empty. Fields are numbered from 0.
pub inline fn GraphHeap.field(self, id: Id<T>, number: Int) -> Id<T>? fails Refusal {
  claim (fails :freed) == not @is_alive(id)
  claim if @is_valid() and @is_alive(id) {
    match @targets(id).get(number) {
      none => fails :no_such_field
      some(word) => succeeds and field_word(result) == word and @can_refer_to(result)
    }
  }

  target = @graph.fields(@live_index(id)).get(number) else fail :no_such_field
  if target == empty_field { none } else { @id_at(target) }
}

// Returns the member that stands for an object's group, so two objects share a count exactly when
// they have the same leader. A mutable object is its own.
pub fn GraphHeap.group_leader(self, id: Id<T>) -> Id<T> fails Refusal {
  claim if @is_alive(id) { succeeds } else { fails :freed }
  claim if succeeds and @is_valid() {
    @is_alive(result) and result.index == @model().leader(id.index)
  }

  @id_at(@graph.leader(@live_index(id)))
}

// The number of roots and fields that enter a frozen object's group from outside it. For a mutable
// object, it's all those that refer to it, even its own fields.
pub fn GraphHeap.reference_count(self, id: Id<T>) -> Int fails Refusal {
  claim if @is_alive(id) { succeeds } else { fails :freed }
  claim if succeeds and @is_valid() {
    result > 0 and result == @model().entering(@model().leader(id.index)).size
  }

  @graph.reference_count(@live_index(id))
}

pub fn GraphHeap.set_value(edit self, id: Id<T>, take value: T) fails Refusal {
  claim if (old self).is_frozen(id) { fails :frozen }
  claim if fails { identical(self, old self) }
  claim succeeds == (old self).is_mutable(id)

  @values[@mutable_index(id)] = value
}

// Lets `change` edit an object's value in place.
pub fn GraphHeap.edit_value(edit self, id: Id<T>, change: fn(edit T)) fails Refusal {
  claim if (old self).is_frozen(id) { fails :frozen }
  claim if fails { identical(self, old self) }
  claim succeeds == (old self).is_mutable(id)

  index = @mutable_index(id)
  edit value = @values[index] else panic("a live object has a value")
  change(edit value)
}

// Points a field at target, or empties it, and releases the reference that it held before.
pub fn GraphHeap.set_field(edit self, id: Id<T>, number: Int, target: Id<T>?) fails Refusal {
  claim if (old self).is_frozen(id) { fails :frozen }
  claim if fails { identical(self, old self) }
  claim succeeds
    == ((old self).is_mutable(id)
      and 0 <= number < (old self).graph.fields(id.index).size
      and (old self).can_refer_to(target))

  index = @mutable_index(id)
  if not 0 <= number < @graph.fields(index).size { fail :no_such_field }

  // The new target is retained first, since the old one may be all that keeps it alive.
  if not @retain_quickly(target) {
    @check_target(target)
    @retain_slowly(target)
  }

  previous = @graph.replace_field(index, number, field_word(target))
  if previous != empty_field { _ = @release_index(previous) }
}

// Gives an object one more field, after its others.
pub inline fn GraphHeap.add_field(edit self, id: Id<T>, target: Id<T>?) fails Refusal {
  claim if (old self).is_frozen(id) { fails :frozen }
  claim if fails { identical(self, old self) }
  claim (succeeds or fails :full) == ((old self).is_mutable(id) and (old self).can_refer_to(target))

  header = @graph.headers.get(id.index) else return @add_field_slowly(id, target)
  status = header.status_for(id.generation)
  if status < row_size and @retain_quickly(target) {
    @graph.push_to_row(id.index, id.generation, status, field_word(target))
  } else if not @add_pooled_field(id, target) {
    @add_field_slowly(id, target)
  }
}

// A shortcut for an object whose block has room. If it returns false, it has done nothing.
fn GraphHeap.add_pooled_field(edit self, id: Id<T>, target: Id<T>?) -> Bool {
  if @graph.headers[id.index].status_for(id.generation) != pooled { return false }
  if not (@graph.block(id.index).has_room() and @retain_quickly(target)) { return false }

  @graph.push_to_block(id.index, field_word(target))
  true
}

// Handles every case that the shortcuts don't.
fn GraphHeap.add_field_slowly(edit self, id: Id<T>, target: Id<T>?) fails Refusal {
  index = @mutable_index(id)
  @check_target(target)
  if not @graph.push_field(index, field_word(target)) { fail :full }
  if not @retain_quickly(target) { @retain_slowly(target) }
}

inline fn GraphHeap.release_index(edit self, index: u32) -> Size {
  if @graph.release_if_shared(index) { 0 } else { @release_slowly(index) }
}

fn GraphHeap.release_slowly(edit self, index: u32) -> Size {
  freed_count = @sweeper.release(edit @graph, edit @values, @runs, index)
  @size -= freed_count
  freed_count
}

fn GraphHeap.id_at(self, index: u32) -> Id<T> {
  Id { index, generation: @graph.headers[index].generation() }
}

// Whether an object is alive, and the first that its slot has held. It doesn't read the header.
inline fn GraphHeap.is_original(self, id: Id<T>) -> Bool {
  claim if @graph.is_well_formed() { result == (@is_alive(id) and id.generation == 0) }

  id.generation == 0 and @graph.originals.has(id.index)
}

// Whether an object is alive, for a caller that needs its header anyway.
inline fn GraphHeap.matches_header(self, id: Id<T>) -> Bool {
  claim result == @is_alive(id)

  id.index < @graph.headers.size and @graph.headers[id.index].is_alive_for(id.generation)
}

inline fn GraphHeap.live_index(self, id: Id<T>) -> u32 fails Refusal {
  if not @matches_header(id) { fail :freed }
  id.index
}

inline fn GraphHeap.mutable_index(self, id: Id<T>) -> u32 fails Refusal {
  if not @has(id) { fail :freed }
  if not @graph.headers[id.index].is_mutable_for(id.generation) { fail :frozen }
  id.index
}

// Checks target and counts a new reference to it, in the common cases. If it returns false, it has
// done nothing. It makes no calls, which would cost the caller's loop its registers.
inline fn GraphHeap.retain_quickly(edit self, target: Id<T>?) -> Bool {
  id = target else return true
  if id.generation != 0 { return @graph.retain_if_mutable(id.index, id.generation) }
  @is_original(id) and @graph.retain_later(id.index)
}

inline fn GraphHeap.check_target(self, target: Id<T>?) fails Refusal {
  if target is some(id) and not @has(id) { fail :freed }
}

// Counts a new reference to a checked target that retain_quickly turned down.
inline fn GraphHeap.retain_slowly(edit self, target: Id<T>?) {
  @graph.count_deferred()
  @graph.retain(field_word(target))
}

// What a field holds when it refers to target.
fn field_word<T>(target: Id<T>?) -> u32 { target?.index else empty_field }

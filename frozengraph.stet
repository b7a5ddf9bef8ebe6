// A heap of reference-counted objects. Each has a value of your own type, and a list of fields that
// refer to other objects.
//
// Freezing an object makes all that it reaches immutable, and gives one count to each group of
// objects that all reach one another. The groups form no cycles, so counting alone frees them.

pub module

part discards, drafts, rules, terms
part heap/proofs/calls, heap/proofs/copies, heap/proofs/discarding, heap/proofs/draft_paths

import clock { random_id }
import ./heap/field_pool { empty_field }
import ./heap/freeze_order { FreezeOrder, order_lasts, order_outlasts_shrink }
import ./heap/freezer { Freezer }
import ./heap/garbage { Garbage, garbage_freed }
import ./heap/graph { Graph, words_needed }
import ./heap/header { is_generation, pooled, row_size }
import ./heap/memory { cut_to }
import ./heap/proofs/changes {
  field_added, field_replaced, object_added, reference_counted, root_added, root_removed,
}
import ./heap/proofs/lifetimes {
  frozen_reach_frozen, has_same_objects, is_needed, is_needed_apart_from, just_the_needed_survive,
  keeps_survivors, keeps_unreached, live_object_is_needed, need_passes_on, newly_frozen_counted,
  reached_count, reached_objects_survive, same_objects_have_same_counts, unreferenced_group_dies,
}
import ./heap/proofs/lists { added, is_distinct, updated }
import ./heap/proofs/model { Model, Reference, Slot }
import ./heap/proofs/padding { former_slots_follow, padding_changes_nothing }
import ./heap/proofs/reach {
  groups_last, paths_kept, paths_stay_in, reaches_further, reaches_itself, reaches_through,
}
import ./heap/runs { Runs, runs_last, runs_outlast_shrink }
import ./heap/sweeper { Sweeper, has_dropped_values }
import ./heap/thawer { are_originals, find_originals, original_has_source }

// Names an object without keeping it alive. Once the object is freed, its id never finds anything
// again. It belongs to the heap that gave it out, and every other heap refuses it.
pub type Id<T> { index: u32, generation: u32, heap_tag: u32 }
  claim is_generation(@generation)

Id is Equal

// One counted reference to an object, held by the program. It can't be copied, so it can't be
// released twice. If it's dropped without being released, its object lives as long as the heap.
pub unique type Root<T> { pub readonly id: Id<T> }

// Why a call was refused. A refused call changes nothing.
pub type Refusal = freed | frozen | no_such_field | full | wrong_heap | not_frozen | not_reached

pub Refusal is Shown {
  fn text(self) -> Text {
    match self {
      :freed => "the object has been freed"
      :frozen => "the object is frozen"
      :no_such_field => "the object has no field with that number"
      :full => "the heap has run out of 32-bit addresses for objects or fields"
      :wrong_heap => "the id is from another heap"
      :not_frozen => "the object isn't frozen"
      :not_reached => "the top doesn't reach the object"
    }
  }
}

const foreign_root = "the root is from another heap"

// It's unique because a copy would count roots that nobody holds.
pub unique type GraphHeap<T: Owned> {
  // A random number that's in each of this heap's ids, to tell them from another heap's.
  tag: u32,
  graph: Graph,
  freezer: Freezer,
  sweeper: Sweeper,
  runs: Runs,
  order: FreezeOrder,
  // These are kept apart from the headers, so that their size doesn't slow a walk over the graph.
  values: List<T?>,
  // The number of live objects.
  pub readonly size: Size,
}
  // The calls that take roots claim the same, for roots of this heap's.
  claim every pub method except [release, discard, discard_all] {
    if (old self).is_valid() { @follows(old self) }
  }

pub fn GraphHeap.new() -> GraphHeap<T> uses Random {
  claim result.is_valid() and result.size == 0

  GraphHeap {
    // `Random.below` is quicker, but often repeats itself in an importer's generated tests.
    tag: u32(random_id(1 << 32)),
    graph: Graph {},
    freezer: Freezer(),
    sweeper: Sweeper(),
    runs: Runs(),
    order: FreezeOrder {},
    values: [],
    size: 0,
  }
}

// Creates a mutable object whose fields are empty, and returns the only reference to it.
pub inline fn GraphHeap.allocate(edit self, take value: T, field_count: Size = 0) -> Root<T>
    fails Refusal {
  spec before = (old self).model()

  claim if fails { fails :full and identical(self, old self) }
  claim if fails and @is_valid() {
    before.slots.size + @graph.former.retired_count >= address_limit
      or not @has_room_for(field_count)
  }

  claim if succeeds and (old self).is_valid() {
    @is_alive(result.id)
      and not (old self).is_alive(result.id)
      and not (old self).has_expired(result.id)
  }

  claim if succeeds and (old self).is_valid() {
    @model().has_added(before.with_root(result.id.index), result.id.index, field_count)
      and @history().has_only_grown((old self).history())
      and @size == old @size + 1
      and identical(@values[result.id.index], some(old value))
      and @keeps_other_values(old self, result.id)
  }

  index = @graph.allocate(field_count) else fail :full
  if index < @values.size {
    @values[index] = value
  } else {
    if index > @values.size { @skip_retired_slots(index) }
    @values.push(value)
    @order.add_slot()
  }

  @size += 1
  proof if (old self).is_valid() {
    object_added(before, @model(), index, field_count)
    runs_last(@runs, before, @model())
    prove @is_valid_owing([index])
  }

  @new_root(@id_at(index))
}

// Returns another reference to an object.
pub inline fn GraphHeap.retain(edit self, id: Id<T>) -> Root<T> fails Refusal {
  claim if (old self).is_alive(id) {
    succeeds and result.id == id
  } else {
    fails refusal and refusal == @refusal_for_missing(id) and identical(self, old self)
  }

  claim if succeeds and (old self).is_valid() { @model() == (old self).model().with_root(id.index) }
  claim identical(@values, old @values)

  proof if @is_valid() and @is_alive(id) { reference_counted(@model(), @graph.counts(), id.index) }
  @graph.retain(@live_index(id))
  @new_root(id)
}

// Gives up a reference, and returns how many objects that freed. If the root is another heap's, it
// panics before it changes anything.
pub inline fn GraphHeap.release(edit self, take root: Root<T>) -> ignorable Size {
  spec is_own_root = (old self).is_valid() and (old self).root_count((old root).id) > 0
  spec released = (old self).model().without_root((old root).id.index)

  claim (old self).owns(root.id) and (old self).is_alive(root.id)
  claim if is_own_root { @follows(old self) and @keeps_values(old self) }
  claim if is_own_root {
    has_released(@model(), released, root.id.index) and result == old @size - @size
  }

  @check_root(root)
  @release_root_at(root.id.index)
}

// Makes an object and all that it reaches immutable, and returns how many weren't frozen already.
// It takes nearly linear time in those objects and their fields.
pub fn GraphHeap.freeze(edit self, id: Id<T>) -> ignorable Size fails Refusal {
  spec before = (old self).model()
  spec is_ready = (old self).is_valid() and (old self).is_alive(id)

  claim if (old self).is_valid() {
    if is_ready {
      succeeds
    } else {
      fails refusal and refusal == @refusal_for_missing(id) and identical(self, old self)
    }
  }

  claim if succeeds and is_ready { result == reached_count(before, id.index, before.slots.size) }
  claim if is_ready {
    every object in 0..before.slots.size {
      @model().is_frozen(object)
        == (@model().is_alive(object)
          and (before.is_frozen(object) or before.reaches(id.index, object)))
    }
  }

  // It changes no root, field or value, and frees nothing that a root reaches.
  claim if is_ready {
    is_permutation(@model().roots, before.roots) and @keeps_values(old self)
  }

  claim if is_ready {
    keeps_survivors(@model(), before) and keeps_all_reached(@model(), before)
  }

  if @is_frozen(id) {
    proof if is_ready {
      frozen_reach_frozen(before, id.index)
      reached_objects_survive(before, before)
    }

    return 0
  }

  // If id is in an abandoned cycle, this is its group's only reference, and releasing it frees it.
  root = @retain(id)
  spec retained = @model()
  frozen_count = @freezer.freeze(edit @graph, edit @runs, edit @order, id.index)
  spec frozen = @model()
  proof if is_ready {
    newly_frozen_counted(retained, frozen, id.index, before.slots.size)
    values_outlast_freeze(retained, frozen, id.index, @values)
    prove @is_valid() and @root_count(id) > 0
  }

  @release(root)
  proof if is_ready {
    frozen_and_released(before, frozen, @model(), id.index)
    former_slots_follow(before, @model(), @graph.former.generations)
  }

  frozen_count
}

// Gives back every slot after the last one that holds a live object, and returns how many that was.
// It also gives back the scratch space, and all the freed blocks of fields. No object moves or
// changes. It takes linear time in the heap's slots and fields.
pub fn GraphHeap.shrink(edit self) -> ignorable Size {
  spec before = (old self).model()

  claim if (old self).is_valid() { @has_shrunk(old self) }
  claim result == before.slots.size - @model().slots.size

  // Rule 15, since every shrink leaves the heap like this.
  claim @model().ends_with_live_object()
  claim if before.ends_with_live_object() { result == 0 }

  // Only the live objects' blocks count toward `:full`.
  claim if (old self).is_valid() {
    @graph.pool.words.size <= words_needed(@model(), @model().slots.size)
  }

  @freezer = Freezer()
  @sweeper = Sweeper()
  @runs.shrink(@graph)
  dropped_count = @graph.drop_last_slots()
  cut_to(edit @values, @graph.headers.size)
  cut_to(edit @order.numbers, @graph.headers.size)
  @graph.pack_blocks()
  proof if (old self).is_valid() {
    padding_changes_nothing(@model(), before)
    runs_outlast_shrink(@runs, before, @model())
    order_outlasts_shrink(old @order, @order, before, @model())
    prove @is_valid()
  }

  dropped_count
}

// Whether an object is still alive.
pub inline fn GraphHeap.has(self, id: Id<T>) -> Bool {
  claim if @graph.is_well_formed() { result == @is_alive(id) }

  @is_first_in_slot(id) or @matches_header(id)
}

// Whether an object is alive and frozen.
pub fn GraphHeap.is_frozen(self, id: Id<T>) -> Bool {
  claim if @is_valid() { result == @is_alive_and_frozen(id) }

  @has(id) and not @graph.headers[id.index].is_mutable_for(id.generation)
}

pub inline fn GraphHeap.value(self, id: Id<T>) -> read T fails Refusal {
  claim if @is_alive(id) {
    succeeds and identical(some(result), @values[id.index])
  } else {
    fails refusal and refusal == @refusal_for_missing(id)
  }

  @values[@live_index(id)] else panic("a live object has a value")
}

pub inline fn GraphHeap.field_count(self, id: Id<T>) -> Size fails Refusal {
  claim succeeds == @is_alive(id)
  claim if fails refusal { refusal == @refusal_for_missing(id) }
  claim if succeeds and @is_valid() { result == @targets(id).size }

  @graph.fields(@live_index(id)).size
}

// Returns the object that a field refers to, or none if it's empty. Fields are numbered from 0.
pub inline fn GraphHeap.field(self, id: Id<T>, number: Int) -> Id<T>? fails Refusal {
  claim (fails :wrong_heap) == not @owns(id)
  claim (fails :freed) == (@owns(id) and not @is_alive(id))
  claim if @is_valid() and @is_alive(id) {
    match @targets(id).get(number) {
      none => fails :no_such_field
      some(word) => succeeds and field_word(result) == word and @can_refer_to(result)
    }
  }

  target = @graph.fields(@live_index(id)).get(number) else fail :no_such_field
  if target == empty_field { none } else { @id_at(target) }
}

// Returns the member that stands for an object's group, so two objects share a count exactly when
// they have the same leader. A mutable object is its own.
pub fn GraphHeap.group_leader(self, id: Id<T>) -> Id<T> fails Refusal {
  claim succeeds == @is_alive(id)
  claim if fails refusal { refusal == @refusal_for_missing(id) }
  claim if succeeds and @is_valid() {
    @is_alive(result) and result.index == @model().leader(id.index)
  }

  @id_at(@graph.leader(@live_index(id)))
}

// The number of roots and fields that enter a frozen object's group from outside it. For a mutable
// object, it's all those that refer to it, even its own fields.
pub fn GraphHeap.reference_count(self, id: Id<T>) -> Int fails Refusal {
  claim succeeds == @is_alive(id)
  claim if fails refusal { refusal == @refusal_for_missing(id) }
  claim if succeeds and @is_valid() {
    result > 0 and result == @model().entering(@model().leader(id.index)).size
  }

  @graph.reference_count(@live_index(id))
}

pub fn GraphHeap.set_value(edit self, id: Id<T>, take value: T) fails Refusal {
  claim if (old self).is_frozen(id) { fails :frozen }
  claim if not (old self).has(id) { fails refusal and refusal == @refusal_for_missing(id) }
  claim if fails { identical(self, old self) }
  claim succeeds == (old self).is_mutable(id)
  claim if succeeds {
    @has_only_written_value(old self, id) and identical(@values[id.index], some(old value))
  }

  @values[@mutable_index(id)] = value
}

// Lets `change` edit an object's value in place.
pub fn GraphHeap.edit_value(edit self, id: Id<T>, change: fn(edit T)) fails Refusal {
  claim if (old self).is_frozen(id) { fails :frozen }
  claim if not (old self).has(id) { fails refusal and refusal == @refusal_for_missing(id) }
  claim if fails { identical(self, old self) }
  claim succeeds == (old self).is_mutable(id)
  claim @has_only_written_value(old self, id)

  index = @mutable_index(id)
  edit value = @values[index] else panic("a live object has a value")
  change(edit value)
}

// Points a field at target, or empties it, and releases the reference that it held before.
pub fn GraphHeap.set_field(edit self, id: Id<T>, number: Int, target: Id<T>?) fails Refusal {
  spec before = (old self).model()
  spec targets = (old self).targets(id)
  spec written = before.with_fields(id.index, updated(targets, number, field_word(target)))

  claim if (old self).is_frozen(id) { fails :frozen }
  claim if not (old self).has(id) { fails refusal and refusal == @refusal_for_missing(id) }
  claim if fails { identical(self, old self) }
  claim succeeds
    == ((old self).is_mutable(id)
      and 0 <= number < (old self).graph.fields(id.index).size
      and (old self).can_refer_to(target))
  claim if fails refusal and @is_valid() and @is_mutable(id) {
    if 0 <= number < targets.size {
      target is some(other) and refusal == @refusal_for_missing(other)
    } else {
      refusal == :no_such_field
    }
  }

  claim if succeeds and (old self).is_valid() {
    0 <= number < targets.size
      and has_released(@model(), written, targets[number])
      and @keeps_values(old self)
  }

  index = @mutable_index(id)
  if not 0 <= number < @graph.fields(index).size { fail :no_such_field }

  // The new target is retained first, since the old one may be all that keeps it alive.
  if not @retain_quickly(target) {
    @check_target(target)
    @retain_slowly(target)
  }

  previous = @graph.replace_field(index, number, field_word(target))
  proof if (old self).is_valid() {
    reference_counted(before, old @graph.counts(), field_word(target))
    field_replaced(before, @graph.counts(), id.index, number, field_word(target))
    runs_last(@runs, before, written)
    order_lasts(@order, before, written)
    prove @is_valid_owing([previous]) and @model() == written
  }

  if previous != empty_field { _ = @release_index(previous) }
}

// Gives an object one more field, after its others.
pub inline fn GraphHeap.add_field(edit self, id: Id<T>, target: Id<T>?) fails Refusal {
  claim if (old self).is_frozen(id) { fails :frozen }
  claim if not (old self).has(id) { fails refusal and refusal == @refusal_for_missing(id) }
  claim if fails { identical(self, old self) }
  claim (succeeds or fails :full) == ((old self).is_mutable(id) and (old self).can_refer_to(target))
  claim if (old self).is_mutable(id) and target is some(other) and not (old self).has(other) {
    fails refusal and refusal == @refusal_for_missing(other)
  }

  claim if fails :full and @is_valid() { not @has_room_for(@targets(id).size + 1) }
  claim if succeeds and (old self).is_valid() {
    @model()
      == (old self).model().with_fields(id.index, (old self).targets(id) + [field_word(target)])
  }

  claim identical(@values, old @values)

  @check_tag(id)
  header = @graph.headers.get(id.index) else return @add_field_slowly(id, target)
  status = header.status_for(id.generation)
  if status < row_size and @retain_quickly(target) {
    @graph.push_to_row(id.index, id.generation, status, field_word(target))
    proof if (old self).is_valid() {
      field_pushed(old @graph, @graph, @runs, @order, id.index, field_word(target))
    }
  } else if not @add_pooled_field(id, target) {
    @add_field_slowly(id, target)
  }
}

// Adds the retired slots that the graph has brought back on its way to `index`.
fn GraphHeap.skip_retired_slots(edit self, index: u32) {
  claim has_padded(@values, old @values, max(old @values.size, index))
  claim @order.has_padded(old @order, @values.size - old @values.size)

  while @values.size < index {
    @values.push(none)
    @order.add_slot()
  }
}

// A shortcut for an object whose block has room. If it returns false, it has done nothing. The
// caller has checked id's tag.
fn GraphHeap.add_pooled_field(edit self, id: Id<T>, target: Id<T>?) -> Bool {
  claim result or identical(self, old self)
  claim if result and @owns(id) { @has_added_field(old self, id, target) }

  if @graph.headers[id.index].status_for(id.generation) != pooled { return false }
  if not (@graph.block(id.index).has_room() and @retain_quickly(target)) { return false }

  @graph.push_to_block(id.index, field_word(target))
  proof if (old self).is_valid() {
    field_pushed(old @graph, @graph, @runs, @order, id.index, field_word(target))
  }

  true
}

// Handles every case that the shortcuts don't.
fn GraphHeap.add_field_slowly(edit self, id: Id<T>, target: Id<T>?) fails Refusal {
  claim if fails :full and @is_valid() { not @has_room_for(@targets(id).size + 1) }
  claim if succeeds { @has_added_field(old self, id, target) } else { identical(self, old self) }

  index = @mutable_index(id)
  @check_target(target)
  if not @graph.push_field(index, field_word(target)) { fail :full }
  if not @retain_quickly(target) { @retain_slowly(target) }
  proof if (old self).is_valid() {
    field_pushed(old @graph, @graph, @runs, @order, id.index, field_word(target))
  }
}

// Gives up one of an object's roots, which the caller has checked and won't use again.
inline fn GraphHeap.release_root_at(edit self, index: u32) -> Size {
  spec is_ready = (old self).is_valid() and (old self).model().roots.has(index)
  spec released = (old self).model().without_root(index)

  claim if is_ready {
    @follows(old self) and @keeps_values(old self) and has_released(@model(), released, index)
  }

  claim result == old @size - @size

  proof if is_ready {
    root_removed(@model(), @graph.counts(), index)
    runs_last(@runs, @model(), released)
    order_lasts(@order, @model(), released)
  }

  @graph.roots = proof_only(released.roots)
  @release_index(index)
}

inline fn GraphHeap.release_index(edit self, index: u32) -> Size {
  claim if (old self).is_valid_owing([index]) and (old self).model().is_alive(index) {
    @follows(old self)
      and has_released(@model(), (old self).model(), index)
      and @keeps_values(old self)
  }

  claim result == old @size - @size

  if @graph.release_if_shared(index) { 0 } else { @release_slowly(index) }
}

fn GraphHeap.release_slowly(edit self, index: u32) -> Size {
  claim if (old self).is_valid_owing([index]) and (old self).model().is_alive(index) {
    @follows(old self)
      and has_released(@model(), (old self).model(), index)
      and @keeps_values(old self)
  }

  claim result == old @size - @size

  freed_count = @sweeper.release(edit @graph, edit @values, @runs, index)
  @size -= freed_count
  proof if (old self).is_valid_owing([index]) and (old self).model().is_alive(index) {
    swept(old @graph, @graph, @runs, @order, index)
    values_outlast_release((old self).model(), @model(), old @values, @values)

    // The proof finds this by itself, but only after a long search.
    former_slots_follow((old self).model(), @model(), @graph.former.generations)
  }

  freed_count
}

// Makes the root for a reference that has just been counted.
inline fn GraphHeap.new_root(edit self, id: Id<T>) -> Root<T> {
  spec before = (old self).model()
  spec is_ready = (old self).is_valid_owing([id.index]) and (old self).is_alive(id)

  claim result.id == id and @model() == before.with_root(id.index)
  claim if is_ready { @is_valid() }

  proof if is_ready {
    root_added(before, @graph.counts(), id.index)
    runs_last(@runs, before, before.with_root(id.index))
  }

  @graph.roots = proof_only(@graph.roots + [id.index])
  Root { id }
}

fn GraphHeap.id_at(self, index: u32) -> Id<T> {
  Id { index, generation: @graph.headers[index].generation(), heap_tag: @tag }
}

// Whether an object is alive, and the first that its slot has held. It doesn't read the header.
inline fn GraphHeap.is_first_in_slot(self, id: Id<T>) -> Bool {
  claim if @graph.is_well_formed() { result == (@is_alive(id) and id.generation == 0) }

  id.heap_tag == @tag and id.generation == 0 and @graph.first_objects.has(id.index)
}

// Whether an object is alive, for a caller that needs its header anyway.
inline fn GraphHeap.matches_header(self, id: Id<T>) -> Bool {
  claim result == @is_alive(id)

  id.heap_tag == @tag
    and id.index < @graph.headers.size
    and @graph.headers[id.index].is_alive_for(id.generation)
}

// A root keeps its object alive, so only one from another heap can fail to match.
inline fn GraphHeap.check_root(self, root: Root<T>) {
  claim @is_alive(root.id)

  if not @matches_header(root.id) { panic(foreign_root) }
}

inline fn GraphHeap.check_tag(self, id: Id<T>) fails Refusal {
  if id.heap_tag != @tag { fail :wrong_heap }
}

inline fn GraphHeap.live_index(self, id: Id<T>) -> u32 fails Refusal {
  @check_tag(id)
  if not @matches_header(id) { fail :freed }
  id.index
}

inline fn GraphHeap.mutable_index(self, id: Id<T>) -> u32 fails Refusal {
  claim if succeeds and @is_valid() { result == id.index and @model().is_mutable(result) }

  @check_tag(id)
  if not @has(id) { fail :freed }
  if not @graph.headers[id.index].is_mutable_for(id.generation) { fail :frozen }
  id.index
}

// Checks target and counts a new reference to it, in the common cases. If it returns false, it has
// done nothing. It makes no calls, which would cost the caller's loop its registers.
inline fn GraphHeap.retain_quickly(edit self, target: Id<T>?) -> Bool {
  claim if result { (old self).can_refer_to(target) } else { identical(self, old self) }
  claim if result and old @graph.is_well_formed() {
    @graph.has_counted(old @graph, field_word(target), 1)
  }

  id = target else return true
  if id.heap_tag != @tag { return false }
  if id.generation != 0 { return @graph.retain_if_mutable(id.index, id.generation) }
  @is_first_in_slot(id) and @graph.retain_later(id.index)
}

inline fn GraphHeap.check_target(self, target: Id<T>?) fails Refusal {
  id = target else return
  @check_tag(id)
  if not @has(id) { fail :freed }
}

// Counts a new reference to a checked target that retain_quickly turned down.
inline fn GraphHeap.retain_slowly(edit self, target: Id<T>?) {
  claim if old @graph.is_well_formed() and (old self).can_refer_to(target) {
    @graph.has_counted(old @graph, field_word(target), 1)
  }

  @graph.count_deferred()
  @graph.retain(field_word(target))
}

// What a field holds when it refers to target.
fn field_word<T>(target: Id<T>?) -> u32 { target?.index else empty_field }

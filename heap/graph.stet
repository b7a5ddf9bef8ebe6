// The shape of a heap: each object's header and fields, and the counts that decide when it's freed.
// Objects are known here by their indexes, which the caller has checked.

part proofs/shrinking, proofs/storage

import ./field_pool { Block, FieldPool, capacity_for, empty_field }
import ./former_slots { FormerSlots }
import ./header {
  Header, Stamp, is_generation, last_generation, mutable_stamp, pack, pooled, row_size, unpack,
  vacant_header,
}
import ./memory { cut_to }
import ./first_objects { FirstObjects }
import ./proofs/changes { fields_written, object_added }
import ./proofs/lists { added, is_distinct, updated }
import ./proofs/model { Model, Slot, is_in_group, share }
import ./proofs/padding { padding_changes_nothing }

// An index takes 32 bits, and the last one stands for an empty field.
const max_objects = 0xffff_ffff

// A header has this in place of any count that's at least as large.
pub const large_count: u32 = 0xffff_ffff

type LargeCount = Int where it >= large_count

// How many references may wait to be counted.
const max_deferred = 64

type DeferredCount = Int where 0 <= it <= max_deferred

// An object's fields, padded with empty ones. If they don't fit, it has their block's start and
// size.
pub type Row = [u32; row_size]

const empty_row: Row = [empty_field; row_size]

fn row_for(block: Block) -> Row { [block.start, block.size, empty_field, empty_field] }

pub data Graph {
  headers: List<Header> = [],
  rows: List<Row> = [],
  pool: FieldPool = FieldPool(),
  // The true count of each leader whose header has `large_count`.
  large_counts: Map<u32, LargeCount> = Map(),
  // The first deferred_count of these each have a reference that their counts don't include yet.
  deferred: [u32; max_deferred] = [0; max_deferred],
  deferred_count: DeferredCount = 0,
  first_objects: FirstObjects = FirstObjects(),
  // The slots that can be reused. A freeze or a release borrows its end while it runs.
  vacant: List<u32> = [],
  // The slots after the last header that a shrink has given back.
  former: FormerSlots = FormerSlots(),
  max_slots: u32 = max_objects,
  // These are the model's, and only proofs read them.
  contents: ProofOnly<List<List<u32>?>> = proof_only([]),
  roots: ProofOnly<List<u32>> = proof_only([]),
} where rows.size == headers.size

// Adds a mutable object with a count of 1, or returns none if there's no room.
pub inline fn Graph.allocate(edit self, field_count: Size) -> u32? {
  claim if result is none { identical(self, old self) }
  claim if result is none { not @has_spare_slot() or not @has_room_for(field_count) }
  claim if (old self).is_valid([]) and result is some(index) {
    @has_allocated(old self, index, field_count)
  }

  if not @has_spare_slot() { return none }
  if field_count <= row_size {
    return @restore_and_occupy(u32(field_count), empty_row, proof_only(field_count))
  }

  @allocate_pooled(field_count)
}

inline fn Graph.has_spare_slot(self) -> Bool { @vacant.size > 0 or @room_to_grow() > 0 }

// How many objects would fit in slots after the last header.
inline fn Graph.room_to_grow(self) -> Int { @max_slots - @headers.size - @former.retired_count }

// Whether `allocate` would find room for a copy of each of these objects.
pub fn Graph.can_copy(self, objects: [u32]) -> Bool {
  spec is_ready = every index in objects { @can_read(index) }

  claim if is_ready and @has_room_to_copy(objects) { result }

  if objects.size > @vacant.size + @room_to_grow() { return false }

  var sizes = List<u32>()
  for at, index in objects {
    invariant if is_ready { sizes.sum() == @pooled_field_count(objects[..at]) }

    if @headers[index].size() == pooled { sizes.push(@block(index).size) }
  }

  @pool.can_allocate(sizes)
}

fn Graph.allocate_pooled(edit self, field_count: Size) -> u32? {
  claim if result is none {
    identical(self, old self) and not @pool.has_room_for(field_count)
  }

  claim if (old self).is_valid([])
      and (old self).has_spare_slot()
      and field_count > row_size
      and result is some(index) {
    @has_allocated(old self, index, field_count)
  }

  block = try @pool.allocate(field_count)
  @restore_and_occupy(pooled, row_for(block), proof_only(field_count))
}

// Gives a new object a slot, and brings back a former one first if none is vacant.
inline fn Graph.restore_and_occupy(
  edit self,
  size: u32,
  row: Row,
  field_count: ProofOnly<Size>,
) -> u32 {
  spec fields = empty_fields(field_count)
  spec is_ready = (old self).is_valid([])
    and (old self).has_spare_slot()
    and (old self).storage().is_spare(size, row, fields)

  claim if is_ready { @has_allocated(old self, result, field_count) }

  if @vacant.is_empty() and not @former.is_empty() { @restore_slots() }
  spec restored = self
  prove if is_ready { @is_valid([]) and @storage().is_spare(size, row, fields) }
  index = @occupy_vacant_or_new(size, row, field_count)
  proof if is_ready {
    restored_and_occupied(old self, restored, self, index, field_count)
  }

  index
}

// Gives a new object the slot that was freed last, or else a new one. It's only right once no
// former slot has to come back first.
inline fn Graph.occupy_vacant_or_new(
  edit self,
  size: u32,
  row: Row,
  field_count: ProofOnly<Size>,
) -> u32 {
  spec fields = empty_fields(field_count)
  spec is_ready = (old self).is_valid([])
    and (old self).has_spare_slot()
    and (old self).storage().is_spare(size, row, fields)

  claim result == ((old @vacant).last() else old @headers.size)
  claim if is_ready {
    @is_valid([result]) and @model().has_added((old self).model(), result, field_count)
  }

  if @vacant.pop() is some(index) {
    @rows[index] = row
    @headers[index] = @headers[index].successor(size)
    @contents = proof_only(updated(@contents, index, some(fields)))
    proof if is_ready { slot_occupied(old self, self, index, field_count) }
    return index
  }

  index = u32(@headers.size)
  @first_objects.add(index)
  @rows.push(row)
  @headers.push(Header { stamp: pack(0, size), link: 1 })
  @contents = proof_only(@contents + [some(fields)])
  proof if is_ready { slot_occupied(old self, self, index, field_count) }
  index
}

// Brings back former slots as vacant ones, up to the first that wasn't retired.
fn Graph.restore_slots(edit self) {
  spec is_ready =
    (old self).is_valid([]) and (old self).room_to_grow() > 0 and old @vacant.size == 0

  claim @vacant.size > 0 or @former.generations.size == 0
  claim if is_ready { @has_restored(old self) }

  while @vacant.is_empty() and not @former.is_empty() {
    invariant if is_ready { @has_restored(old self) }

    @restore_slot()
  }
}

inline fn Graph.restore_slot(edit self) {
  spec is_ready =
    (old self).is_valid([]) and (old self).room_to_grow() > 0 and old @vacant.size == 0

  claim if is_ready {
    @has_restored(old self) and @headers.size == old @headers.size + 1
  }

  generation = @former.pop() else panic("the caller found one")
  index = u32(@headers.size)
  @first_objects.add(index)
  @first_objects.remove(index)
  @rows.push(empty_row)
  @headers.push(vacant_header(generation))
  @contents = proof_only(@contents + [none])
  if generation < last_generation { @vacant.push(index) }
  proof if is_ready {
    prove @model().is_padding_of((old self).model())
    prove @storage().is_valid()
    graph_padded(old self, self)
  }
}

// Gives back every slot after the last live object, and returns how many that was.
pub fn Graph.drop_last_slots(edit self) -> Size {
  spec before = (old self).model()

  claim result == before.slots.size - @model().slots.size and @model().ends_with_live_object()
  claim if before.ends_with_live_object() { result == 0 }
  claim if (old self).is_valid([]) {
    @is_valid([]) and before.is_padding_of(@model()) and @history().follows((old self).history())
  }

  slot_count = @headers.size
  var kept = slot_count
  while kept > 0 and @headers[kept - 1].is_vacant() {
    invariant 0 <= kept <= slot_count
      and every index in kept..slot_count { not before.is_alive(index) }

    kept -= 1
  }

  @former.fit(slot_count - kept, slot_count)
  for index in reverse kept..slot_count {
    invariant has_noted(@former.generations, old @former.generations, before.slots, index)

    @former.push(@headers[index].generation())
  }

  cut_to(edit @headers, kept)
  cut_to(edit @rows, kept)
  @contents = proof_only(@contents.first_items(kept))
  @first_objects.cut_to(kept)
  @vacant.retain(index => index < kept)
  @vacant.shrink_to_fit()
  proof if (old self).is_valid([]) {
    slots_dropped(old self, self)
    graph_padded(self, old self)
  }

  slot_count - kept
}

// Moves the live objects' blocks to a new pool, which leaves the freed ones behind.
pub fn Graph.pack_blocks(edit self) {
  spec is_ready = (old self).storage().is_valid() and (old self).model().is_closed()

  claim identical(self, Graph { ..old self, rows: @rows, pool: @pool })
  claim @pool.max_size == old @pool.max_size
  claim if is_ready {
    @storage().is_valid() and @pool.words.size <= words_needed(@model(), @headers.size)
  }

  var packed = FieldPool(@pool.max_size)
  for index in 0..@headers.size {
    invariant packed.max_size == @pool.max_size
    invariant if is_ready { (old self).storage().has_packed(@rows, packed, index) }
    invariant if is_ready { packed.words.size <= words_needed(@model(), index) }

    if @headers[index].is_vacant() or @headers[index].size() != pooled { continue }

    fields = @pool.fields(@block(u32(index)))
    block = packed.allocate_copy(fields) else panic("the blocks all fitted in the old pool")
    @rows[index] = row_for(block)
  }

  @pool = packed
  @pool.trim()
}

pub fn Graph.block(self, index: u32) -> Block {
  Block { start: @rows[index][0], size: @rows[index][1] }
}

pub inline fn Graph.fields(self, index: u32) -> [u32] {
  claim if @can_read(index) { result == @model().fields(index) }

  size = @headers[index].size()
  if size <= row_size { @rows[index][..size] } else { @pool.fields(@block(index)) }
}

// Overwrites a field and returns what it held. It changes no counts.
pub inline fn Graph.replace_field(edit self, index: u32, number: Int, word: u32) -> u32 {
  spec before = (old self).model().fields(index)
  spec fields = updated(before, number, word)

  claim if (old self).can_write(index, word) and 0 <= number < before.size {
    @has_written(old self, index, fields) and result == before[number]
  }

  proof if @can_write(index, word) { fields_written(@model(), index, fields) }
  @contents = proof_only(updated(@contents, index, some(fields)))
  if @headers[index].size() != pooled { return replace(edit @rows[index][number], word) }
  @pool.replace(@block(index), number, word)
}

// Gives a mutable object one more field, or returns false if there's no room. It changes no counts.
pub fn Graph.push_field(edit self, index: u32, word: u32) -> Bool {
  claim result or identical(self, old self)
  claim if not result and @can_read(index) { not @has_room_for(@model().fields(index).size + 1) }
  claim if result and (old self).can_write(index, word) { @has_pushed(old self, index, word) }

  size = @headers[index].size()
  if size < row_size {
    @push_to_row(index, @headers[index].generation(), size, word)
    return true
  }

  grown = if size == pooled { @pool.grow(@block(index)) } else { @pool.grow_from(@rows[index]) }
  block = grown else return false
  _ = @pool.replace(block, block.size - 1, word)
  @headers[index].move_to_pool()
  @rows[index] = row_for(block)
  @note_pushed(index, word)
  proof if (old self).can_write(index, word) { pushed(old self, self, index, word) }
  true
}

// The same for an object whose row has room.
pub inline fn Graph.push_to_row(edit self, index: u32, generation: u32, size: u32, word: u32) {
  claim if (old self).can_write(index, word)
      and unpack(old @headers[index].stamp) == mutable_stamp(generation, size) {
    @has_pushed(old self, index, word)
  }

  @rows[index][size] = word
  @headers[index].stamp = pack(generation, size + 1)
  @note_pushed(index, word)
  proof if (old self).can_write(index, word) { pushed(old self, self, index, word) }
}

// The same for an object whose block in the pool has room.
pub inline fn Graph.push_to_block(edit self, index: u32, word: u32) {
  claim if (old self).can_write(index, word)
      and (old @headers[index]).size() == pooled
      and (old self).block(index).has_room() {
    @has_pushed(old self, index, word)
  }

  block = @block(index)
  @rows[index][1] = block.size + 1
  @pool.push(block, word)
  @note_pushed(index, word)
  proof if (old self).can_write(index, word) { pushed(old self, self, index, word) }
}

// Adds a field to the model too. It compiles to nothing.
inline fn Graph.note_pushed(edit self, index: u32, word: u32) {
  @contents = proof_only(updated(@contents, index, some(@model().fields(index) + [word])))
}

pub fn Graph.leader(self, index: u32) -> u32 {
  claim result == @model().leader(index)

  @headers[index].leader(index)
}

pub inline fn Graph.count(self, leader: u32) -> Int {
  claim @stored_counts().get(leader) == result

  count = @headers[leader].link
  if count < large_count { count } else { @large_count_of(leader) }
}

pub inline fn Graph.set_count(edit self, leader: u32, count: Int) {
  claim if not (old self).model().slot(leader).is_linked {
    @has_stored(old self, updated((old self).stored_counts(), leader, count))
  }

  if 0 <= count < large_count {
    @headers[leader].link = u32(count)
  } else {
    @set_large_count(leader, count)
  }
}

fn Graph.large_count_of(self, leader: u32) -> Int {
  @large_counts.get(leader) else panic("a large count is recorded as it's set")
}

fn Graph.set_large_count(edit self, leader: u32, count: Int) {
  require count >= large_count

  @headers[leader].link = large_count
  @large_counts[leader] = count
}

pub inline fn Graph.retain(edit self, index: u32) {
  claim if (old self).is_well_formed() and (old self).model().is_alive(index) {
    @has_counted(old self, index, 1)
  }

  claim if (old self).is_well_formed() and (old self).model().is_alive(index) {
    @has_stored(old self, added((old self).stored_counts(), (old self).model().leader(index), 1))
  }

  leader = @leader(index)
  count = @headers[leader].link
  if count < large_count - 1 {
    @headers[leader].link = count + 1
  } else {
    @add_to_large_count(leader, 1)
  }
}

// A shortcut that checks an id as it retains the object. If it returns false, it has done nothing.
pub inline fn Graph.retain_if_mutable(edit self, index: u32, generation: u32) -> Bool {
  claim result or identical(self, old self)
  claim if result {
    index < old @headers.size and (old @headers[index]).is_mutable_for(generation)
  }

  claim if result and is_generation(generation) and (old self).is_well_formed() {
    @has_counted(old self, index, 1)
  }

  edit header = @headers.get(index) else return false
  if not header.is_mutable_for(generation) or header.link >= large_count - 1 { return false }
  header.link += 1
  true
}

// Retains an object whose header may not be in the cache. It starts to load now, and is changed
// later. Returns false if too many are waiting already.
pub inline fn Graph.retain_later(edit self, index: u32) -> Bool {
  claim result or identical(self, old self)
  claim if result and (old self).is_well_formed() and (old self).model().is_alive(index) {
    @has_counted(old self, index, 1)
  }

  @headers.prefetch(index)
  if @deferred_count >= max_deferred { return false }
  @deferred[@deferred_count] = index
  @deferred_count += 1
  prove @waiting() == (old self).waiting() + [index]
  true
}

// Brings every count up to date.
pub inline fn Graph.count_deferred(edit self) {
  claim @deferred_count == 0
  claim if (old self).is_well_formed() {
    @is_well_formed() and @model() == (old self).model() and @counts() == (old self).counts()
  }

  if @deferred_count > 0 { @retain_deferred() }
}

fn Graph.retain_deferred(edit self) {
  claim @deferred_count == 0
  claim if (old self).is_well_formed() {
    @is_well_formed() and @model() == (old self).model() and @counts() == (old self).counts()
  }

  for at in 0..@deferred_count {
    invariant if (old self).is_well_formed() {
      @has_stored(
        old self,
        with_waiting((old self).stored_counts(), @deferred[..at], @model().slots),
      )
    }

    @retain(@deferred[at])
  }

  @deferred_count = 0
}

// The references that enter an object's group, with those that are deferred.
pub fn Graph.reference_count(self, index: u32) -> Int {
  spec is_ready = @is_well_formed() and @model().is_alive(index)

  claim if is_ready { @counts().get(@model().leader(index)) == result }

  deferred = @deferred[..@deferred_count]
  if not @headers[index].is_frozen() {
    proof if is_ready {
      count_same(
        deferred,
        other => other == index,
        other => is_in_group(other, @model().slots, index),
      )
    }

    return @count(index) + deferred.count(other => other == index)
  }

  leader = @leader(index)
  @count(leader) + deferred.count(other => @leader(other) == leader)
}

// Removes one reference to an object's group, unless it's the only one that has been counted.
pub inline fn Graph.release_if_shared(edit self, index: u32) -> Bool {
  spec before = (old self).model()
  spec counts = (old self).stored_counts()

  claim result == (counts.get(before.leader(index)) is some(stored) and stored > 1)
  claim result or identical(self, old self)
  claim if result and not before.slot(before.leader(index)).is_linked {
    @has_stored(old self, added(counts, before.leader(index), -1))
  }

  claim if result and (old self).is_valid([index]) and before.is_alive(index) {
    @is_valid([]) and @model() == before
  }

  leader = @leader(index)
  count = @headers[leader].link
  if count <= 1 { return false }
  if count < large_count {
    @headers[leader].link = count - 1
  } else {
    @add_to_large_count(leader, -1)
  }

  true
}

fn Graph.add_to_large_count(edit self, leader: u32, change: Int) {
  claim if not (old self).model().slot(leader).is_linked {
    @has_stored(old self, added((old self).stored_counts(), leader, change))
  }

  @set_count(leader, @count(leader) + change)
}

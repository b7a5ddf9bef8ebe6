// Gives slots to new objects. One takes a vacant slot if there is one, then a former slot that a
// shrink gave back, and last a slot that the graph has never had.

part of graph

// Adds a mutable object with a count of 1, or returns none if there's no room.
pub inline fn Graph.allocate(edit self, field_count: Size) -> u32? {
  claim if result is none { identical(self, old self) }
  claim if result is none { not @has_spare_slot() or not @has_room_for(field_count) }
  claim if (old self).is_valid([]) and result is some(index) {
    @has_allocated(old self, index, field_count)
  }

  if not @has_spare_slot() { return none }
  if field_count <= row_size {
    return @restore_and_occupy(u32(field_count), empty_row, proof_only(field_count))
  }

  @allocate_pooled(field_count)
}

inline fn Graph.has_spare_slot(self) -> Bool { @vacant.size > 0 or @room_to_grow() > 0 }

// How many objects would fit in slots after the last header.
inline fn Graph.room_to_grow(self) -> Int { @max_slots - @headers.size - @former.retired_count }

// Whether `allocate` would find room for a copy of each of these objects.
pub fn Graph.can_copy(self, objects: [u32]) -> Bool {
  spec is_ready = every index in objects { @can_read(index) }

  claim if is_ready and @has_room_to_copy(objects) { result }

  if objects.size > @vacant.size + @room_to_grow() { return false }

  var sizes = List<u32>()
  for at, index in objects {
    invariant if is_ready { sizes.sum() == @pooled_field_count(objects[..at]) }

    if @headers[index].size() == pooled { sizes.push(@block(index).size) }
  }

  @pool.can_allocate(sizes)
}

fn Graph.allocate_pooled(edit self, field_count: Size) -> u32? {
  claim if result is none {
    identical(self, old self) and not @pool.has_room_for(field_count)
  }

  claim if (old self).is_valid([])
      and (old self).has_spare_slot()
      and field_count > row_size
      and result is some(index) {
    @has_allocated(old self, index, field_count)
  }

  block = try @pool.allocate(field_count)
  @restore_and_occupy(pooled, row_for(block), proof_only(field_count))
}

// Gives a new object a slot, and brings back a former one first if none is vacant.
inline fn Graph.restore_and_occupy(
  edit self,
  size: u32,
  row: Row,
  field_count: ProofOnly<Size>,
) -> u32 {
  spec fields = empty_fields(field_count)
  spec is_ready = (old self).is_valid([])
    and (old self).has_spare_slot()
    and (old self).storage().is_spare(size, row, fields)

  claim if is_ready { @has_allocated(old self, result, field_count) }

  if @vacant.is_empty() and not @former.is_empty() { @restore_slots() }
  spec restored = self
  prove if is_ready { @is_valid([]) and @storage().is_spare(size, row, fields) }
  index = @occupy_vacant_or_new(size, row, field_count)
  proof if is_ready {
    restored_and_occupied(old self, restored, self, index, field_count)
  }

  index
}

// Gives a new object the slot that was freed last, or else a new one. It's only right once no
// former slot has to come back first.
inline fn Graph.occupy_vacant_or_new(
  edit self,
  size: u32,
  row: Row,
  field_count: ProofOnly<Size>,
) -> u32 {
  spec fields = empty_fields(field_count)
  spec is_ready = (old self).is_valid([])
    and (old self).has_spare_slot()
    and (old self).storage().is_spare(size, row, fields)

  claim result == ((old @vacant).last() else old @headers.size)
  claim if is_ready {
    @is_valid([result]) and @model().has_added((old self).model(), result, field_count)
  }

  if @vacant.pop() is some(index) {
    @rows[index] = row
    @headers[index] = @headers[index].successor(size)
    @contents = proof_only(updated(@contents, index, some(fields)))
    proof if is_ready { slot_occupied(old self, self, index, field_count) }
    return index
  }

  index = u32(@headers.size)
  @first_objects.add(index)
  @rows.push(row)
  @headers.push(Header { stamp: pack(0, size), link: 1 })
  @contents = proof_only(@contents + [some(fields)])
  proof if is_ready { slot_occupied(old self, self, index, field_count) }
  index
}

// Brings back former slots as vacant ones, up to the first that wasn't retired.
fn Graph.restore_slots(edit self) {
  spec is_ready =
    (old self).is_valid([]) and (old self).room_to_grow() > 0 and old @vacant.size == 0

  claim @vacant.size > 0 or @former.generations.size == 0
  claim if is_ready { @has_restored(old self) }

  while @vacant.is_empty() and not @former.is_empty() {
    // Only retired slots have come back, until the one that ends the loop.
    invariant if is_ready { @has_restored(old self) }

    @restore_slot()
  }
}

inline fn Graph.restore_slot(edit self) {
  spec is_ready =
    (old self).is_valid([]) and (old self).room_to_grow() > 0 and old @vacant.size == 0

  claim if is_ready {
    @has_restored(old self) and @headers.size == old @headers.size + 1
  }

  generation = @former.pop() else panic("the caller found one")
  index = u32(@headers.size)
  @first_objects.add(index)
  @first_objects.remove(index)
  @rows.push(empty_row)
  @headers.push(vacant_header(generation))
  @contents = proof_only(@contents + [none])
  if generation < last_generation { @vacant.push(index) }
  proof if is_ready {
    prove @model().is_padding_of((old self).model())
    prove @storage().is_valid()
    graph_padded(old self, self)
  }
}

// Gives back the slots at the graph's end, and the pool's freed blocks. slots.stet brings those
// slots back when they're needed again.

part of graph

// Gives back every slot after the last live object, and returns how many that was.
pub fn Graph.drop_last_slots(edit self) -> Size {
  spec before = (old self).model()

  claim result == before.slots.size - @model().slots.size and @model().ends_with_live_object()
  claim if before.ends_with_live_object() { result == 0 }
  claim if (old self).is_valid([]) {
    @is_valid([]) and before.is_padding_of(@model()) and @history().follows((old self).history())
  }

  slot_count = @headers.size
  var kept = slot_count
  while kept > 0 and @headers[kept - 1].is_vacant() {
    invariant 0 <= kept <= slot_count
      and every index in kept..slot_count { not before.is_alive(index) }

    kept -= 1
  }

  @former.fit(slot_count - kept, slot_count)
  for index in reverse kept..slot_count {
    invariant has_noted(@former.generations, old @former.generations, before.slots, index)

    @former.push(@headers[index].generation())
  }

  cut_to(edit @headers, kept)
  cut_to(edit @rows, kept)
  @contents = proof_only(@contents.first_items(kept))
  @first_objects.cut_to(kept)
  @vacant.retain(index => index < kept)
  @vacant.shrink_to_fit()
  proof if (old self).is_valid([]) {
    slots_dropped(old self, self)
    graph_padded(self, old self)
  }

  slot_count - kept
}

// Moves the live objects' blocks to a new pool, which leaves the freed ones behind.
pub fn Graph.pack_blocks(edit self) {
  spec is_ready = (old self).storage().is_valid() and (old self).model().is_closed()

  claim identical(self, Graph { ..old self, rows: @rows, pool: @pool })
  claim @pool.max_size == old @pool.max_size
  claim if is_ready {
    @storage().is_valid() and @pool.words.size <= words_needed(@model(), @headers.size)
  }

  var packed = FieldPool(@pool.max_size)
  for index in 0..@headers.size {
    invariant packed.max_size == @pool.max_size
    invariant if is_ready { (old self).storage().has_packed(@rows, packed, index) }
    invariant if is_ready { packed.words.size <= words_needed(@model(), index) }

    if @headers[index].is_vacant() or @headers[index].size() != pooled { continue }

    fields = @pool.fields(@block(u32(index)))
    block = packed.allocate_copy(fields) else panic("the blocks all fitted in the old pool")
    @rows[index] = row_for(block)
  }

  @pool = packed
  @pool.trim()
}

// Reads and writes an object's fields, which are in its row if they fit, and otherwise in a block
// of the pool. Counting the references that they hold is up to the caller.

part of graph

fn row_for(block: Block) -> Row { [block.start, block.size, empty_field, empty_field] }

pub fn Graph.block(self, index: u32) -> Block {
  Block { start: @rows[index][0], size: @rows[index][1] }
}

pub inline fn Graph.fields(self, index: u32) -> [u32] {
  claim if @can_read(index) { result == @model().fields(index) }

  size = @headers[index].size()
  if size <= row_size { @rows[index][..size] } else { @pool.fields(@block(index)) }
}

// Overwrites a field and returns what it held. It changes no counts.
pub inline fn Graph.replace_field(edit self, index: u32, number: Int, word: u32) -> u32 {
  spec before = (old self).model().fields(index)
  spec fields = updated(before, number, word)

  claim if (old self).can_write(index, word) and 0 <= number < before.size {
    @has_written(old self, index, fields) and result == before[number]
  }

  proof if @can_write(index, word) { fields_written(@model(), index, fields) }
  @contents = proof_only(updated(@contents, index, some(fields)))
  if @headers[index].size() != pooled { return replace(edit @rows[index][number], word) }
  @pool.replace(@block(index), number, word)
}

// Gives a mutable object one more field, or returns false if there's no room. It changes no counts.
pub fn Graph.push_field(edit self, index: u32, word: u32) -> Bool {
  claim result or identical(self, old self)
  claim if not result and @can_read(index) { not @has_room_for(@model().fields(index).size + 1) }
  claim if result and (old self).can_write(index, word) { @has_pushed(old self, index, word) }

  size = @headers[index].size()
  if size < row_size {
    @push_to_row(index, @headers[index].generation(), size, word)
    return true
  }

  grown = if size == pooled { @pool.grow(@block(index)) } else { @pool.grow_from(@rows[index]) }
  block = grown else return false
  _ = @pool.replace(block, block.size - 1, word)
  @headers[index].move_to_pool()
  @rows[index] = row_for(block)
  @note_pushed(index, word)
  proof if (old self).can_write(index, word) { pushed(old self, self, index, word) }
  true
}

// The same for an object whose row has room.
pub inline fn Graph.push_to_row(edit self, index: u32, generation: u32, size: u32, word: u32) {
  claim if (old self).can_write(index, word)
      and unpack(old @headers[index].stamp) == mutable_stamp(generation, size) {
    @has_pushed(old self, index, word)
  }

  @rows[index][size] = word
  @headers[index].stamp = pack(generation, size + 1)
  @note_pushed(index, word)
  proof if (old self).can_write(index, word) { pushed(old self, self, index, word) }
}

// The same for an object whose block in the pool has room.
pub inline fn Graph.push_to_block(edit self, index: u32, word: u32) {
  claim if (old self).can_write(index, word)
      and (old @headers[index]).size() == pooled
      and (old self).block(index).has_room() {
    @has_pushed(old self, index, word)
  }

  block = @block(index)
  @rows[index][1] = block.size + 1
  @pool.push(block, word)
  @note_pushed(index, word)
  proof if (old self).can_write(index, word) { pushed(old self, self, index, word) }
}

// Adds a field to the model too. It compiles to nothing.
inline fn Graph.note_pushed(edit self, index: u32, word: u32) {
  @contents = proof_only(updated(@contents, index, some(@model().fields(index) + [word])))
}

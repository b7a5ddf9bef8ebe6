// Why a graph stays valid as its last slots go and come back, and as its blocks move.

part of graph

// If either graph is valid, the other only needs its storage and its vacant list to be.
proof fn graph_padded(fewer: Graph, more: Graph) {
  require more.model().is_padding_of(fewer.model()), fewer.is_valid([]) or more.is_valid([])
  require fewer.storage().is_valid(), can_reuse(fewer.vacant, fewer.model().slots)
  require more.storage().is_valid(), can_reuse(more.vacant, more.model().slots)
  require more.waiting() == fewer.waiting()
  require every at, count in fewer.stored_counts() { more.stored_counts().get(at) == count }

  claim fewer.is_valid([]) and more.is_valid([])

  padding_changes_nothing(fewer.model(), more.model())
  prove are_alive(fewer.waiting(), fewer.model().slots)
    and are_alive(more.waiting(), more.model().slots)
  prove every leader in 0..fewer.headers.size {
    share(more.waiting(), more.model().slots, leader)
      == share(fewer.waiting(), fewer.model().slots, leader)
  }
}

proof fn slots_dropped(before: Graph, after: Graph) {
  spec kept = after.headers.size

  require before.is_valid([]), kept <= before.headers.size
  require every index in kept..before.headers.size { not before.model().is_alive(index) }
  require after.headers == before.headers[..kept], after.rows == before.rows[..kept]
  require after.contents == before.contents.first_items(kept), after.roots == before.roots
  require identical(after.pool, before.pool), identical(after.large_counts, before.large_counts)
  require after.vacant == before.vacant.filter(index => index < kept)
  require after.first_objects.has_cut(before.first_objects, kept)

  claim before.model().is_padding_of(after.model())
  claim after.storage().is_valid() and can_reuse(after.vacant, after.model().slots)
  claim every at, count in after.stored_counts() { before.stored_counts().get(at) == count }

  prove before.first_objects.is_valid(before.headers.size)
}

// After the earlier generations come those of the slots from `first` on, with the lowest last.
spec fn has_noted(generations: [u32], earlier: [u32], slots: [Slot], first: Int) -> Bool {
  first >= 0
    and generations.size == earlier.size + slots.size - first
    and every at, generation in generations {
      if at < earlier.size {
        generation == earlier[at]
      } else {
        generation == slots[slots.size + earlier.size - 1 - at].generation
      }
    }
}

// The only change is that some former slots have come back. They're all retired, but for one that
// may end the graph and be its only vacant slot.
spec fn Graph.has_restored(self, before: Graph) -> Bool {
  @is_valid([])
    and @model().is_padding_of(before.model())
    and @history().slots == before.history().slots
    and identical(@pool, before.pool)
    and (every index, row in before.rows { @rows.get(index) == row })
    and (every index, header in before.headers { @headers.get(index) == header })
    and @vacant.size + @room_to_grow() == before.room_to_grow()
    and @vacant.size <= 1
    and (every index in @vacant { before.headers.size <= index == @headers.size - 1 })
    and every index in before.headers.size..@headers.size - @vacant.size {
      @model().slot(index) == Slot { generation: last_generation, leader: index }
    }
}

proof fn restored_and_occupied(
  before: Graph,
  restored: Graph,
  after: Graph,
  index: u32,
  field_count: Int,
) {
  require before.is_valid([]), identical(restored, before) or restored.has_restored(before)
  require restored.vacant.size > 0 or restored.former.generations.size == 0
  require index == (restored.vacant.last() else restored.headers.size)
  require after.is_valid([index]), after.model().has_added(restored.model(), index, field_count)
  require after.former.generations == restored.former.generations

  claim after.has_allocated(before, index, field_count)

  prove after.model().has_added(before.model(), index, field_count)
  prove after.history().has_only_grown(restored.history())
}

// These rows have the blocks of the objects below `end` in `packed`, and are otherwise the same.
spec fn Storage.has_packed(self, rows: [Row], packed: FieldPool, end: Int) -> Bool {
  packed.is_valid()
    and rows.size == @rows.size == @contents.size
    and (every index, row in rows {
      if index < end and @has_block(index) {
        packed.has_lent(block_in(row)) and some(packed.contents(block_in(row))) == @contents[index]
      } else {
        row == @rows[index]
      }
    })
    and every a in 0..min(end, rows.size) {
      every b in 0..min(end, rows.size) {
        if a != b and @has_block(a) and @has_block(b) { block_in(rows[a]) != block_in(rows[b]) }
      }
    }
}

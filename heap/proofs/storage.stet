// How a graph's headers, rows and tables represent its model.

part of graph

pub spec fn Graph.model(self) -> Model {
  Model { slots: slots_of(@headers), contents: @contents, roots: @roots }
}

// The model with every slot that the graph has ever had, so that it says which ids have expired.
pub spec fn Graph.history(self) -> Model { @model().with_former_slots(@former.generations) }

pub spec fn slots_of(headers: [Header]) -> [Slot] {
  opaque

  claim result.size == headers.size
  claim every index, slot in result { slot == slot_of(headers[index], index) }

  range_list(0, headers.size).map(index => slot_of(headers[index], index))
}

spec fn slot_of(header: Header, index: Int) -> Slot {
  Stamp { generation, is_alive, is_frozen, is_linked, .. } = unpack(header.stamp)
  Slot {
    generation,
    is_alive,
    is_frozen,
    is_linked,
    leader: if is_linked { header.link } else { index },
  }
}

// Each leader's count, without the references that wait to be counted.
pub spec fn Graph.stored_counts(self) -> [Int] { counts_of(@headers, @large_counts) }

spec fn counts_of(headers: [Header], large_counts: Map<u32, LargeCount>) -> [Int] {
  opaque

  claim result.size == headers.size
  claim every index, count in result { count == count_of(headers[index], large_counts, index) }

  range_list(0, headers.size).map(index => count_of(headers[index], large_counts, index))
}

spec fn count_of(header: Header, large_counts: Map<u32, LargeCount>, index: Int) -> Int {
  if header.link == large_count
      and u32.of(index) is some(key)
      and large_counts.get(key) is some(count) {
    return count
  }

  header.link
}

pub spec fn Graph.waiting(self) -> [u32] { @deferred[..@deferred_count] }

// Each leader's whole count.
pub spec fn Graph.counts(self) -> [Int] {
  with_waiting(@stored_counts(), @waiting(), @model().slots)
}

spec fn with_waiting(counts: [Int], waiting: [u32], slots: [Slot]) -> [Int] {
  opaque

  claim result.size == counts.size
  claim every leader, count in result { count == counts[leader] + share(waiting, slots, leader) }
  claim if waiting.size == 0 { result == counts }

  range_list(0, counts.size).map(leader => counts[leader] + share(waiting, slots, leader))
}

// All that decides where the fields are, and which objects are their slots' first. Counting and
// freezing change none of it.
pub spec type Storage {
  stamps: List<Stamp>,
  rows: List<Row>,
  pool: FieldPool,
  first_objects: FirstObjects,
  contents: List<List<u32>?>,
}

pub spec fn Graph.storage(self) -> Storage {
  Storage {
    stamps: without_flags(@headers),
    rows: @rows,
    pool: @pool,
    first_objects: @first_objects,
    contents: @contents,
  }
}

spec fn without_flags(headers: [Header]) -> [Stamp] {
  opaque

  claim result.size == headers.size
  claim every index, stamp in result {
    stamp
      == mutable_stamp(unpack(headers[index].stamp).generation, unpack(headers[index].stamp).size)
  }

  headers.map(header => mutable_stamp(unpack(header.stamp).generation, unpack(header.stamp).size))
}

pub spec fn Storage.is_valid(self) -> Bool {
  opaque

  @stamps.size == @rows.size == @contents.size
    and @pool.is_valid()
    and @first_objects.is_valid(@stamps.size)
    and (every index: u32 {
      @first_objects.lists(index)
        == (index < @stamps.size
          and @contents[index] is not none
          and @stamps[index].generation == 0)
    })
    and (every index, content in @contents {
      if content is some(fields) { @holds(@stamps[index].size, @rows[index], fields) }
    })
    and every a in 0..@stamps.size {
      every b in 0..@stamps.size {
        if a != b and @has_block(a) and @has_block(b) { block_in(@rows[a]) != block_in(@rows[b]) }
      }
    }
}

spec fn Storage.holds(self, size: Int, row: Row, fields: [u32]) -> Bool {
  if size == pooled {
    return fields.size > row_size
      and @pool.has_lent(block_in(row))
      and @pool.contents(block_in(row)) == fields
  }

  size == fields.size <= row_size
    and every number in 0..row_size { row[number] == (fields.get(number) else empty_field) }
}

// A new object can be given this row.
spec fn Storage.is_spare(self, size: Int, row: Row, fields: [u32]) -> Bool {
  @holds(size, row, fields) and every index, other in @rows {
    if size == pooled and @has_block(index) { block_in(other) != block_in(row) }
  }
}

spec fn Storage.has_block(self, index: Int) -> Bool {
  0 <= index < @stamps.size == @contents.size
    and @contents[index] is not none
    and @stamps[index].size == pooled
}

spec fn block_in(row: Row) -> Block { Block { start: row[0], size: row[1] } }

// These slots are all different, and each can be given a new generation.
pub spec fn can_reuse(vacant: [u32], slots: [Slot]) -> Bool {
  opaque

  is_distinct(vacant) and every index in vacant {
    index < slots.size and not slots[index].is_alive and slots[index].generation < last_generation
  }
}

// All that holds between calls, apart from the counts being right.
pub spec fn Graph.is_well_formed(self) -> Bool {
  @storage().is_valid()
    and @model().is_sound()
    and can_reuse(@vacant, @model().slots)
    and are_alive(@waiting(), @model().slots)
}

spec fn are_alive(objects: [u32], slots: [Slot]) -> Bool {
  opaque

  claim objects.size > 0 or result

  every index in objects { index < slots.size and slots[index].is_alive }
}

pub spec fn Graph.is_valid(self, owed: [u32]) -> Bool {
  @is_well_formed() and @model().is_counted(@counts(), owed)
}

// The only change is to the count of this object's group.
pub spec fn Graph.has_counted(self, before: Graph, index: Int, change: Int) -> Bool {
  @is_well_formed()
    and @model() == before.model()
    and @counts() == added(before.counts(), before.model().leader(index), change)
}

// The only change is to this object's fields.
pub spec fn Graph.has_written(self, before: Graph, index: Int, fields: [u32]) -> Bool {
  @is_well_formed()
    and @model() == before.model().with_fields(index, fields)
    and @counts() == before.counts()
}

pub spec fn Graph.has_pushed(self, before: Graph, index: Int, word: u32) -> Bool {
  @has_written(before, index, before.model().fields(index) + [word])
}

// The only change is a new object, whose reference has been counted.
pub spec fn Graph.has_allocated(self, before: Graph, index: u32, field_count: Int) -> Bool {
  @is_valid([index])
    and @model().has_added(before.model(), index, field_count)
    and @history().has_only_grown(before.history())
}

// The words that the blocks of the objects below `end` take.
pub spec fn words_needed(model: Model, end: Int) -> Int {
  range_list(0, end).sum(object => if model.fields(object).size > row_size {
    capacity_for(model.fields(object).size)
  } else {
    0
  })
}

pub spec fn Graph.has_room_for(self, field_count: Int) -> Bool {
  field_count <= row_size or @pool.has_room_for(field_count)
}

// Copies of these objects would fit in new slots, and at the pool's end.
pub spec fn Graph.has_room_to_copy(self, objects: [u32]) -> Bool {
  @headers.size + @former.retired_count + objects.size <= @max_slots
    and @pool.has_room_for(@pooled_field_count(objects))
}

spec fn Graph.pooled_field_count(self, objects: [u32]) -> Int {
  objects.sum(object => if @model().fields(object).size > row_size {
    @model().fields(object).size
  } else {
    0
  })
}

pub spec fn Graph.can_read(self, index: Int) -> Bool {
  @storage().is_valid() and @model().has_contents(index)
}

pub spec fn Graph.can_write(self, index: Int, word: u32) -> Bool {
  @is_well_formed()
    and @model().is_mutable(index)
    and (word == empty_field or @model().is_alive(word))
}

// Only the stored counts differ. Unlike has_counted, this suits a graph that's being frozen or
// freed.
pub spec fn Graph.has_stored(self, before: Graph, counts: [Int]) -> Bool {
  identical(self, Graph { ..before, headers: @headers, rows: @rows, large_counts: @large_counts })
    and identical(@storage(), before.storage())
    and @model() == before.model()
    and @stored_counts() == counts
}

pub spec fn empty_fields(count: Size) -> [u32] {
  opaque

  claim result.size == count and every field in result { field == empty_field }

  range_list(0, count).map(_ => empty_field)
}

proof fn slot_occupied(before: Graph, after: Graph, index: u32, field_count: Int) {
  require before.is_valid([]), after.model().has_added(before.model(), index, field_count)
  require after.storage().is_valid(), can_reuse(after.vacant, after.model().slots)
  require after.waiting() == before.waiting()
  require every at, count in after.stored_counts() {
    if at == index { count == 1 } else { before.stored_counts().get(at) == count }
  }

  claim after.is_valid([index])

  object_added(before.model(), after.model(), index, field_count)
  prove share(after.waiting(), after.model().slots, index) == 0
  prove every leader in 0..before.headers.size {
    share(after.waiting(), after.model().slots, leader)
      == share(before.waiting(), before.model().slots, leader)
  }
}

// A push only has to keep the storage valid, and leave the rest of the header alone.
proof fn pushed(before: Graph, after: Graph, index: u32, word: u32) {
  spec fields = before.model().fields(index) + [word]

  require before.can_write(index, word)
  require after.contents == updated(before.contents, index, some(fields))
  require after.roots == before.roots,
    after.vacant == before.vacant,
    after.waiting() == before.waiting()

  claim if after.storage().is_valid()
      and after.model().slots == before.model().slots
      and after.stored_counts() == before.stored_counts() {
    after.has_pushed(before, index, word)
  }

  fields_written(before.model(), index, fields)
}

// A walk can read a whole row, since the rest of it is empty.
pub proof fn row_is_padded(graph: Graph, index: u32) {
  spec fields = graph.model().fields(index)

  require index < graph.headers.size, graph.headers[index].size() != pooled

  claim if graph.can_read(index) {
    fields.size <= row_size
      and graph.rows[index][..] == fields + empty_fields(row_size - fields.size)
  }
}

pub proof fn fields_are_pooled(graph: Graph, index: u32) {
  spec row = graph.rows[index]

  require index < graph.headers.size, graph.headers[index].size() == pooled

  claim if graph.can_read(index) {
    row[0] + row[1] <= graph.pool.words.size
      and graph.pool.words[row[0]..row[0] + row[1]] == graph.model().fields(index)
  }
}

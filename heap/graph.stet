// The shape of a heap: each object's header and fields, and the counts that decide when it's freed.
// Objects are known here by their indexes, which the caller has checked.

import ./field_pool { Block, FieldPool, empty_field }
import ./header { Header, pooled, row_size }
import ./originals { Originals }

// An index takes 32 bits, and the last one stands for an empty field.
const max_objects = 0xffff_ffff

// A header has this in place of any count that's at least as large.
pub const large_count: u32 = 0xffff_ffff

// How many references may wait to be counted.
const max_deferred = 64

type DeferredCount = Int where 0 <= it <= max_deferred

// An object's fields, padded with empty ones. If they don't fit, it has their block's start and
// size.
pub type Row = [u32; row_size]

const empty_row: Row = [empty_field; row_size]

fn row_for(block: Block) -> Row { [block.start, block.size, empty_field, empty_field] }

pub data Graph {
  headers: List<Header> = [],
  rows: List<Row> = [],
  pool: FieldPool = FieldPool(),
  // The true count of each leader whose header has `large_count`.
  large_counts: Map<u32, Int> = Map(),
  // The first deferred_count of these each have a reference that their counts don't include yet.
  deferred: [u32; max_deferred] = [0; max_deferred],
  deferred_count: DeferredCount = 0,
  originals: Originals = Originals(),
  // The slots that can be reused. A freeze or a release borrows its end while it runs.
  vacant: List<u32> = [],
  max_slots: u32 = max_objects,
} where rows.size == headers.size

// Adds a mutable object with a count of 1, or returns none if there's no room.
pub inline fn Graph.allocate(edit self, field_count: Size) -> u32? {
  if @vacant.is_empty() and @headers.size >= @max_slots { return none }
  if field_count <= row_size { return @occupy(u32(field_count), empty_row) }
  @allocate_pooled(field_count)
}

fn Graph.allocate_pooled(edit self, field_count: Size) -> u32? {
  block = try @pool.allocate(field_count)
  @occupy(pooled, row_for(block))
}

inline fn Graph.occupy(edit self, size: u32, row: Row) -> u32 {
  if @vacant.pop() is some(index) {
    @rows[index] = row
    @headers[index] = @headers[index].successor(size)
    return index
  }

  index = u32(@headers.size)
  @originals.add(index)
  @rows.push(row)
  @headers.push(Header { stamp: size, link: 1 })
  index
}

pub fn Graph.block(self, index: u32) -> Block {
  Block { start: @rows[index][0], size: @rows[index][1] }
}

pub inline fn Graph.fields(self, index: u32) -> [u32] {
  size = @headers[index].size()
  if size <= row_size { @rows[index][..size] } else { @pool.fields(@block(index)) }
}

// Overwrites a field and returns what it held. It changes no counts.
pub inline fn Graph.replace_field(edit self, index: u32, number: Int, word: u32) -> u32 {
  if @headers[index].size() != pooled { return replace(edit @rows[index][number], word) }
  @pool.replace(@block(index), number, word)
}

// Gives a mutable object one more field, or returns false if there's no room. It changes no counts.
pub fn Graph.push_field(edit self, index: u32, word: u32) -> Bool {
  size = @headers[index].size()
  if size < row_size {
    @push_to_row(index, @headers[index].generation(), size, word)
    return true
  }

  grown = if size == pooled { @pool.grow(@block(index)) } else { @pool.grow_from(@rows[index]) }
  block = grown else return false
  _ = @pool.replace(block, block.size - 1, word)
  @headers[index].move_to_pool()
  @rows[index] = row_for(block)
  true
}

// The same for an object whose row has room.
pub inline fn Graph.push_to_row(edit self, index: u32, generation: u32, size: u32, word: u32) {
  @rows[index][size] = word
  @headers[index].stamp = generation | (size + 1)
}

// The same for an object whose block in the pool has room.
pub inline fn Graph.push_to_block(edit self, index: u32, word: u32) {
  block = @block(index)
  @rows[index][1] = block.size + 1
  @pool.push(block, word)
}

pub fn Graph.leader(self, index: u32) -> u32 { @headers[index].leader(index) }

pub inline fn Graph.count(self, leader: u32) -> Int {
  count = @headers[leader].link
  if count < large_count { count } else { @large_count_of(leader) }
}

pub inline fn Graph.set_count(edit self, leader: u32, count: Int) {
  if 0 <= count < large_count {
    @headers[leader].link = u32(count)
  } else {
    @set_large_count(leader, count)
  }
}

fn Graph.large_count_of(self, leader: u32) -> Int {
  @large_counts.get(leader) else panic("a large count is recorded as it's set")
}

fn Graph.set_large_count(edit self, leader: u32, count: Int) {
  require count >= large_count

  @headers[leader].link = large_count
  @large_counts[leader] = count
}

pub inline fn Graph.retain(edit self, index: u32) {
  leader = @leader(index)
  count = @headers[leader].link
  if count < large_count - 1 {
    @headers[leader].link = count + 1
  } else {
    @add_to_large_count(leader, 1)
  }
}

// A shortcut that checks an id as it retains the object. If it returns false, it has done nothing.
pub inline fn Graph.retain_if_mutable(edit self, index: u32, generation: u32) -> Bool {
  edit header = @headers.get(index) else return false
  if not header.is_mutable_for(generation) or header.link >= large_count - 1 { return false }
  header.link += 1
  true
}

// Retains an object whose header may not be in the cache. It starts to load now, and is changed
// later. Returns false if too many are waiting already.
pub inline fn Graph.retain_later(edit self, index: u32) -> Bool {
  @headers.prefetch(index)
  if @deferred_count >= max_deferred { return false }
  @deferred[@deferred_count] = index
  @deferred_count += 1
  true
}

// Brings every count up to date.
pub inline fn Graph.count_deferred(edit self) {
  if @deferred_count > 0 { @retain_deferred() }
}

fn Graph.retain_deferred(edit self) {
  for at in 0..@deferred_count { @retain(@deferred[at]) }
  @deferred_count = 0
}

// The references that enter an object's group, with those that are deferred.
pub fn Graph.reference_count(self, index: u32) -> Int {
  deferred = @deferred[..@deferred_count]
  if not @headers[index].is_frozen() {
    return @count(index) + deferred.count(other => other == index)
  }

  leader = @leader(index)
  @count(leader) + deferred.count(other => @leader(other) == leader)
}

// Removes one reference to an object's group, unless it's the only one that has been counted.
pub inline fn Graph.release_if_shared(edit self, index: u32) -> Bool {
  leader = @leader(index)
  count = @headers[leader].link
  if count <= 1 { return false }
  if count < large_count {
    @headers[leader].link = count - 1
  } else {
    @add_to_large_count(leader, -1)
  }

  true
}

fn Graph.add_to_large_count(edit self, leader: u32, change: Int) {
  @set_count(leader, @count(leader) + change)
}

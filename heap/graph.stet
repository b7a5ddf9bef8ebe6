// The shape of a heap: each object's header and fields, and the counts that decide when it's freed.
// Objects are known here by their indexes, which the caller has checked.

import hint
import ./field_pool { Block, FieldPool, empty_field }
import ./header { Header, pooled, row_size }
import ./originals { Originals }

// An index takes 32 bits, and the last one stands for an empty field.
const max_objects = 0xffff_ffff

// A slot that reaches this generation is retired, since starting over at 0 would revive old ids.
pub const last_generation: u32 = 0xffff_ffff

// A header has this in place of any count that's at least as large.
pub const large_count: u32 = 0xffff_ffff

// How many objects ahead a walk starts to load what it will need.
const prefetch_distance = 8

// How many references may wait to be counted.
const max_deferred = 64

type DeferredCount = Int where 0 <= it < max_deferred

// An object's fields, and then empty ones. If they don't fit, it has their block's start and size.
pub type Row = [u32; row_size]

const empty_row: Row = [empty_field; row_size]

fn row_for(block: Block) -> Row { [block.start, block.size, empty_field, empty_field] }

pub data Graph {
  headers: List<Header> = [],
  rows: List<Row> = [],
  pool: FieldPool = FieldPool(),
  // The true count of each leader whose header has `large_count`.
  large_counts: Map<u32, Int> = Map(),
  // The first deferred_count of these each have a reference that their counts don't include yet.
  deferred: [u32; max_deferred] = [0; max_deferred],
  deferred_count: DeferredCount = 0,
  originals: Originals = Originals(),
  // The slots that can be reused.
  vacant: List<u32> = [],
  max_slots: u32 = max_objects,
} where rows.size == headers.size

// Adds a mutable object with a count of 1, or returns none if there's no room.
pub inline fn Graph.allocate(edit self, field_count: Size) -> u32? {
  if @vacant.is_empty() and @headers.size >= @max_slots { return none }
  if field_count <= row_size { return @occupy(u8(field_count)) }

  block = try @pool.allocate(field_count)
  index = @occupy(pooled)
  @rows[index] = row_for(block)
  index
}

inline fn Graph.occupy(edit self, size: u8) -> u32 {
  if @vacant.pop() is some(index) {
    @headers[index].link = 1
    @headers[index].set_size(size)
    @rows[index] = empty_row
    return index
  }

  index = u32(@headers.size)
  @headers.push(Header { generation: 0, link: 1, tag: size })
  @rows.push(empty_row)
  @originals.add(index)
  index
}

pub fn Graph.block(self, index: u32) -> Block {
  Block { start: @rows[index][0], size: @rows[index][1] }
}

pub inline fn Graph.fields(self, index: u32) -> [u32] {
  size = @headers[index].size()
  if size <= row_size { @rows[index][..size] } else { @pool.fields(@block(index)) }
}

// Overwrites a field and returns what it held. It changes no counts.
pub fn Graph.replace_field(edit self, index: u32, number: Int, word: u32) -> u32 {
  if @headers[index].size() != pooled { return replace(edit @rows[index][number], word) }
  replace(edit @pool.words[Int(@block(index).start) + number], word)
}

// Gives a mutable object one more field in its row, which has room. It changes no counts.
pub inline fn Graph.push_to_row(edit self, index: u32, size: u8, word: u32) {
  @headers[index].set_size(size + 1)
  @rows[index][size] = word
}

// Gives a mutable object whose row is full one more field, and returns its position in the pool, or
// none if there's no room. The caller has to write it.
pub inline fn Graph.grow_in_pool(edit self, index: u32) -> u32? {
  block = try if @headers[index].size() == pooled {
    @pool.grow(@block(index))
  } else {
    @move_to_pool(index)
  }

  @rows[index][0] = block.start
  @rows[index][1] = block.size
  block.end() - 1
}

fn Graph.move_to_pool(edit self, index: u32) -> Block? {
  hint.no_inline()
  block = try @pool.allocate(row_size + 1)
  @pool.words[block.start..block.start + row_size].copy_from(@rows[index])
  @headers[index].set_size(pooled)
  block
}

pub fn Graph.leader(self, index: u32) -> u32 { @headers[index].leader(index) }

pub inline fn Graph.count(self, leader: u32) -> Int {
  count = @headers[leader].link
  if count < large_count { count } else { @large_count_of(leader) }
}

pub inline fn Graph.set_count(edit self, leader: u32, count: Int) {
  if 0 <= count < large_count {
    @headers[leader].link = u32(count)
  } else {
    @set_large_count(leader, count)
  }
}

fn Graph.large_count_of(self, leader: u32) -> Int {
  hint.no_inline()
  hint.cold_path()
  @large_counts.get(leader) else panic("a large count is recorded as it's set")
}

fn Graph.set_large_count(edit self, leader: u32, count: Int) {
  require count >= large_count

  hint.no_inline()
  hint.cold_path()
  @headers[leader].link = large_count
  @large_counts[leader] = count
}

pub inline fn Graph.retain(edit self, index: u32) {
  leader = @leader(index)
  count = @headers[leader].link
  if count < large_count - 1 {
    @headers[leader].link = count + 1
  } else {
    @add_to_large_count(leader, 1)
  }
}

// Retains an object whose header may not be in the cache. It starts to load now, and is changed
// later.
pub inline fn Graph.retain_later(edit self, index: u32) {
  @headers.prefetch(index)
  @deferred[@deferred_count] = index
  if @deferred_count < max_deferred - 1 {
    @deferred_count += 1
  } else {
    hint.cold_path()
    @retain_deferred(max_deferred)
  }
}

// Brings every count up to date.
pub inline fn Graph.count_deferred(edit self) {
  if @deferred_count > 0 { @retain_deferred(@deferred_count) }
}

fn Graph.retain_deferred(edit self, how_many: Size) {
  require how_many <= max_deferred

  hint.no_inline()
  for at in 0..how_many { @retain(@deferred[at]) }
  @deferred_count = 0
}

// The references that enter an object's group, with those that are deferred.
pub fn Graph.reference_count(self, index: u32) -> Int {
  leader = @leader(index)
  @count(leader) + @deferred[..@deferred_count].count(other => @leader(other) == leader)
}

// Removes one reference to an object's group, unless it's the only one that has been counted.
pub inline fn Graph.release_if_shared(edit self, index: u32) -> Bool {
  leader = @leader(index)
  count = @headers[leader].link
  if count <= 1 { return false }
  if count < large_count {
    @headers[leader].link = count - 1
  } else {
    @add_to_large_count(leader, -1)
  }

  true
}

fn Graph.add_to_large_count(edit self, leader: u32, change: Int) {
  hint.no_inline()
  hint.cold_path()
  @set_count(leader, @count(leader) + change)
}

// Starts loading the headers that an object's first few fields lead to, so that the waits overlap.
pub fn Graph.prefetch_targets(self, index: u32) {
  for target in @fields(index).first_items(prefetch_distance) { @headers.prefetch(target) }
}

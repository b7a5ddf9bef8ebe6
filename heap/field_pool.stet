// Keeps the fields that don't fit their objects' rows in one list, so that an object needs no
// allocation of its own. Each such object has a block whose capacity is a power of two, and a block
// that's given back goes to the next object that needs that capacity.

part proofs/free_lists

import ./proofs/lists { updated }

// A field holds an object's index, or this.
pub const empty_field: u32 = 0xffff_ffff

// Positions in the pool take 32 bits.
const max_pool_size = 0xffff_ffff

// Ends a list of free blocks.
const no_block: u32 = 0xffff_ffff

// Where one object's fields are. Its capacity follows from its size.
pub data Block { start: u32 = 0, size: u32 = 0 }

pub fn Block.end(self) -> u32 { @start + @size }

// A block is full when its size is 0 or a power of two.
pub fn Block.has_room(self) -> Bool { (Int(@size) & (Int(@size) - 1)) != 0 }

pub type FieldPool {
  pub readonly words: List<u32> = [],
  // The first free block of each size class. A free block's first word leads to the next one.
  free_blocks: [u32; 33] = [no_block; 33],
  pub readonly max_size: u32,
  // What starts at each word.
  starts: ProofOnly<List<Start>> = proof_only([]),
}

// A capacity of 0 means that no block starts here, and a size of 0 that the block is free.
spec data Start { capacity: Int = 0, size: Int = 0 }

// Whether the pool has given out this block, and hasn't got it back.
pub spec fn FieldPool.has_lent(self, block: Block) -> Bool {
  block.size > 0
    and block.start + block.size <= @words.size
    and block.start < @starts.size
    and @starts[block.start].size == block.size
}

pub spec fn FieldPool.contents(self, block: Block) -> [u32] {
  if @has_lent(block) { @words[block.start..block.start + block.size] } else { [] }
}

// A block of this many fields would fit at the pool's end.
pub spec fn FieldPool.has_room_for(self, size: Int) -> Bool { @words.size + 2 * size <= @max_size }

// Each block that was lent, apart from `changed`, still is, and has the same fields.
pub spec fn FieldPool.keeps_blocks(self, before: FieldPool, changed: Block?) -> Bool {
  every block: Block {
    if before.has_lent(block) and block != changed {
      @has_lent(block) and @contents(block) == before.contents(block)
    }
  }
}

pub fn FieldPool.new(max_size: u32 = max_pool_size) -> FieldPool {
  claim result.is_valid()

  FieldPool { max_size }
}

pub fn FieldPool.fields(self, block: Block) -> [u32] { @words[block.start..block.end()] }

// Returns a block of empty fields, or none if there's no room for it.
pub fn FieldPool.allocate(edit self, size: Size) -> Block? {
  claim if result is none { identical(self, old self) and not @has_room_for(size) }
  claim if (old self).is_valid() { @is_valid() and @keeps_blocks(old self, none) }
  claim if (old self).is_valid() and size > 0 and result is some(block) {
    block.size == size
      and @has_lent(block)
      and not (old self).has_lent(block)
      and every word in @contents(block) { word == empty_field }
  }

  claim @words.size <= old @words.size + capacity_for(size)

  if size == 0 { return Block {} }

  field_count = try u32.of(size)
  block = Block { start: try @reserve(field_count), size: field_count }
  @words[block.start..block.end()].fill(empty_field)
  block
}

// Returns a new block that has these fields, or none if there's no room.
pub fn FieldPool.allocate_copy(edit self, fields: [u32]) -> Block? {
  claim @words.size <= old @words.size + capacity_for(fields.size)
  claim if (old self).is_valid() and fields.size > 0 and result is some(block) {
    @is_valid()
      and @keeps_blocks(old self, none)
      and @has_lent(block)
      and not (old self).has_lent(block)
      and @contents(block) == fields
  }

  block = try @allocate(fields.size)
  @words[block.start..block.end()].copy_from(fields)
  block
}

// Gives back the room that the list of words has grown beyond its last block.
pub fn FieldPool.trim(edit self) {
  claim identical(self, old self)

  @words.shrink_to_fit()
}

// Whether `allocate` would find room for all of these blocks, none of which is empty.
pub fn FieldPool.can_allocate(self, sizes: [u32]) -> Bool {
  claim if @has_room_for(sizes.sum()) { result }

  var free_blocks = @free_blocks, end = @words.size
  for at, size in sizes {
    invariant end <= @words.size + 2 * sizes[..at].sum()

    class = size_class(size)
    reused = free_blocks[class]
    if reused == no_block { end += 1 << class } else { free_blocks[class] = @words[reused] }
  }

  end <= @max_size
}

// Adds an empty field to a block, which may move it. Returns none if there's no room.
pub fn FieldPool.grow(edit self, block: Block) -> Block? {
  claim if result is none {
    identical(self, old self) and not @has_room_for(block.size + 1)
  }

  claim if (old self).is_valid() and (old self).has_lent(block) and result is some(grown) {
    @has_grown(old self, block, grown, empty_field)
  }

  if block.has_room() {
    @push(block, empty_field)
  } else if not @double_in_place(block) {
    return @move_to_larger(block)
  }

  Block { start: block.start, size: block.size + 1 }
}

// Returns a new block that has these fields and then an empty one, or none if there's no room.
pub inline fn FieldPool.grow_from(edit self, fields: [u32]) -> Block? {
  claim if result is none {
    identical(self, old self) and not @has_room_for(fields.size + 1)
  }

  claim if (old self).is_valid() and result is some(block) {
    @is_valid()
      and @keeps_blocks(old self, none)
      and not (old self).has_lent(block)
      and @contents(block) == fields + [empty_field]
  }

  block = try @allocate(fields.size + 1)
  @words[block.start..block.start + fields.size].copy_from(fields)
  block
}

// `grown` has taken the place of `block`, and has its fields and then `word`.
pub spec fn FieldPool.has_grown(
  self,
  before: FieldPool,
  block: Block,
  grown: Block,
  word: u32,
) -> Bool {
  @is_valid()
    and @keeps_blocks(before, block)
    and @has_lent(grown)
    and not before.has_lent(grown)
    and @contents(grown) == before.contents(block) + [word]
}

// Adds a field to a block that has room for it.
pub inline fn FieldPool.push(edit self, block: Block, word: u32) {
  claim if (old self).is_valid() and (old self).has_lent(block) and block.has_room() {
    u32.of(block.size + 1) is some(size)
      and @has_grown(old self, block, Block { ..block, size }, word)
  }

  @words[Int(block.start) + block.size] = word
  @starts = proof_only(lent(@starts, block.start, block.size + 1))
  proof capacity_grows(block.size)
}

// Overwrites one of a block's fields, and returns what it held.
pub inline fn FieldPool.replace(edit self, block: Block, number: Int, word: u32) -> u32 {
  spec before = (old self).contents(block)

  claim if (old self).is_valid() and 0 <= number < before.size {
    @is_valid()
      and @keeps_blocks(old self, block)
      and @contents(block) == before.with_item_at(number, word)
      and result == before[number]
  }

  previous = replace(edit @words[Int(block.start) + number], word)
  previous
}

fn FieldPool.move_to_larger(edit self, block: Block) -> Block? {
  claim if result is none {
    identical(self, old self) and not @has_room_for(block.size + 1)
  }

  claim if (old self).is_valid() and (old self).has_lent(block) and result is some(grown) {
    @has_grown(old self, block, grown, empty_field)
  }

  grown = try @allocate(Int(block.size) + 1)
  @words.copy_items(block.start, grown.start, block.size)
  @free(block)
  grown
}

// Grows a full block that ends the pool by doubling it, which leaves no smaller block behind. A
// free block of that size is used first, or the pool could grow forever.
fn FieldPool.double_in_place(edit self, block: Block) -> Bool {
  claim result or identical(self, old self)
  claim if result
      and (old self).is_valid()
      and (old self).has_lent(block)
      and not block.has_room() {
    u32.of(block.size + 1) is some(size)
      and @has_grown(old self, block, Block { ..block, size }, empty_field)
  }

  if block.size == 0 or block.end() != @words.size { return false }
  if @words.size + block.size > @max_size { return false }
  if @free_blocks[size_class(block.size + 1)] != no_block { return false }

  @words.grow_by(block.size, empty_field)
  @starts = proof_only(lent(@starts + unused(block.size), block.start, block.size + 1))
  proof capacity_grows(block.size)
  true
}

pub fn FieldPool.free(edit self, block: Block) {
  claim if (old self).is_valid() and (old self).has_lent(block) {
    @is_valid() and @keeps_blocks(old self, block)
  }

  if block.size == 0 { return }

  @words[block.start] = replace(edit @free_blocks[size_class(block.size)], block.start)
  @starts = proof_only(updated(@starts, block.start, Start { capacity: capacity_for(block.size) }))
}

// Returns the start of an unused block that holds this many fields.
fn FieldPool.reserve(edit self, size: u32) -> u32? {
  claim if result is none { identical(self, old self) and not @has_room_for(size) }
  claim if (old self).is_valid() { @is_valid() and @keeps_blocks(old self, none) }
  claim if (old self).is_valid() and result is some(start) {
    @has_lent(Block { start, size }) and not (old self).has_lent(Block { start, size })
  }

  claim @words.size <= old @words.size + capacity_for(size)

  class = size_class(size)
  reused = @free_blocks[class]
  if reused != no_block {
    @free_blocks[class] = @words[reused]
    @starts = proof_only(lent(@starts, reused, size))
    return reused
  }

  start = @words.size
  capacity = 1 << class
  if start + capacity > @max_size { return none }
  @words.grow_by(capacity, empty_field)
  @starts = proof_only(lent(@starts + unused(capacity), start, size))
  u32(start)
}

type SizeClass = Int where 0 <= it <= 32

// The exponent of the least power of two that holds this many fields.
fn size_class(size: u32) -> SizeClass {
  require size > 0
  claim class_capacity(result) == capacity_for(size) == 1 << result
  claim 1 << result < 2 * size

  (size - 1).bit_width()
}

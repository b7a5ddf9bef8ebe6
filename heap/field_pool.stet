// Keeps the fields that don't fit their objects' rows in one list, so that an object needs no
// allocation of its own. Each such object has a block whose capacity is a power of two, and a block
// that's given back goes to the next object that needs that capacity.

// A field holds an object's index, or this.
pub const empty_field: u32 = 0xffff_ffff

// Positions in the pool take 32 bits.
const max_pool_size = 0xffff_ffff

// Ends a list of free blocks.
const no_block: u32 = 0xffff_ffff

// Where one object's fields are. Its capacity follows from its size.
pub data Block { start: u32 = 0, size: u32 = 0 }

pub fn Block.end(self) -> u32 { @start + @size }

// A block is full when its size is 0 or a power of two.
pub fn Block.has_room(self) -> Bool { (Int(@size) & (Int(@size) - 1)) != 0 }

pub type FieldPool {
  pub words: List<u32> = [],
  // The first free block of each size class. A free block's first word leads to the next one.
  free_blocks: [u32; 33] = [no_block; 33],
  max_size: u32,
}

pub fn FieldPool.new(max_size: u32 = max_pool_size) -> FieldPool { FieldPool { max_size } }

pub fn FieldPool.fields(self, block: Block) -> [u32] { @words[block.start..block.end()] }

// Returns a block of empty fields, or none if there's no room for it.
pub fn FieldPool.allocate(edit self, size: Size) -> Block? {
  if size == 0 { return Block {} }

  field_count = try u32.of(size)
  block = Block { start: try @reserve(size_class(field_count)), size: field_count }
  @words[block.start..block.end()].fill(empty_field)
  block
}

// Adds an empty field to a block, which may move it. Returns none if there's no room.
pub fn FieldPool.grow(edit self, block: Block) -> Block? {
  if block.has_room() or @double_in_place(block) {
    @words[block.end()] = empty_field
    return Block { start: block.start, size: block.size + 1 }
  }

  grown = try @allocate(Int(block.size) + 1)
  @words.copy_items(block.start, grown.start, block.size)
  @free(block)
  grown
}

// Doubles a full block that ends the pool, which leaves no smaller block behind. A free block of
// that size is used first, or the pool could grow forever.
fn FieldPool.double_in_place(edit self, block: Block) -> Bool {
  if block.size == 0 or block.end() != @words.size { return false }
  if @words.size + block.size > @max_size { return false }
  if @free_blocks[size_class(block.size + 1)] != no_block { return false }

  @words.grow_by(block.size, empty_field)
  true
}

pub fn FieldPool.free(edit self, block: Block) {
  if block.size == 0 { return }

  @words[block.start] = replace(edit @free_blocks[size_class(block.size)], block.start)
}

// Returns the start of an unused block of 2^class words.
fn FieldPool.reserve(edit self, class: SizeClass) -> u32? {
  reused = @free_blocks[class]
  if reused != no_block {
    @free_blocks[class] = @words[reused]
    return reused
  }

  start = @words.size
  capacity = 1 << class
  if start + capacity > @max_size { return none }
  @words.grow_by(capacity, empty_field)
  u32(start)
}

type SizeClass = Int where 0 <= it <= 32

// The exponent of the least power of two that holds this many fields.
fn size_class(size: u32) -> SizeClass {
  require size > 0

  (size - 1).bit_width()
}

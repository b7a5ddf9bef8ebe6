// The shape of a heap: each object's header and fields, and the counts that decide when it's freed.
// Objects are known here by their indexes, which the caller has checked.

import ./field_pool { Block, FieldPool, empty_field }

// An index takes 32 bits, and the last one stands for an empty field.
const max_objects = 0xffff_ffff

// A slot that reaches this generation is retired, since starting over at 0 would revive old ids.
pub const last_generation: u32 = 0xffff_ffff

pub type State = vacant | mutable

pub data Header {
  count: Int,
  block: Block,
  // How many objects have been freed from this slot.
  generation: u32,
  state: State,
}

pub data Graph {
  headers: List<Header> = [],
  pool: FieldPool = FieldPool(),
  // The slots that can be reused.
  vacant: List<u32> = [],
  max_slots: u32 = max_objects,
}

// Adds a mutable object with a count of 1, or returns none if there's no room.
pub fn Graph.allocate(edit self, field_count: Size) -> u32? {
  if @vacant.is_empty() and @headers.size >= @max_slots { return none }
  block = try @pool.allocate(field_count)

  if @vacant.pop() is some(index) {
    @headers[index] = new_header(block, @headers[index].generation)
    return index
  }

  index = u32(@headers.size)
  @headers.push(new_header(block, 0))
  index
}

fn new_header(block: Block, generation: u32) -> Header {
  Header { count: 1, block, generation, state: :mutable }
}

pub fn Graph.retain(edit self, index: u32) { @headers[index].count += 1 }

// Removes one reference to an object, and frees whatever that leaves with none. Calls on_free for
// each object that it frees, and returns how many there were.
pub fn Graph.release(edit self, index: u32, on_free: fn(u32)) -> Int {
  @headers[index].count -= 1
  if @headers[index].count > 0 { 0 } else { @free(index, on_free) }
}

// The end of the vacant list doubles as the work queue, so a long chain needs no recursion.
fn Graph.free(edit self, first: u32, on_free: fn(u32)) -> Int {
  queue_start = @vacant.size
  @vacate(first)

  var next = queue_start, has_worn_out_slot = false
  while next < @vacant.size {
    index = @vacant[next]
    next += 1

    block = @headers[index].block
    for at in block.start..block.end() {
      target = @pool.words[at]
      if target != empty_field { @pass_release_to(target) }
    }

    @pool.free(block)
    on_free(index)
    if @headers[index].generation == last_generation { has_worn_out_slot = true }
  }

  if has_worn_out_slot {
    @vacant.retain(index => @headers[index].generation < last_generation)
  }

  next - queue_start
}

// Removes the reference that a freed object had to target.
fn Graph.pass_release_to(edit self, target: u32) {
  @headers[target].count -= 1
  if @headers[target].count == 0 { @vacate(target) }
}

fn Graph.vacate(edit self, index: u32) {
  @headers[index].state = :vacant
  @headers[index].generation += 1
  @vacant.push(index)
}

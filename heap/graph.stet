// The shape of a heap: each object's header and fields, and the counts that decide when it's freed.
// Objects are known here by their indexes, which the caller has checked.

import ./field_pool { Block, FieldPool, empty_field }

// An index takes 32 bits, and the last one stands for an empty field.
const max_objects = 0xffff_ffff

// A slot that reaches this generation is retired, since starting over at 0 would revive old ids.
pub const last_generation: u32 = 0xffff_ffff

// How many objects ahead a walk starts to load what it will need.
const prefetch_distance = 8

// An object is only `freezing` during a freeze, until its group is sealed.
pub type State = vacant | mutable | freezing | frozen

pub data Header {
  // In a leader, the references that enter its group. It means nothing in the other members.
  count: Int,
  // The member that keeps this object's count. A mutable object leads a group of just itself.
  leader: u32,
  block: Block,
  // How many objects have been freed from this slot.
  generation: u32,
  state: State,
}

pub data Graph {
  headers: List<Header> = [],
  pool: FieldPool = FieldPool(),
  // The slots that can be reused.
  vacant: List<u32> = [],
  max_slots: u32 = max_objects,
}

// Adds a mutable object with a count of 1, or returns none if there's no room.
pub fn Graph.allocate(edit self, field_count: Size) -> u32? {
  if @vacant.is_empty() and @headers.size >= @max_slots { return none }
  block = try @pool.allocate(field_count)

  if @vacant.pop() is some(index) {
    @headers[index] = new_header(index, block, @headers[index].generation)
    return index
  }

  index = u32(@headers.size)
  @headers.push(new_header(index, block, 0))
  index
}

fn new_header(index: u32, block: Block, generation: u32) -> Header {
  Header { count: 1, leader: index, block, generation, state: :mutable }
}

pub fn Graph.count(self, index: u32) -> Int { @headers[@headers[index].leader].count }

pub fn Graph.retain(edit self, index: u32) { @headers[@headers[index].leader].count += 1 }

// Removes one reference to an object, and frees whatever that leaves with none. Calls on_free for
// each object that it frees, and returns how many there were.
pub fn Graph.release(edit self, index: u32, on_free: fn(u32)) -> Int {
  leader = @headers[index].leader
  @headers[leader].count -= 1
  if @headers[leader].count > 0 { 0 } else { @free(leader, on_free) }
}

// Frees a group that nothing refers to, and then each group that this leaves with no references.
// The end of the vacant list doubles as the work queue, so a long chain needs no recursion.
fn Graph.free(edit self, leader: u32, on_free: fn(u32)) -> Int {
  queue_start = @vacant.size
  @vacate(leader)

  var next = queue_start, has_worn_out_slot = false
  while next < @vacant.size {
    index = @vacant[next]
    next += 1
    @prefetch_queue(next)

    block = @headers[index].block
    for at in block.start..block.end() {
      target = @pool.words[at]
      if target != empty_field { @pass_release_to(target) }
    }

    @pool.free(block)
    on_free(index)
    if @headers[index].generation == last_generation { has_worn_out_slot = true }
  }

  if has_worn_out_slot {
    @vacant.retain(index => @headers[index].generation < last_generation)
  }

  next - queue_start
}

// As an object nears the front of the queue, this loads its header, its fields and then their
// targets, since each is needed to find the next.
fn Graph.prefetch_queue(self, next: Size) {
  near = @vacant.get(next + prefetch_distance) else return
  prefetch_targets(@headers, @pool.words, @headers[near].block)

  far = @vacant.get(next + 2 * prefetch_distance) else return
  @pool.words.prefetch(@headers[far].block.start)

  farthest = @vacant.get(next + 3 * prefetch_distance) else return
  @headers.prefetch(farthest)
}

// Starts loading the headers that a block's first few fields lead to, so that the waits overlap.
pub fn prefetch_targets(headers: [Header], fields: [u32], block: Block) {
  for target in fields[block.start..block.end()].first_items(prefetch_distance) {
    headers.prefetch(target)
  }
}

// Removes the reference that a freed object had to target.
fn Graph.pass_release_to(edit self, target: u32) {
  if @headers[target].state == :vacant { return }

  // A leader is only vacated once nothing enters its group, so this field lies inside the group.
  // The leader reaches every member by such fields, which is why a group needs no list of them.
  leader = @headers[target].leader
  if @headers[leader].state == :vacant { return @vacate(target) }

  @headers[leader].count -= 1
  if @headers[leader].count == 0 { @vacate(leader) }
}

fn Graph.vacate(edit self, index: u32) {
  @headers[index].state = :vacant
  @headers[index].generation += 1
  @vacant.push(index)
}

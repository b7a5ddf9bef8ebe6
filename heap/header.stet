// What a heap knows about one slot, apart from its value and fields, packed into eight bytes.

// How many fields fit in an object's own row.
pub const row_size = 4

// In place of a size, this says that an object's fields have moved to the pool.
pub const pooled: u32 = 7

// The low bits of a stamp are a status: how many fields are in the object's row, and these flags.
// A mutable object has no flags, and one that's being frozen is only linked.
const size_bits: u32 = 7
const linked_flag: u32 = 8
const frozen_flag: u32 = 16
const vacant_flag: u32 = 32
const status_bits: u32 = 63

// The rest of a stamp is its generation, which goes up by this each time that the slot is reused.
pub const generation_step: u32 = 64

// A slot isn't reused after this generation, since starting over at 0 would revive old ids.
pub const last_generation: u32 = ~status_bits

pub data Header {
  stamp: u32,
  // A mutable object or a frozen group's leader keeps its count here. A linked object keeps its
  // union-find parent, which is the leader once the group is frozen.
  link: u32,
}

// What a stamp says. Proofs elsewhere go by this, and needn't know which bits are which.
pub spec data Stamp { generation: Int, size: Int, is_alive: Bool, is_frozen: Bool, is_linked: Bool }

pub spec fn unpack(stamp: u32) -> Stamp {
  opaque

  claim is_generation(result.generation) and 0 <= result.size <= pooled

  Stamp {
    generation: stamp - stamp % 64,
    size: stamp % 8,
    is_linked: stamp % 16 >= 8,
    is_frozen: stamp % 32 >= 16,
    is_alive: stamp % 64 < 32,
  }
}

pub spec fn is_generation(number: Int) -> Bool {
  0 <= number <= last_generation and number % generation_step == 0
}

pub spec fn mutable_stamp(generation: Int, size: Int) -> Stamp {
  Stamp { generation, size, is_alive: true, is_frozen: false, is_linked: false }
}

// The stamp of a mutable object.
pub fn pack(generation: u32, size: u32) -> u32 {
  claim if is_generation(generation) and size <= pooled {
    unpack(result) == mutable_stamp(generation, size)
  }

  generation | size
}

// The header of a slot whose last object had this generation.
pub fn vacant_header(generation: u32) -> Header {
  claim if is_generation(generation) {
    unpack(result.stamp) == Stamp { ..mutable_stamp(generation, 0), is_alive: false }
  }

  Header { stamp: generation | vacant_flag, link: 0 }
}

pub fn Header.generation(self) -> u32 {
  claim result == unpack(@stamp).generation

  @stamp & ~status_bits
}

// How many fields are in the object's row, or `pooled`.
pub fn Header.size(self) -> u32 {
  claim result == unpack(@stamp).size

  @stamp & size_bits
}

// The status as an id of this generation sees it. For a mutable object that's its size, and for any
// other generation it's larger than every status, so one comparison can check both.
pub fn Header.status_for(self, generation: u32) -> u32 {
  spec stamp = unpack(@stamp)

  claim if is_generation(generation) {
    (result < vacant_flag) == (stamp.is_alive and stamp.generation == generation)
      and (result <= pooled) == (stamp == mutable_stamp(generation, stamp.size))
      and (result > pooled or result == stamp.size)
  }

  @stamp ^ generation
}

pub fn Header.is_alive_for(self, generation: u32) -> Bool { @status_for(generation) < vacant_flag }
pub fn Header.is_mutable_for(self, generation: u32) -> Bool { @status_for(generation) <= size_bits }

pub fn Header.is_linked(self) -> Bool {
  claim result == unpack(@stamp).is_linked

  (@stamp & linked_flag) != 0
}

pub fn Header.is_frozen(self) -> Bool {
  claim result == unpack(@stamp).is_frozen

  (@stamp & frozen_flag) != 0
}

pub fn Header.is_vacant(self) -> Bool {
  claim result == not unpack(@stamp).is_alive

  (@stamp & vacant_flag) != 0
}

// The member that keeps this object's count.
pub fn Header.leader(self, own_index: u32) -> u32 {
  link = @link
  if @is_linked() { link } else { own_index }
}

pub fn Header.move_to_pool(edit self) {
  claim unpack(@stamp) == Stamp { ..unpack(old @stamp), size: pooled }

  @stamp |= pooled
}

pub fn Header.start_freezing(edit self, own_index: u32) {
  claim unpack(@stamp) == Stamp { ..unpack(old @stamp), is_linked: true } and @link == own_index

  @stamp |= linked_flag
  @link = own_index
}

pub fn Header.freeze_as_follower(edit self, leader: u32) {
  claim unpack(@stamp) == Stamp { ..unpack(old @stamp), is_frozen: true } and @link == leader

  @stamp |= frozen_flag
  @link = leader
}

// The caller then gives it its count.
pub fn Header.freeze_as_leader(edit self) {
  claim unpack(@stamp) == Stamp { ..unpack(old @stamp), is_frozen: true, is_linked: false }

  @stamp = (@stamp & ~linked_flag) | frozen_flag
}

// The rest of the header is kept, since the release that frees the object still needs it.
pub fn Header.vacate(edit self) {
  claim unpack(@stamp) == Stamp { ..unpack(old @stamp), is_alive: false }

  @stamp |= vacant_flag
}

// The header for the next object in a vacant slot.
pub fn Header.successor(self, size: u32) -> Header {
  spec generation = unpack(@stamp).generation + generation_step

  claim if size <= pooled { unpack(result.stamp) == mutable_stamp(generation, size) }
  claim result.link == 1

  Header { stamp: pack(@generation() + generation_step, size), link: 1 }
}

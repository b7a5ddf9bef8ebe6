// What a heap knows about one slot, apart from its value and fields, packed into nine bytes.

// How many fields fit in an object's own row.
pub const row_size = 4

// In place of a size, this says that an object's fields have moved to the pool.
pub const pooled: u8 = 7

// A tag has the number of fields in its object's row, and these flags. A mutable object has none.
const size_bits: u8 = 7
const frozen_flag: u8 = 8
const freezing_flag: u8 = 16
const vacant_flag: u8 = 32
const follower_flag: u8 = 64

pub data Header {
  // How many objects have been freed from this slot.
  generation: u32,
  // A mutable object or a frozen group's leader keeps its count here. The group's other members,
  // its followers, keep the leader's index. During a freeze, it's an object's union-find parent.
  link: u32,
  tag: u8,
}

// How many fields are in the object's row, or `pooled`.
pub fn Header.size(self) -> u8 { @tag & size_bits }

pub fn Header.is_mutable(self) -> Bool { @tag <= size_bits }
pub fn Header.is_freezing(self) -> Bool { (@tag & freezing_flag) != 0 }
pub fn Header.is_frozen(self) -> Bool { (@tag & frozen_flag) != 0 }
pub fn Header.is_vacant(self) -> Bool { (@tag & vacant_flag) != 0 }

// Whether the object is mutable, and its row has room for another field.
pub fn Header.has_room(self) -> Bool { @tag < row_size }

// The member that keeps this object's count. It's chosen by a mask, as a branch would be a guess.
pub fn Header.leader(self, own_index: u32) -> u32 {
  mask = 0 -% u32((@tag & follower_flag) / follower_flag)
  own_index ^ ((own_index ^ @link) & mask)
}

// Only for a mutable object.
pub fn Header.set_size(edit self, size: u8) { @tag = size }

pub fn Header.start_freezing(edit self, own_index: u32) {
  @tag |= freezing_flag
  @link = own_index
}

pub fn Header.freeze_as_follower(edit self, leader: u32) {
  @tag = @size() | frozen_flag | follower_flag
  @link = leader
}

// The caller then gives it its count.
pub fn Header.freeze_as_leader(edit self) { @tag = @size() | frozen_flag }

// The size is kept, since the object's fields have yet to be released.
pub fn Header.vacate(edit self) {
  @tag = @size() | vacant_flag
  @generation += 1
}

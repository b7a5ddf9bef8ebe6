// Records which slots still hold the first object that they were given. At one bit a slot it stays
// in the cache, so an id of generation 0 can be checked without waiting for its header.

pub type Originals { words: List<u64> }

pub fn Originals.new() -> Originals { Originals { words: [] } }

pub inline fn Originals.has(self, index: u32) -> Bool {
  @words.get(index / 64) is some(word) and ((word >> (index % 64)) & 1) != 0
}

// Slots have to be added in order.
pub inline fn Originals.add(edit self, index: u32) {
  if index % 64 == 0 { @words.push(0) }
  @words[index / 64] |= u64(1) << (index % 64)
}

pub inline fn Originals.remove(edit self, index: u32) {
  @words[index / 64] &= ~(u64(1) << (index % 64))
}

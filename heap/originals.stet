// Records which slots still hold the first object that they were given. It's small enough to stay
// in the cache, so an id of generation 0 can be checked without waiting for its header.

const page_size = 1024

pub type Originals {
  // A bit for each slot.
  words: List<u64>,
  // For each full page of slots, whether all of its bits are set.
  intact_pages: List<Bool>,
}

pub fn Originals.new() -> Originals { Originals { words: [], intact_pages: [] } }

pub inline fn Originals.has(self, index: u32) -> Bool {
  page = index / page_size
  if page < @intact_pages.size and @intact_pages[page] { return true }

  @words.get(index / 64) is some(word) and ((word >> (index % 64)) & 1) != 0
}

// Slots have to be added in order.
pub inline fn Originals.add(edit self, index: u32) {
  if index % 64 == 0 { @add_word() }
  @words[index / 64] |= u64(1) << (index % 64)
}

fn Originals.add_word(edit self) {
  page = @words[@intact_pages.size * (page_size / 64)..]
  if page.size * 64 == page_size { @intact_pages.push(page.all(word => ~word == 0)) }
  @words.push(0)
}

pub inline fn Originals.remove(edit self, index: u32) {
  @words[index / 64] &= ~(u64(1) << (index % 64))
  if edit @intact_pages.get(index / page_size) is some(is_intact) { is_intact = false }
}

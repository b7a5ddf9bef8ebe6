// Records which slots still hold the first object that they were given. It's small enough to stay
// in the cache, so an id of generation 0 can be checked without waiting for its header.

import ./memory

const page_size = 1024
const page_words = page_size / 64

pub type FirstObjects {
  // A bit for each slot.
  words: List<u64>,
  // For each full page of slots, whether all of its bits are set.
  intact_pages: List<Bool>,
}

// Whether a slot's bit is set.
pub spec fn FirstObjects.lists(self, index: Int) -> Bool {
  opaque

  0 <= index < 64 * @words.size and has_bit(@words[index / 64], index % 64)
}

spec fn has_bit(word: u64, bit: Int) -> Bool {
  opaque

  0 <= bit < 64 and ((word >> bit) & 1) != 0
}

// It has a bit for each slot, and a page is only called intact if it is.
pub spec fn FirstObjects.is_valid(self, slot_count: Int) -> Bool {
  opaque

  @words.size == (slot_count + 63) / 64
    and @intact_pages.size * page_size <= slot_count
    and every at, word in @words {
      if at / page_words < @intact_pages.size and @intact_pages[at / page_words] { ~word == 0 }
    }
}

pub fn FirstObjects.new() -> FirstObjects {
  claim result.is_valid(0)
  claim every index: u32 { not result.lists(index) }

  FirstObjects { words: [], intact_pages: [] }
}

pub inline fn FirstObjects.has(self, index: u32) -> Bool {
  claim every slot_count: Size {
    if @is_valid(slot_count) { result == @lists(index) }
  }

  page = index / page_size
  if page < @intact_pages.size and @intact_pages[page] { return true }

  @words.get(index / 64) is some(word) and ((word >> (index % 64)) & 1) != 0
}

// Slots have to be added in order.
pub inline fn FirstObjects.add(edit self, index: u32) {
  claim if (old self).is_valid(index) { @is_valid(index + 1) }
  claim if (old self).is_valid(index) {
    every other: u32 { @lists(other) == (other == index or (old self).lists(other)) }
  }

  if index % 64 == 0 { @add_word() }
  @words[index / 64] |= u64(1) << (index % 64)
}

fn FirstObjects.add_word(edit self) {
  page = @words[@intact_pages.size * page_words..]
  if page.size * 64 == page_size { @intact_pages.push(page.all(word => ~word == 0)) }
  @words.push(0)
}

pub inline fn FirstObjects.remove(edit self, index: u32) {
  claim every slot_count: Size {
    if (old self).is_valid(slot_count) { @is_valid(slot_count) }
  }

  claim every other: u32 {
    @lists(other) == (other != index and (old self).lists(other))
  }

  @words[index / 64] &= ~(u64(1) << (index % 64))
  if edit @intact_pages.get(index / page_size) is some(is_intact) { is_intact = false }
}

// Forgets the slots from slot_count on, which have all been removed.
pub fn FirstObjects.cut_to(edit self, slot_count: Size) {
  claim @has_cut(old self, slot_count)

  memory.cut_to(edit @words, (slot_count + 63) / 64)
  memory.cut_to(edit @intact_pages, slot_count / page_size)
}

pub spec fn FirstObjects.has_cut(self, before: FirstObjects, slot_count: Int) -> Bool {
  (every old_count: Size {
    if before.is_valid(old_count) and slot_count <= old_count { @is_valid(slot_count) }
  })
    and every index: u32 {
      if index < slot_count or not before.lists(index) { @lists(index) == before.lists(index) }
    }
}

// Remembers the generation of each slot that a shrink gave back. If the slot came back without it,
// the ids of its earlier objects would find its next ones.

import ./header { is_generation, last_generation }

// A shrink copies at most this many generations for each of the heap's slots.
const max_copied_per_slot = 16

pub type FormerSlots {
  // The lowest slot is last, since it's the next to come back.
  pub readonly generations: List<u32>,
  // How many were retired, and so can't hold an object when they come back.
  pub readonly retired_count: Size,
}
  claim @retired_count == @generations.count_of(last_generation)
  claim every generation in @generations { is_generation(generation) }

pub fn FormerSlots.new() -> FormerSlots { FormerSlots { generations: [], retired_count: 0 } }

pub inline fn FormerSlots.is_empty(self) -> Bool { @generations.is_empty() }

// Adds the slot below all the others.
pub inline fn FormerSlots.push(edit self, generation: u32) {
  proved require is_generation(generation)

  @generations.push(generation)
  if generation == last_generation { @retired_count += 1 }
}

// Removes the lowest slot, and returns its generation.
pub inline fn FormerSlots.pop(edit self) -> u32? {
  generation = try @generations.pop()
  if generation == last_generation { @retired_count -= 1 }
  generation
}

// Leaves the list with room for just this many more. That copies it, so a heap that has far fewer
// slots than the list leaves it alone, or every later shrink would pay for its busiest moment.
pub fn FormerSlots.fit(edit self, more: Size, slot_count: Size) {
  if @generations.size > max_copied_per_slot * slot_count { return }
  @generations.shrink_to_fit()
  @generations.reserve_exact(more)
}

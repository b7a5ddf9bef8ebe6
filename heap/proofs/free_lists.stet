// Why the pool never gives one word to two objects.

part of field_pool

pub spec fn FieldPool.is_valid(self) -> Bool {
  opaque

  @starts.size == @words.size
    and @words.size <= @max_size
    and blocks_are_apart(@starts)
    and @has_sound_free_lists()
}

spec fn blocks_are_apart(starts: [Start]) -> Bool {
  (every at, start in starts {
    0 <= start.size <= start.capacity <= starts.size - at
      and (start.size == 0 or start.capacity == capacity_for(start.size))
  })
    and every later in 0..starts.size {
      every at in 0..later {
        starts[later].capacity == 0 or at + starts[at].capacity <= later
      }
    }
}

// Each link leads to a free block of the same capacity, and no two lead to the same one.
spec fn FieldPool.has_sound_free_lists(self) -> Bool {
  require @starts.size == @words.size

  (every class in 0..33 { is_link(@starts, @free_blocks[class], class_capacity(class)) })
    and every at in 0..@words.size {
      if is_free(@starts[at]) and @words[at] != no_block {
        is_link(@starts, @words[at], @starts[at].capacity)
          and (every class in 0..33 { @free_blocks[class] != @words[at] })
          and every other in 0..@words.size {
            if other != at and is_free(@starts[other]) { @words[other] != @words[at] }
          }
      }
    }
}

spec fn is_free(start: Start) -> Bool { start.capacity > 0 and start.size == 0 }

spec fn is_link(starts: [Start], link: u32, capacity: Int) -> Bool {
  link == no_block
    or (link < starts.size and is_free(starts[link]) and starts[link].capacity == capacity)
}

spec fn class_capacity(class: Int) -> Int {
  opaque

  if 0 <= class <= 32 { 1 << class } else { 0 }
}

// The least power of two that holds this many fields.
pub spec fn capacity_for(size: Int) -> Int {
  opaque

  claim result >= size

  if 0 < size <= 1 << 32 { class_capacity(u32(size - 1).bit_width()) } else { size }
}

spec fn lent(starts: [Start], at: Int, size: Int) -> [Start] {
  updated(starts, at, Start { capacity: capacity_for(size), size })
}

spec fn unused(count: Int) -> [Start] {
  opaque

  claim result.size == max(count, 0)
  claim every start in result { start == Start {} }

  range_list(0, count).map(_ => Start {})
}

proof fn classes_differ(a: Int, b: Int) {
  about class_capacity(a), class_capacity(b)
  claim if 0 <= a < b <= 32 { class_capacity(a) < class_capacity(b) }
}

proof fn capacity_grows(size: u32) {
  claim if size > 0 {
    if (Int(size) & (Int(size) - 1)) != 0 {
      capacity_for(size + 1) == capacity_for(size)
    } else {
      capacity_for(size) == size and capacity_for(size + 1) == 2 * size
    }
  }
}

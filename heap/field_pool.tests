import random

test size_class {
  1           => 0
  2           => 1
  3           => 2
  4           => 2
  5           => 3
  0xffff_ffff => 32
}

test "a freed block is reused, and comes back empty" {
  var pool = FieldPool()
  first = try pool.allocate(4)
  pool.words.fill(7)
  pool.free(first)

  second = try pool.grow(try pool.allocate(3))
  expect second == first and pool.words.size == 4
  expect pool.fields(second).all(field => field == empty_field)
}

test "the last block grows in place, unless it can move to a free one" {
  var pool = FieldPool(), sizes = List<Int>()
  for _ in 0..8 {
    var block = Block {}
    for _ in 0..16 { block = try pool.grow(block) }
    pool.free(block)
    sizes.push(pool.words.size)
  }

  expect sizes == [16, 24, 28, 30, 31, 31, 31, 31]
}

test "a full pool refuses a block, and keeps the one that it couldn't grow" {
  var pool = FieldPool(max_size: 5)
  block = try pool.allocate(4)
  pool.words.fill(7)
  expect pool.allocate(2) is none and pool.grow(block) is none
  expect pool.fields(block) == [7, 7, 7, 7]
  expect pool.allocate(1) is not none
}

test "a block that 32 bits can't address is refused" {
  var pool = FieldPool()
  expect pool.allocate(each(0x8000_0001, 0xffff_ffff, 1 << 32, 1 << 56)) is none
}

test "a pool knows beforehand whether some blocks will all fit" (seed: u32) {
  var rng = random.new(seed), pool = FieldPool(max_size: u32(rng.below(200)))
  for _ in 0..20 {
    sizes = List.filled_by(rng.below(8), _ => u32(1 + rng.below(20)))
    will_fit = pool.can_allocate(sizes)
    blocks = sizes.filter_map(size => pool.allocate(size))
    expect will_fit == (blocks.size == sizes.size)
    for block in blocks { pool.free(block) }
  }
}

type Step = allocate(u8) | grow(u8) | free(u8)

test "no block disturbs another" (steps: List<Step>) {
  var pool = FieldPool(), blocks = List<Block>(), contents = List<List<u32>>()
  for stamp, step in steps {
    match step {
      :allocate(size) => {
        blocks.push(try pool.allocate(size % 10))
        contents.push(List.filled(size % 10, empty_field))
      }
      :grow(pick) => if blocks.size > 0 {
        at = Int(pick) % blocks.size
        blocks[at] = try pool.grow(blocks[at])
        expect replace(edit pool.words[blocks[at].end() - 1], u32(stamp)) == empty_field
        contents[at].push(u32(stamp))
      }
      :free(pick) => if blocks.size > 0 {
        at = Int(pick) % blocks.size
        pool.free(blocks.remove(at))
        contents.remove(at)
      }
    }

    for at, block in blocks { expect pool.fields(block) == contents[at] }
  }
}

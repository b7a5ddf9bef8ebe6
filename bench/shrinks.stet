// Shrinks a large heap, checks the results and the program's resident memory, and prints that and
// the times. It reads the memory from /proc.
//
// Its arguments are the name of a Load, and the size of its large ring.

import frozengraph { GraphHeap, Id, Root }
import io
import /test/support/chains { build_chain, set_next }
import /test/support/programs { WrongResult, check }

type Load =
  | rings
  | blocks
  | small_values
  | live_ring
  | rounds
  | unshrunk_rounds
  | reuse
  | unshrunk_reuse

data BadArguments {}

BadArguments is Shown {
  fn text(self) -> LogLine { "give the name of a load, and a positive integer" }
}

data Shrunk { slot_count: Int, bytes_before: Int, bytes_after: Int }

const megabyte = 1 << 20
const small_size = 1000

fn resident_bytes() -> Int {
  status = io.read("/proc/self/status").utf8_lossy()
  for line in status.lines() {
    if line.words().list() is ["VmRSS:", number, "kB"] and number.to_int() is some(size) {
      return size * 1024
    }
  }

  fail WrongResult { what: "the process's status has no VmRSS" }
}

fn shrink<T: Owned>(edit heap: GraphHeap<T>, title: Str) -> Shrunk {
  before = resident_bytes()
  started = Clock.monotonic()
  slot_count = heap.shrink()
  time = Clock.monotonic() - started
  after = resident_bytes()
  Console.print("{title}: {before / megabyte} MB to {after / megabyte} MB in {time.ms()} ms")
  check(heap.shrink() == 0, "{title}: a second shrink")
  Shrunk { slot_count, bytes_before: before, bytes_after: after }
}

// Each object's first field points at the next, and its others at base, if there is one.
fn frozen_ring<T: Owned + Copy>(
  edit heap: GraphHeap<T>,
  value: T,
  size: Size,
  field_count: Size = 1,
  base: Id<T>? = none,
) -> Root<T> {
  (root, last) = build_chain(edit heap, size, field_count, _ => value, base)
  set_next(edit heap, last, root.id)
  check(heap.freeze(root.id) == size, "objects frozen")
  root
}

// The second large ring is in slots that have come back.
fn run_rings(size: Size) {
  var heap = GraphHeap<Int>()
  small = frozen_ring(edit heap, 0, small_size)
  for title in ["a ring", "the same again"] {
    check(heap.release(frozen_ring(edit heap, 1, size)) == size, "{title}: objects freed")
    shrunk = shrink(edit heap, title)
    check(shrunk.slot_count == size, "{title}: slots given back")
    check(3 * shrunk.bytes_after < shrunk.bytes_before, "{title}: memory")
  }

  // If each of these copied what the heap remembers of the large ring, they'd take minutes.
  started = Clock.monotonic()
  for _ in 0..50_000 {
    heap.release(heap.allocate(2))
    check(heap.shrink() == 1, "a small shrink")
  }

  Console.print("50000 small shrinks after that: {(Clock.monotonic() - started).ms()} ms")
  check(heap.release(small) == small_size, "the small ring")
}

// Here the size is the number of fields in each ring.
fn run_blocks(size: Size) {
  var heap = GraphHeap<Int>()
  for class in 3..=10 {
    heap.release(frozen_ring(edit heap, 0, size >> class, field_count: 1 << class))
  }

  wide = heap.allocate(0, field_count: 2048)
  heap.set_field(wide.id, 2047, wide.id)
  shrunk = shrink(edit heap, "eight sizes of block")
  check(shrunk.bytes_before - shrunk.bytes_after >= 100 * megabyte, "memory")
  check(heap.field_count(wide.id) == 2048 and heap.field(wide.id, 2047) == wide.id, "the fields")
  check(heap.reference_count(wide.id) == 2, "the count")
}

// A Bool's slot is the smallest, so what the heap remembers of it is the largest share. The fields
// that leave the ring fill the scratch space of the release.
fn run_small_values(size: Size) {
  var heap = GraphHeap<Bool>()
  base = frozen_ring(edit heap, true, 1)
  heap.release(frozen_ring(edit heap, true, size, field_count: 4, base: base.id))
  shrunk = shrink(edit heap, "a ring of Bools")
  check(shrunk.slot_count == size, "slots given back")
  check(4 * shrunk.bytes_after < 30 * size, "a quarter of 30 bytes for each slot")
}

// A ring's objects are all open at once, which fills the scratch space of the freeze.
fn run_live_ring(size: Size) {
  var heap = GraphHeap<Int>()
  ring = frozen_ring(edit heap, 0, size)
  shrunk = shrink(edit heap, "a ring that's still alive")
  check(shrunk.slot_count == 0, "slots given back")
  check(shrunk.bytes_after < 41 * size, "under 4 bytes more than each object's 37")
  check(heap.release(ring) == size, "objects freed")
}

// Builds and frees a large ring again and again, beside a small one that stays. What the allocator
// keeps of each varies, so this only prints the memory.
fn run_rounds(edit heap: GraphHeap<Int>, size: Size, round_count: Int, does_shrink: Bool) {
  _ = frozen_ring(edit heap, 0, small_size)
  for round in 1..=round_count {
    heap.release(frozen_ring(edit heap, 1, size))
    before = resident_bytes()
    if does_shrink {
      check(heap.shrink() == size, "round {round}: slots given back")
    }

    Console.print("round {round}: {before / megabyte} MB to {resident_bytes() / megabyte} MB")
  }
}

// The rest of the program then needs memory. The last line is the resident megabytes.
fn run_reuse(edit heap: GraphHeap<Int>, size: Size, does_shrink: Bool) {
  run_rounds(edit heap, size, 20, does_shrink)
  lists = List.filled_by(100, at => List.filled(125_000, at + 1))
  Console.print("{resident_bytes() / megabyte}")
  check(lists.sum(list => list.sum()) == 5050 * 125_000 and heap.size == small_size, "what's kept")
}

pub fn run_load() {
  [name, number] = Env.args() else fail BadArguments {}
  load = Load.from_name("{name}") else fail BadArguments {}
  size = number.to_int() else fail BadArguments {}
  if size < 1 { fail BadArguments {} }

  var heap = GraphHeap<Int>()
  match load {
    :rings => run_rings(size)
    :blocks => run_blocks(size)
    :small_values => run_small_values(size)
    :live_ring => run_live_ring(size)
    :rounds | :unshrunk_rounds => run_rounds(edit heap, size, 60, does_shrink: load == :rounds)
    :reuse | :unshrunk_reuse => run_reuse(edit heap, size, does_shrink: load == :reuse)
  }
}

fn main() { run_load() }

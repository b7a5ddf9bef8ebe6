// Thaws and discards drafts of a small layer on a large base, checks the results and prints the
// times.
//
// Its one argument is the size of the base, which is a million by default.

import frozengraph { GraphHeap, Id }
import ./support/chains { chain, ring }
import ./support/programs { check, size_argument }

const layer_size = 200
const round_count = 10_000

// Returns how long that took for the thaw, and how long for the discard.
fn thaw_and_discard(
  edit heap: GraphHeap<Int>,
  top: Id<Int>,
  changing: Id<Int>,
  copy_count: Int,
) -> (Duration, Duration) {
  size = heap.size
  started = Clock.monotonic()
  (draft, copies) = heap.thaw(top, [changing])
  thawed = Clock.monotonic()
  check(copies.size == copy_count and heap.size == size + copy_count, "objects copied")
  check(heap.discard(draft) == copy_count and heap.size == size, "objects freed")
  (thawed - started, Clock.monotonic() - thawed)
}

// Cuts all the other copies off from top's, and then finishes one draft and gives up another.
fn end_cut_drafts(edit heap: GraphHeap<Int>, top: Id<Int>, changing: Id<Int>, copy_count: Int) {
  size = heap.size
  for is_finished in [true, false] {
    (draft, copies) = heap.thaw(top, [changing])
    check(copies.size == copy_count, "objects copied")
    for number in 0..heap.field_count(draft.id) { heap.set_field(draft.id, number, none) }

    started = Clock.monotonic()
    if is_finished {
      heap.freeze(draft.id)
      heap.discard_all([], copies)
      check(heap.size == size + 1 and heap.release(draft) == 1, "a finished draft")
    } else {
      heap.discard_all([draft], copies)
      check(heap.size == size, "a draft that was given up")
    }

    Console.print(
      "  ending a draft of it all that was cut: {(Clock.monotonic() - started).ms()} ms"
    )
  }
}

// The base is a ring, and the layer is a chain whose objects each point into it.
fn run(base_size: Size) {
  var heap = GraphHeap<Int>()
  (base, base_ids) = ring(edit heap, base_size)
  heap.freeze(base.id)
  (head, layer) = chain(edit heap, layer_size)
  for at, id in layer { heap.add_field(id, base_ids[at * base_size / layer_size]) }
  heap.freeze(head.id)

  // If these searched the base, they'd take minutes.
  started = Clock.monotonic()
  for _ in 0..round_count {
    _ = thaw_and_discard(edit heap, head.id, layer[layer_size - 1], layer_size)
  }

  Console.print("base of {base_size}")
  Console.print("  {round_count} drafts of the layer: {(Clock.monotonic() - started).ms()} ms")

  (thaw, discard) = thaw_and_discard(edit heap, head.id, base.id, layer_size + base_size)
  Console.print("  one draft of it all: thaw {thaw.ms()} ms, discard {discard.ms()} ms")
  check(heap.reference_count(base.id) == 1 + layer_size, "the base's count")

  // The copy of the ring survives while it's held, and can then be frozen and freed.
  (draft, copies) = heap.thaw(head.id, [base.id])
  held = heap.retain(copies[base_ids[base_size / 2]])
  check(heap.discard(draft) == layer_size, "objects freed above a held ring")
  check(heap.freeze(held.id) == base_size and heap.discard(held) == base_size, "the held ring")
  end_cut_drafts(edit heap, head.id, base.id, layer_size + base_size)
}

fn main() {
  size = size_argument("the size of the base")
  run(1000)
  run(size)
}

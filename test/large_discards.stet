// Gives up a large unfinished grammar, checks the result and the time, and prints that.
//
// Its one argument is the number of rules, which is a million by default.

import frozengraph { GraphHeap, Root }
import random
import ./support/programs { check, size_argument }

// Each rule points at the next, and at two random ones. Returns a root for each.
fn tangled_ring(edit heap: GraphHeap<Int>, size: Size) -> List<Root<Int>> {
  var roots = List<Root<Int>>(), rng = random.new(1)
  for value in 0..size { roots.push(heap.allocate(value)) }
  for at, root in roots {
    for target in [(at + 1) % size, rng.below(size), rng.below(size)] {
      heap.add_field(root.id, roots[target].id)
    }
  }

  roots
}

fn give_up_grammar(size: Size, time_limit: Duration) {
  var heap = GraphHeap<Int>()
  roots = tangled_ring(edit heap, size)
  started = Clock.monotonic()
  freed_count = heap.discard_all(roots)
  time = Clock.monotonic() - started
  Console.print("giving up {size} rules: {time.ms()} ms")
  check(freed_count == size and heap.size == 0, "objects freed")
  check(time < time_limit, "the time to give up {size} rules")
}

fn main() {
  size = size_argument("the number of rules")
  give_up_grammar(20_000, 1s)
  give_up_grammar(size, 10s * size.ceil_div(1_000_000))
}

// Compares the real heap with the plain one, on graphs that are too large for the model.
// support/twins.tests makes the calls.

import frozengraph { Root }
import ./support/twins { Twins }

test "grammars on top of a large one give the plain heap's results" {
  var twins = Twins(each(u32(1), u32(2))), kept = List<Root<Int>>()
  base = twins.grammar(10_000, 0)
  for _ in 0..20 {
    kept.push(twins.grammar(200, 10_000))
    if kept.size > 5 { twins.release(kept.remove(0)) }
  }

  twins.expect_agreement()
  twins.release(base)
  twins.expect_agreement()
  for root in take kept { twins.release(root) }
  expect twins.heap.size == 0
}

// A grammar in consecutive slots is freed all at once, but only if nothing else refers into it.
test "what's still held outlives its grammar" (seed: u32) {
  var twins = Twins(seed), held = List<Root<Int>>()
  base = twins.grammar(80, 0)
  for _ in 0..4 {
    top = twins.ids.size
    size = 60 + 20 * twins.rng.below(3)
    grammar = twins.grammar(size, 80)
    match twins.rng.below(4) {
      0 => held.push(twins.retain(top + twins.rng.below(size + 1)))
      1 => {
        held.push(twins.allocate(0))
        twins.add_field(twins.ids.size - 1, top + twins.rng.below(size + 1))
      }
      else => {}
    }

    twins.release(grammar)
    twins.expect_agreement()
  }

  held.push(twins.grammar(80, 80))
  twins.release(base)
  twins.expect_agreement()
  for root in take held { twins.release(root) }
  expect twins.heap.size == 0
}

// A freeze takes a long list of fields in pieces, and groups can merge between one and the next.
test "objects with many fields give the plain heap's results" (seed: u32) {
  var twins = Twins(seed)
  roots = List.filled_by(12, _ => twins.allocate(1 + twins.rng.below(200)))
  for _ in 0..twins.rng.below(40) {
    object = twins.rng.below(12)
    number = twins.rng.below(twins.plain.objects[object].fields.size)
    twins.set_field(object, number, twins.rng.below(12))
  }

  for object in 0..12 { twins.freeze(object) }
  twins.expect_agreement()
  for root in take roots { twins.release(root) }
  expect twins.heap.size == 0
}

test "long runs of random calls give the plain heap's results" (seed: u32) {
  var twins = Twins(seed), roots = List<Root<Int>>()
  roots.push(twins.allocate(0))

  // The calls past the first 20 kinds are all writes, so this sets how dense the graph is.
  kinds = 20 + (2 << twins.rng.below(7))
  for _ in 0..2000 {
    object = twins.pick()
    twins.expect_agreement_on(object)
    is_alive = twins.plain.objects[object].is_alive
    match twins.rng.below(kinds) {
      0..=7 => roots.push(twins.allocate(twins.rng.below(2) * twins.rng.below(10)))
      8..=16 => if roots.size > 0 {
        twins.release(roots.swap_remove(twins.rng.below(roots.size)))
      }
      17..=18 => if is_alive { roots.push(twins.retain(object)) }
      19 => if is_alive { twins.freeze(object) }
      else => if is_alive and not twins.plain.objects[object].is_frozen {
        twins.write_any_field(object)
      }
    }
  }

  twins.expect_agreement()
  for root in take roots { twins.release(root) }
  twins.expect_agreement()
  for object in 0..twins.ids.size {
    if twins.plain.objects[object].is_alive { twins.freeze(object) }
  }

  expect twins.heap.size == 0
}

// The sizes are on both sides of where a run is noted, and where a freeze counts as large.
test "graphs of many sizes in reused slots give the plain heap's results" (seed: u32) {
  is_shrinking = each(false, true)
  var twins = Twins(seed), roots = List<Root<Int>>()
  for _ in 0..6 {
    top = twins.ids.size
    roots.push(twins.tangle([3, 63, 64, 300, 1200][twins.rng.below(5)]))
    if twins.rng.below(5) > 0 { twins.freeze(top) }
    while roots.size > 0 and twins.rng.below(3) > 0 {
      twins.release(roots.swap_remove(twins.rng.below(roots.size)))
    }

    if is_shrinking { twins.heap.shrink() }
    twins.expect_agreement()
  }
}

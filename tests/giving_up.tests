// Giving up many roots together.

import frozengraph { GraphHeap, Root }
import random
import tasks
import ./support/panics { expect_panic_at_foreign_root }

test "roots that are given up together leave only what another root reaches" {
  var heap = GraphHeap<Text>()
  a = heap.allocate("a")
  b = heap.allocate("b")
  c = heap.allocate("c")
  d = heap.allocate("d")
  for (source, target) in [(a.id, b.id), (b.id, a.id), (b.id, c.id), (c.id, c.id), (d.id, d.id)] {
    heap.add_field(source, target)
  }

  other_a = heap.retain(a.id)
  other_c = heap.retain(c.id)
  expect heap.discard_all([a, other_a, b, d, c]) == 3
  expect heap.size == 1 and not heap.is_frozen(other_c.id) and heap.reference_count(other_c.id) == 2
  expect heap.discard_all([]) == 0 and heap.size == 1 and heap.reference_count(other_c.id) == 2
  expect heap.discard(other_c) == 1
}

test "giving up another heap's root among one's own panics" {
  position = each(0..=2)
  expect_panic_at_foreign_root(() => {
    var heap = GraphHeap<Int>(), other = GraphHeap<Int>()
    var roots: List<Root<Int>> = [heap.allocate(0), heap.allocate(1)]
    roots.insert(position, other.allocate(0))
    heap.discard_all(roots)
  })
}

// In a test, CPU time is counted in calls and loop passes, so it's the same on every machine. This
// much is about 140 of them.
const time_per_part = 1us

type RuleCount = Int where 100 <= it <= 1000
type LinkCount = Int where 0 <= it <= 6

// Each rule's links lead to the next `span` rules, or the span wraps around to make cycles.
data Shape { size: RuleCount, links: LinkCount, span: RuleCount, has_cycles: Bool, seed: u32 }

// Some rules have two roots, and some of the last are frozen. The roots are in any order.
fn build(edit heap: GraphHeap<Int>, shape: Shape) -> List<Root<Int>> {
  var roots = List<Root<Int>>(), rng = random.new(shape.seed)
  for value in 0..shape.size { roots.push(heap.allocate(value)) }
  for at in 0..shape.size {
    for _ in 0..shape.links {
      target = at + 1 + rng.below(shape.span)
      if shape.has_cycles or target < shape.size {
        heap.add_field(roots[at].id, roots[target % shape.size].id)
      }
    }

    if rng.below(4) == 0 { roots.push(heap.retain(roots[at].id)) }
    if at % 10 == 0 { end_turn() }
  }

  if rng.below(4) == 0 {
    heap.freeze(roots[shape.size - 1 - rng.below(shape.size / 2)].id)
  }

  rng.shuffle(edit roots)
  roots
}

fn end_turn() { _ = tasks.sleep(1ms) }

test "giving up a graph of any shape takes linear time, and leaves nothing" (shape: Shape) {
  time_limit = time_per_part * (shape.size * (2 + shape.links))
  tasks.isolated(limits: tasks.Limits { cpu: :per_slice(time_limit) }, () => {
    var heap = GraphHeap<Int>()
    roots = build(edit heap, shape)
    end_turn()

    expect heap.discard_all(roots) == shape.size and heap.size == 0
    end_turn()
  })
}

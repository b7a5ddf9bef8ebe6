// The load that the heap is tuned on. It freezes one large grammar, and then builds, freezes, reads
// and releases many small ones that point into it.
//
// Its arguments are the large grammar's size and the number of small grammars. It prints totals of
// the heap's answers, so that two builds can be compared, and logs how long each part took.

import frozengraph { GraphHeap, Id, Root }
import random { Rng }

const module_size = 20
const small_size = 200
const kept_count = 100

data Grammar { top: Root<Int>, rules: List<Id<Int>> }
data Totals { frozen: Int = 0, values: Int = 0, links: Int = 0, freed: Int = 0 }
data BadArguments {}

BadArguments is Shown {
  fn text(self) -> LogLine { "give two positive integers, or no arguments" }
}

// Each rule also gets a field into base, unless that's empty.
fn build(edit heap: GraphHeap<Int>, edit rng: Rng, size: Size, base: [Id<Int>]) -> Grammar {
  top = heap.allocate(-1)
  var rules = List<Id<Int>>()
  for number in 0..size {
    rule = heap.allocate(number)
    heap.add_field(top.id, rule.id)
    rules.push(rule.id)
    heap.release(rule)
  }

  for at, rule in rules {
    module_start = at - at % module_size
    for _ in 0..2 {
      heap.add_field(rule, rules[module_start + rng.below(min(module_size, size - module_start))])
    }

    if module_start > 0 { heap.add_field(rule, rules[rng.below(module_start)]) }
    if rng.below(100) == 0 { heap.add_field(rule, rules[rng.below(size)]) }
    if base.size > 0 { heap.add_field(rule, base[rng.below(base.size)]) }
  }

  Grammar { top, rules }
}

// The targets are stored, so that the compiler can't skip any of the work of reading them.
fn read_rules(heap: GraphHeap<Int>, rules: [Id<Int>], edit targets: List<Id<Int>>) -> Int {
  var sum = 0
  targets.clear()
  for rule in rules {
    sum += heap.value(rule)
    for number in 0..heap.field_count(rule) {
      if heap.field(rule, number) is some(target) { targets.push(target) }
    }
  }

  sum
}

fn positive(argument: Int?) -> Size {
  if argument is some(n) and n > 0 and Size.of(n) is some(size) { return size }
  fail BadArguments {}
}

fn main() {
  (large_size, small_count) = match Env.args() {
    [] => (2_000_000, 50_000)
    [size, count] => (positive(size.to_int()), positive(count.to_int()))
    else => fail BadArguments {}
  }

  started = Clock.monotonic()
  var heap = GraphHeap<Int>(), rng = random.new(1), totals = Totals {}
  large = build(edit heap, edit rng, large_size, [])
  built = Clock.monotonic()
  totals.frozen += heap.freeze(large.top.id)
  frozen = Clock.monotonic()

  var kept = Deque<Root<Int>>(), targets = List<Id<Int>>()
  for _ in 0..small_count {
    Grammar { top, rules } = build(edit heap, edit rng, small_size, large.rules)
    totals.frozen += heap.freeze(top.id)
    totals.values += read_rules(heap, rules, edit targets)
    totals.values += heap.value(targets[rng.below(targets.size)])
    totals.links += targets.size
    for _ in 0..small_size {
      root = heap.retain(rules[rng.below(rules.size)])
      totals.freed += heap.release(root)
    }

    kept.push_back(top)
    if kept.size > kept_count and kept.pop_front() is some(oldest) {
      totals.freed += heap.release(oldest)
    }
  }

  used = Clock.monotonic()
  counts = large.rules.first_items(1000).sum(rule => heap.reference_count(rule))
  while kept.pop_front() is some(top) { totals.freed += heap.release(top) }
  totals.freed += heap.release(take large.top)
  ended = Clock.monotonic()

  Console.print("{totals}, counts {counts}, left {heap.size}")
  Log.line("build {(built - started).ms()} ms, freeze {(frozen - built).ms()} ms")
  Log.line("small grammars {(used - frozen).ms()} ms, release {(ended - used).ms()} ms")
}

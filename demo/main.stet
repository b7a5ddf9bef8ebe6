// Freezes a recursive grammar for arithmetic, and then a grammar for statements that's built on it.

import frozengraph { GraphHeap, Id, Root }

// Adds a rule that only its parent refers to.
fn add_rule(edit heap: GraphHeap<Text>, parent: Id<Text>, name: Str) -> Id<Text> {
  rule = heap.allocate(name)
  id = rule.id
  heap.add_field(parent, id) catch refusal {
    heap.release(rule)  // Just dropping the root would leave the rule in the heap.
    fail refusal
  }

  heap.release(rule)
  id
}

// Both grammars close their cycles last. Until then, releasing the root frees all that was built.
fn build_arithmetic(edit heap: GraphHeap<Text>) -> Root<Text> {
  sum = heap.allocate("sum")
  {
    product = add_rule(edit heap, sum.id, "product")
    factor = add_rule(edit heap, product, "factor")
    _ = add_rule(edit heap, factor, "number")
    heap.add_field(factor, sum.id)  // A factor can be a sum in parentheses.
  } catch refusal {
    heap.release(sum)
    fail refusal
  }

  sum
}

fn build_statements(edit heap: GraphHeap<Text>, expression: Id<Text>) -> Root<Text> {
  block = heap.allocate("block")
  {
    statement = add_rule(edit heap, block.id, "statement")
    heap.add_field(statement, expression)
    heap.add_field(statement, block.id)
  } catch refusal {
    heap.release(block)
    fail refusal
  }

  block
}

// Prints each group that start reaches, with its count.
fn print_groups(heap: GraphHeap<Text>, start: Id<Text>) {
  var groups = Map<Id<Text>, List<Text>>()
  var seen = Set.of([start]), pending: List<Id<Text>> = [start]
  while pending.pop() is some(id) {
    groups.get_or_insert(heap.group_leader(id), []).push(heap.value(id))
    for number in 0..heap.field_count(id) {
      if heap.field(id, number) is some(target) and seen.add(target) { pending.push(target) }
    }
  }

  for leader, names in groups {
    Console.print("  count {heap.reference_count(leader)}: {names.join(", ")}")
  }
}

fn main() {
  var heap = GraphHeap<Text>()
  arithmetic = build_arithmetic(edit heap)
  Console.print("Froze {heap.freeze(arithmetic.id)} rules of arithmetic.")
  print_groups(heap, arithmetic.id)

  heap.set_value(arithmetic.id, "total") catch refusal {
    Console.print("Can't rename sum: {refusal}.")
  }

  statements = build_statements(edit heap, arithmetic.id)
  Console.print("Froze {heap.freeze(statements.id)} more for statements.")
  print_groups(heap, statements.id)

  Console.print("Releasing arithmetic freed {heap.release(arithmetic)} rules.")
  Console.print("Releasing statements freed {heap.release(statements)} rules.")
}

// Finds what some objects reach, without changing the graph.

import ./field_pool { empty_field }
import ./graph { Graph }

// Returns the starts, and all that they reach by way of objects that pass a test. The walk is
// breadth-first, so each object that isn't a start comes after one that points to it.
pub fn walk(graph: Graph, starts: [u32], passes: fn(u32) -> Bool) -> Set<u32> {
  var found = Set.of(starts), next = 0
  while next < found.size {
    for target in graph.fields(found.key_at(next)) {
      if target != empty_field and passes(target) { found.add(target) }
    }

    next += 1
  }

  found
}

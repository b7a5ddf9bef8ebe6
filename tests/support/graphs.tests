// Frozen graphs that the tests of several topics start from.

import frozengraph { GraphHeap, Id, Root }
import /heap/runs { min_run_size }
import /test/support/chains { chain }

// Builds and freezes a run in which each object points to the next, so each is its own group.
pub fn frozen_chain(
  edit heap: GraphHeap<Int>,
  field_count: Size = 1,
) -> (Root<Int>, List<Id<Int>>) {
  (root, ids) = chain(edit heap, min_run_size, field_count)
  heap.freeze(root.id)
  (root, ids)
}

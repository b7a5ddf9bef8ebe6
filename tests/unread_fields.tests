// Checks that a call doesn't read frozen objects' fields, by spoiling them first.

import frozengraph { GraphHeap, graph_of, spoil_fields }
import /test/support/chains { ring }
import ./support/graphs { frozen_chain }

test "a freeze neither follows nor changes a group that was already frozen" {
  var heap = GraphHeap<Int>()
  (base, base_ids) = ring(edit heap, 4)
  heap.freeze(base.id)
  spoil_fields(edit heap)

  (layer, layer_ids) = ring(edit heap, 2)
  for id in base_ids { heap.add_field(layer_ids[1], id) }
  graph_of(edit heap).count_deferred()
  base_headers = copy graph_of(heap).headers[..4]
  expect heap.freeze(layer.id) == 2 and heap.freeze(base.id) == 0
  expect graph_of(heap).headers[..4] == base_headers
  expect heap.reference_count(base.id) == 5
}

// The freezer reads a row in one way for a small graph and another for a large one.
test "no kind of freeze reads a frozen object's fields" {
  var heap = GraphHeap<Int>()
  (base, base_ids) = frozen_chain(edit heap, field_count: each(1, 5))
  spoil_fields(edit heap)

  size = each(2, 2000)
  (layer, layer_ids) = ring(edit heap, size)
  for at, id in base_ids { heap.add_field(layer_ids[size - 1 - at % size], id) }
  expect heap.freeze(layer.id) == size
  expect heap.reference_count(base.id) == 2 and heap.release(layer) == size
}

test "neither a thaw nor a discard reads the fields of an earlier freeze" {
  var heap = GraphHeap<Int>()
  (base, base_ids) = frozen_chain(edit heap, field_count: each(1, 5))
  spoil_fields(edit heap)

  (layer, layer_ids) = ring(edit heap, 3)
  for at, id in base_ids { heap.add_field(layer_ids[at % 3], id) }
  heap.freeze(layer.id)
  (draft, copies) = heap.thaw(layer.id, [layer_ids[2]])
  expect copies.size == 3 and heap.reference_count(base.id) == 3
  expect heap.discard(draft) == 3 and heap.discard(layer) == 3
}

test "giving up a frozen object's root with others doesn't read its fields" {
  var heap = GraphHeap<Int>()
  (base, _) = frozen_chain(edit heap, field_count: each(1, 5))
  spoil_fields(edit heap)

  (layer, _) = ring(edit heap, 3)
  heap.add_field(layer.id, base.id)
  expect heap.discard_all([heap.retain(base.id), layer]) == 3 and heap.reference_count(base.id) == 1
}

import ./heap/field_pool { FieldPool }
import ./heap/graph { last_generation }

test "an object holds a value and its fields" {
  var heap = GraphHeap<Text>()
  parent = heap.allocate("parent", field_count: 2)
  child = heap.allocate("child")
  heap.set_field(parent.id, 1, child.id)
  heap.add_field(parent.id, parent.id)
  heap.set_value(parent.id, "mother")
  heap.edit_value(child.id, (edit name) => name.add("ren"))

  expect heap.value(parent.id) == "mother" and heap.value(child.id) == "children"
  expect heap.field_count(parent.id) == 3 and heap.field(parent.id, 0) is none
  expect heap.field(parent.id, 1) == child.id and heap.field(parent.id, 2) == parent.id
}

test "a field that the object doesn't have is refused" {
  var heap = GraphHeap<Int>()
  object = heap.allocate(0, field_count: 3)
  number = each(-1, 3, Int.max_value(), Int.min_value())
  expect heap.field(object.id, number) fails :no_such_field
  expect heap.set_field(object.id, number, object.id) fails :no_such_field
  expect heap.reference_count(object.id) == 1
}

test "a field can skip to an object that only its old target kept alive" {
  var heap = GraphHeap<Int>()
  head = heap.allocate(0)
  middle = heap.allocate(1)
  tail = heap.allocate(2)
  tail_id = tail.id
  heap.add_field(head.id, middle.id)
  heap.add_field(middle.id, tail.id)
  expect heap.release(middle) == 0 and heap.release(tail) == 0

  heap.set_field(head.id, 0, tail_id)
  expect heap.size == 2 and heap.reference_count(tail_id) == 1
  expect heap.release(head) == 2
  expect heap.values.all(value => value is none)
}

test "a freed object isn't mistaken for the one that takes its slot" {
  var heap = GraphHeap<Int>()
  first = heap.allocate(1)
  stale = first.id
  heap.release(first)

  second = heap.allocate(2)
  expect second.id.index == stale.index and not heap.has(stale)
  expect heap.value(stale) fails :freed
  expect heap.add_field(second.id, stale) fails :freed
  expect heap.field_count(second.id) == 0
}

// No test could reuse a slot 2^32 times, so this starts just short of that.
test "a slot is retired before its generation can wrap around" {
  var heap = GraphHeap<Int>()
  heap.release(heap.allocate(0))
  heap.graph.headers[0].generation = last_generation - 1
  expect heap.release(heap.allocate(1)) == 1
  expect heap.allocate(2).id.index == 1
}

test "a full heap refuses to grow, until something is freed" {
  var heap = GraphHeap<Int>()
  heap.graph = Graph { max_slots: 2, pool: FieldPool(max_size: 2) }
  first = heap.allocate(1, field_count: 2)
  expect heap.allocate(2, field_count: 1) fails :full

  second = heap.allocate(2)
  expect heap.allocate(3) fails :full
  expect heap.add_field(first.id, second.id) fails :full
  expect heap.size == 2 and heap.reference_count(second.id) == 1

  heap.release(first)
  expect heap.allocate(3, field_count: 2) succeeds
}

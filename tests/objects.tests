// Allocating objects, and reading and writing their values and fields.

import frozengraph { GraphHeap, has_dropped_every_value }
import ./support/tickets { Ticket }

test "an object holds a value and its fields" {
  var heap = GraphHeap<Text>()
  parent = heap.allocate("parent", field_count: 2)
  child = heap.allocate("child")
  heap.set_field(parent.id, 1, child.id)
  heap.add_field(parent.id, parent.id)
  heap.set_value(parent.id, "mother")
  heap.edit_value(child.id, (edit name) => name.add("ren"))

  expect heap.value(parent.id) == "mother" and heap.value(child.id) == "children"
  expect heap.field_count(parent.id) == 3 and heap.field(parent.id, 0) is none
  expect heap.field(parent.id, 1) == child.id and heap.field(parent.id, 2) == parent.id
}

// A vacant slot's value is none too, and the proofs are only checked for Int.
test "a value can itself be none" {
  var heap = GraphHeap<Text?>()
  if each(false, true) { heap.release(heap.allocate("earlier")) }
  object = heap.allocate(none)
  expect heap.value(object.id) is none

  heap.edit_value(object.id, (edit value) => { value = "edited" })
  expect heap.value(object.id) == "edited"

  heap.set_value(object.id, none)
  expect heap.value(object.id) is none and heap.release(object) == 1
}

test "a heap whose values can't be copied offers all but thaw" {
  var heap = GraphHeap<Ticket>()
  ticket = heap.allocate(Ticket { number: 1 })
  heap.add_field(ticket.id, ticket.id)
  expect heap.value(ticket.id).number == 1
  if each(false, true) { heap.freeze(ticket.id) }
  expect heap.discard(ticket) == 1
}

test "a field that the object doesn't have is refused" {
  var heap = GraphHeap<Int>()
  object = heap.allocate(0, field_count: 3)
  number = each(-1, 3, Int.max_value(), Int.min_value())
  expect heap.field(object.id, number) fails :no_such_field
  expect heap.set_field(object.id, number, object.id) fails :no_such_field
  expect heap.reference_count(object.id) == 1
}

test "a field can skip to an object that only its old target kept alive" {
  var heap = GraphHeap<Int>()
  head = heap.allocate(0)
  middle = heap.allocate(1)
  tail = heap.allocate(2)
  tail_id = tail.id
  heap.add_field(head.id, middle.id)
  heap.add_field(middle.id, tail.id)
  expect heap.release(middle) == 0 and heap.release(tail) == 0

  heap.set_field(head.id, 0, tail_id)
  expect heap.size == 2 and heap.reference_count(tail_id) == 1
  expect heap.release(head) == 2
  expect has_dropped_every_value(heap)
}

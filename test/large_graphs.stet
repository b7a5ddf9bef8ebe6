// Builds, freezes and frees large graphs of awkward shapes, checks the results and prints the
// times. Recursion would overflow the stack here, and quadratic work would never finish.
//
// Its one argument is the number of objects, which is a million by default.

import frozengraph { GraphHeap, Id, Root }
import random
import ./support/programs { check, size_argument }

type Shape = chain | ring | two_way_list | star | small_cycles | random_tangle

const small_cycle_size = 4

// Links the objects so that the first reaches all the others.
fn link(edit heap: GraphHeap<Int>, ids: [Id<Int>], shape: Shape) {
  var rng = random.new(1)
  for at, id in ids {
    if at > 0 {
      heap.add_field(ids[if shape == :star { 0 } else { at - 1 }], id)
    }

    match shape {
      :chain => {}
      :ring => if at == ids.size - 1 { heap.add_field(id, ids[0]) }
      :two_way_list => if at > 0 { heap.add_field(id, ids[at - 1]) }
      :star => heap.add_field(id, ids[0])
      :small_cycles => heap.add_field(id, ids[at - at % small_cycle_size])
      :random_tangle => {
        for _ in 0..3 { heap.add_field(id, ids[rng.below(ids.size)]) }
        if at == ids.size - 1 { heap.add_field(id, ids[0]) }
      }
    }
  }
}

fn group_count(shape: Shape, size: Size) -> Int {
  match shape {
    :chain => size
    :small_cycles => size.ceil_div(small_cycle_size)
    :ring | :two_way_list | :star | :random_tangle => 1
  }
}

// A graph that's released by its own root is freed in slot order. One that's released through
// another object is freed by following its fields.
fn run_shape(shape: Shape, size: Size, has_holder: Bool) {
  started = Clock.monotonic()
  var heap = GraphHeap<Int>()
  var roots = List.filled_by(size, n => heap.allocate(n))
  ids = roots.map(root => root.id)
  link(edit heap, ids, shape)
  var first = roots.swap_remove(0)
  for root in take roots { heap.release(root) }

  built = Clock.monotonic()
  check(heap.freeze(first.id) == size, "{shape}: objects frozen")
  frozen = Clock.monotonic()

  leader_count = ids.count(id => heap.group_leader(id) == id)
  check(leader_count == group_count(shape, size), "{shape}: groups")
  check(ids.all(id => heap.reference_count(id) == 1), "{shape}: counts")

  if has_holder {
    holder = heap.allocate(-1)
    heap.add_field(holder.id, first.id)
    heap.release(replace(edit first, holder))
  }

  checked = Clock.monotonic()
  check(heap.release(first) == size + Int(has_holder) and heap.size == 0, "{shape}: objects freed")
  freed = Clock.monotonic()

  times = [built - started, frozen - built, freed - checked].map(time => column(time, size))
  Console.print(shape.name.pad_end(14) + times.join(""))
}

// Freezes one object at a time, each on top of all those before it.
fn run_layers(size: Size) {
  started = Clock.monotonic()
  var heap = GraphHeap<Int>()
  var top: Root<Int> = heap.allocate(0)
  heap.freeze(top.id)
  for n in 1..size {
    layer = heap.allocate(n, field_count: 2)
    heap.set_field(layer.id, 0, layer.id)
    heap.set_field(layer.id, 1, top.id)
    check(heap.freeze(layer.id) == 1, "layers: objects frozen")
    heap.release(replace(edit top, layer))
  }

  check(heap.release(top) == size, "layers: objects freed")
  Console.print("layers, in all{column(Clock.monotonic() - started, size)}")
}

fn column(time: Duration, size: Size) -> Text {
  (time.float_seconds() * 1e9 / F64(size)).to_fixed(1).pad_start(8)
}

fn main() {
  size = size_argument("the number of objects")
  Console.print("ns per object    build  freeze    free")
  for shape in Shape.all { run_shape(shape, size, has_holder: false) }
  run_layers(size)

  Console.print("released through another object")
  for shape in Shape.all { run_shape(shape, size, has_holder: true) }
}

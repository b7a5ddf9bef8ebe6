// Finds the mutable objects that only one root needs, and breaks their cycles, so that releasing
// that root frees them by counting alone.
//
// If an object's count is more than the root and the objects that it reaches account for, something
// else holds it. That object and all that it reaches are needed, and the rest is garbage. A frozen
// object never points to a mutable one, so none has to be read.

import ./field_pool { empty_field }
import ./graph { Graph }
import ./walk { walk }

pub type Garbage {
  // The mutable objects that the root reaches, in the order that a walk found them.
  reached: Set<u32>,
  // Those that aren't garbage.
  needed: Set<u32>,
}

// `start` is the root's object, which is mutable. No reference may be waiting to be counted.
pub fn Garbage.find(graph: Graph, start: u32) -> Garbage {
  reached = mutable_reach(graph, [start])
  needed = mutable_reach(graph, held_from_outside(graph, reached))
  Garbage { reached, needed }
}

fn mutable_reach(graph: Graph, starts: [u32]) -> Set<u32> {
  walk(graph, starts, target => not graph.headers[target].is_frozen())
}

// Returns the objects that have a reference besides one another's fields and the first one's root.
fn held_from_outside(graph: Graph, reached: Set<u32>) -> List<u32> {
  var counts = List.filled_by(reached.size, at => graph.count(reached.key_at(at)))
  counts[0] -= 1
  for at in 0..reached.size {
    for target in graph.fields(reached.key_at(at)) {
      if reached.position(target) is some(position) { counts[position] -= 1 }
    }
  }

  var held = List<u32>()
  for at, count in counts {
    if count > 0 { held.push(reached.key_at(at)) }
  }

  held
}

// Empties each field of the garbage that doesn't lead forward in the walk's order, as every cycle
// has one. That frees nothing, since the walk first found each object by a field that does.
pub fn Garbage.break_cycles(self, edit graph: Graph) {
  for at in 0..@reached.size {
    object = @reached.key_at(at)
    if @needed.has(object) { continue }

    for number in 0..graph.fields(object).size {
      if @reached.position(graph.fields(object)[number]) is some(position) and position <= at {
        empty_shared_field(edit graph, object, number)
      }
    }
  }
}

fn empty_shared_field(edit graph: Graph, object: u32, number: Int) {
  target = graph.replace_field(object, number, empty_field)
  if not graph.release_if_shared(target) { panic("the target has another reference") }
}

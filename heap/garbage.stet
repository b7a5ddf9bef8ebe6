// Finds the mutable objects that only some given roots need, and breaks their cycles, so that
// releasing those roots frees them by counting alone.
//
// If an object's count is more than the roots and the objects that they reach account for,
// something else holds it. That object and all that it reaches are needed, and the rest is garbage.
// A frozen object never points to a mutable one, so none has to be read.

part proofs/garbage_found, proofs/garbage_freed

import ./field_pool { empty_field }
import ./graph { Graph }
import ./proofs/changes { field_replaced, roots_removed }
import ./proofs/lifetimes {
  is_needed_apart_from, just_the_needed_survive, keeps_unreached, need_passes_on,
}
import ./proofs/lists { added, updated }
import ./proofs/model { Model, Reference, program, same_items, those }
import ./proofs/reach { paths_kept, paths_stay_in, reaches_further, reaches_itself }
import ./walk { are_reached, is_in, walk }

pub type Garbage {
  // The mutable objects that the roots reach, in the order that a walk found them.
  reached: Set<u32>,
  // Those that aren't garbage.
  needed: Set<u32>,
}

// `starts` has each root's object. No reference may be waiting to be counted.
pub fn Garbage.find(graph: Graph, starts: [u32]) -> Garbage {
  spec released = graph.model().without_roots(starts)
  spec is_ready = can_discard(graph, starts)

  claim if is_ready { result.is_exact(released, starts) }

  reached = mutable_reach(graph, starts)
  held = held_from_outside(graph, reached, starts)
  needed = mutable_reach(graph, held)
  proof if is_ready {
    roots_removed(graph.model(), starts)

    // Both walks would have found the same without the roots.
    reach_outlasts_roots(graph.model(), starts, starts, reached)
    reach_outlasts_roots(graph.model(), starts, held, needed)
    garbage_found(Garbage { reached, needed }, released, starts, held)
  }

  Garbage { reached, needed }
}

fn mutable_reach(graph: Graph, starts: [u32]) -> Set<u32> {
  claim if graph.is_well_formed() and every start in starts { graph.model().is_alive(start) } {
    is_mutable_reach(graph.model(), starts, result)
  }

  walk(graph, starts, target => not graph.headers[target].is_frozen())
}

// Returns the objects that have a reference besides one another's fields and the starts' roots.
fn held_from_outside(graph: Graph, reached: Set<u32>, starts: [u32]) -> List<u32> {
  spec released = graph.model().without_roots(starts)
  spec is_ready = can_discard(graph, starts)
    and every object in reached { graph.model().is_mutable(object) }

  claim if is_ready {
    every object: u32 {
      result.has(object) == (reached.has(object) and is_held(released, reached, object))
    }
  }

  var counts = List<Int>()
  for object in reached { counts.push(graph.count(object)) }
  for at, start in starts {
    invariant if is_ready { leave_out(counts, graph.model(), reached, starts[..at]) }

    if reached.position(start) is some(position) { counts[position] -= 1 }
  }

  proof if is_ready { count_begun(graph.model(), reached, starts, counts) }

  for at in 0..reached.size {
    invariant if is_ready { are_unmet(counts, released, reached, at, 0) }

    for number, target in graph.fields(reached.key_at(at)) {
      invariant if is_ready { are_unmet(counts, released, reached, at, number) }

      proof if is_ready { field_met(counts, released, reached, at, number) }
      if reached.position(target) is some(position) { counts[position] -= 1 }
    }

    proof if is_ready { object_met(counts, released, reached, at) }
  }

  proof if is_ready { count_ended(counts, released, reached) }
  var held = List<u32>()
  for at, count in counts {
    invariant if is_ready {
      every object: u32 {
        held.has(object) == (reached.position(object) is some(n) and n < at and counts[n] > 0)
      }
    }

    if count > 0 { held.push(reached.key_at(at)) }
  }

  held
}

// Empties each field of the garbage that doesn't lead forward in the walk's order, as every cycle
// has one. That frees nothing, since the walk began at each object that it didn't find by a field
// that does, and those have roots.
pub fn Garbage.break_cycles(self, edit graph: Graph) {
  spec before = (old graph).model()
  spec is_ready = (old graph).is_valid([])
    and every object in @reached { before.is_mutable(object) }

  claim if is_ready {
    graph.is_valid([]) and @has_broken(graph.model(), before, @reached.size)
  }

  for at in 0..@reached.size {
    invariant if is_ready {
      graph.is_valid([]) and @has_broken(graph.model(), before, at)
    }

    object = @reached.key_at(at)
    if not @needed.has(object) { @empty_backward_fields(edit graph, object, at) }
  }
}

fn Garbage.empty_backward_fields(self, edit graph: Graph, object: u32, at: Int) {
  spec before = (old graph).model()
  spec is_ready = (old graph).is_valid([]) and before.is_mutable(object)

  claim if is_ready {
    graph.is_valid([])
      and graph.model() == before.with_fields(object, graph.model().fields(object))
      and @keeps_only_forward(graph.model().fields(object), before.fields(object), at)
  }

  for number in 0..graph.fields(object).size {
    spec fields = graph.model().fields(object)

    invariant if is_ready {
      graph.is_valid([])
        and graph.model() == before.with_fields(object, fields)
        and fields.size == before.fields(object).size
        and fields[number..] == before.fields(object)[number..]
        and @keeps_only_forward(fields[..number], before.fields(object)[..number], at)
    }

    if @reached.position(graph.fields(object)[number]) is some(position) and position <= at {
      empty_shared_field(edit graph, object, number)
    }
  }
}

fn empty_shared_field(edit graph: Graph, object: u32, number: Int) {
  spec before = (old graph).model()
  spec fields = before.fields(object)
  spec is_ready =
    (old graph).is_valid([]) and before.is_mutable(object) and 0 <= number < fields.size

  claim if is_ready {
    graph.is_valid([])
      and graph.model() == before.with_fields(object, updated(fields, number, empty_field))
  }

  target = graph.replace_field(object, number, empty_field)
  proof if is_ready {
    field_replaced(before, graph.counts(), object, number, empty_field)
  }

  if not graph.release_if_shared(target) { panic("the target has another reference") }
}

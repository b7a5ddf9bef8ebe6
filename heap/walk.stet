// Finds what some objects reach, without changing the graph.

import ./field_pool { empty_field }
import ./graph { Graph }
import ./proofs/model { Model }
import ./proofs/reach { reaches_further, reaches_itself }

// Returns the starts and all that they reach, going only by objects that pass a test. The walk is
// breadth-first, so each object that isn't a start comes after one that points to it.
pub fn walk(graph: Graph, starts: [u32], passes: fn(u32) -> Bool) -> Set<u32> {
  spec model = graph.model()
  spec is_ready = graph.is_well_formed() and every start in starts { model.is_alive(start) }

  claim if starts.size > 0 and passes(starts[0]) { result.position(starts[0]) == 0 }
  claim every start in starts { result.has(start) or not passes(start) }
  claim every object in result { passes(object) }
  claim if is_ready { are_reached(model, starts, result) }
  claim if is_ready {
    every object in result {
      every target in model.fields(object) {
        target == empty_field or result.has(target) or not passes(target)
      }
    }
  }

  var found = Set<u32>(), next = 0
  for at, start in starts {
    invariant if at == 0 {
      found.size == 0
    } else if passes(starts[0]) {
      found.position(starts[0]) == 0
    }

    invariant every object: u32 {
      found.has(object) == (starts[..at].has(object) and passes(object))
    }

    if passes(start) { found.add(start) }
  }

  prove every start in starts { model.reaches(start, start) } by { reaches_itself(model, start) }
  while next < found.size {
    invariant 0 <= next <= found.size
    invariant if starts.size > 0 and passes(starts[0]) { found.position(starts[0]) == 0 }
    invariant every start in starts { found.has(start) or not passes(start) }
    invariant every object in found { passes(object) }
    invariant if is_ready { are_reached(model, starts, found) }
    invariant if is_ready {
      every at in 0..next {
        every target in model.fields(found.key_at(at)) {
          target == empty_field or found.has(target) or not passes(target)
        }
      }
    }

    source = found.key_at(next)
    spec earlier = found
    for number, target in graph.fields(source) {
      invariant extends(found, earlier)
      invariant every object in found { passes(object) }
      invariant if is_ready { are_reached(model, starts, found) }
      invariant if is_ready {
        every done in model.fields(source)[..number] {
          done == empty_field or found.has(done) or not passes(done)
        }
      }

      if target != empty_field and passes(target) {
        proof if is_ready { target_reached(model, starts, source, target) }
        found.add(target)
      }
    }

    next += 1
  }

  found
}

pub spec fn is_in(objects: Set<u32>, object: Int) -> Bool {
  u32.of(object) is some(index) and objects.has(index)
}

// Each of these objects is alive, and some start reaches it.
pub spec fn are_reached(model: Model, starts: [u32], objects: Set<u32>) -> Bool {
  every object in objects { is_reached(model, starts, object) }
}

spec fn is_reached(model: Model, starts: [u32], object: u32) -> Bool {
  model.is_alive(object) and any start in starts { model.reaches(start, object) }
}

spec fn extends(objects: Set<u32>, earlier: Set<u32>) -> Bool {
  objects.size >= earlier.size
    and (every at in 0..earlier.size { objects.key_at(at) == earlier.key_at(at) })
    and every object in earlier { objects.position(object) == earlier.position(object) }
}

proof fn target_reached(model: Model, starts: [u32], source: u32, target: u32) {
  require model.is_sound(), is_reached(model, starts, source), model.points_to(source, target)

  claim is_reached(model, starts, target)

  prove every start in starts {
    if model.reaches(start, source) { model.reaches(start, target) }
  } by {
    reaches_further(model, start, source, target)
  }
}

// Works out which frozen objects a draft has to copy.
//
// Fields only lead one way, so a walk first finds what the top reaches. Its fields are then turned
// around, and followed back from the objects that are to change.

part proofs/originals_found

import ./field_pool { empty_field }
import ./freeze_order { FreezeOrder }
import ./graph { Graph }
import ./proofs/lists { is_distinct }
import ./proofs/model { Model }
import ./proofs/reach { last_step, paths_stay_in, reaches_further, reaches_through }
import ./walk { are_reached, is_in, walk }

// Returns the objects that top reaches and that reach a listed one, starting with top, which has to
// be listed too. Returns none if top doesn't reach them all.
pub fn find_originals(graph: Graph, order: FreezeOrder, top: u32, listed: [u32]) -> List<u32>? {
  spec model = graph.model()
  spec is_ready = graph.is_well_formed()
    and order.is_valid(model)
    and listed.has(top)
    and every object in listed { model.is_frozen(object) }

  claim if is_ready {
    (result is not none) == every object in listed { model.reaches(top, object) }
  }

  claim if is_ready and result is some(originals) { are_originals(originals, model, top, listed) }

  var earliest = order.numbers[top]
  for object in listed { earliest = min(earliest, order.numbers[object]) }
  reached = walk(graph, [top], target => order.numbers[target] >= earliest)
  proof if is_ready {
    nothing_is_missed(model, order, top, listed, earliest, reached)
  }

  var ends = List<Int>()
  for at, object in listed {
    invariant are_positions(ends, listed[..at], reached)

    ends.push(try reached.position(object))
  }

  sources = sources_within(graph, reached)
  spec ancestors = ancestors_within(model, listed, reached)
  proof if is_ready { ancestors_are_closed(model, listed, reached, sources, ends) }
  is_original = mark_ancestors(sources, ends, proof_only(ancestors))
  proof if is_ready {
    marks_are_exact(model, top, listed, reached, sources, ends, is_original)
  }

  var originals = List<u32>()
  for at in 0..reached.size {
    invariant is_distinct(originals)
    invariant if is_ready {
      originals.first() == if at > 0 { some(top) } else { none }
    }

    invariant every object: u32 {
      originals.has(object) == (reached.position(object) is some(n) and n < at and is_original[n])
    }

    if is_original[at] { originals.push(reached.key_at(at)) }
  }

  originals
}

// For each of these objects, lists the ones that point to it. All are known by their positions.
fn sources_within(graph: Graph, objects: Set<u32>) -> List<List<Int>> {
  spec model = graph.model()
  spec is_ready = graph.is_well_formed() and every object in objects { model.is_alive(object) }

  claim if is_ready { lists_sources(result, model, objects, objects.size, []) }

  var sources = List.filled(objects.size, List<Int>())
  for at in 0..objects.size {
    invariant if is_ready { lists_sources(sources, model, objects, at, []) }

    targets = graph.fields(objects.key_at(at))
    for number, target in targets {
      invariant if is_ready {
        lists_sources(sources, model, objects, at, targets[..number])
      }

      if objects.position(target) is some(position) { sources[position].push(at) }
    }
  }

  sources
}

// Marks the ends, and the sources of each position that's marked. So it marks no more than any
// `bound` that does the same.
fn mark_ancestors(sources: [List<Int>], ends: [Int], bound: ProofOnly<List<Bool>>) -> List<Bool> {
  spec is_bound = marks_all(bound, sources, ends, [])

  claim marks_all(result, sources, ends, [])
  claim if is_bound {
    every at, is_marked in result { bound[at] or not is_marked }
  }

  var is_marked = List.filled(sources.size, false), pending = copy ends
  while pending.pop() is some(at) {
    invariant marks_all(is_marked, sources, ends, pending)

    // Nothing outside the bound is ever pending, and so nothing there is marked.
    invariant if is_bound {
      (every other in pending { bound.get(other) == true })
        and every other, mark in is_marked { bound[other] or not mark }
    }

    if is_marked[at] { continue }
    is_marked[at] = true
    pending.extend(sources[at])
  }

  is_marked
}

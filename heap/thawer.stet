// Works out which frozen objects a draft has to copy.
//
// Fields only lead one way, so a walk first finds what the top reaches. Its fields are then turned
// around, and followed back from the objects that are to change.

import ./freeze_order { FreezeOrder }
import ./graph { Graph }
import ./walk { walk }

// Returns the objects that top reaches and that reach a listed one, starting with top, which has to
// be listed too. Returns none if top doesn't reach them all.
pub fn find_originals(graph: Graph, order: FreezeOrder, top: u32, listed: [u32]) -> List<u32>? {
  var earliest = order.numbers[top]
  for object in listed { earliest = min(earliest, order.numbers[object]) }
  reached = walk(graph, [top], target => order.numbers[target] >= earliest)

  var ends = List<Int>()
  for object in listed { ends.push(try reached.position(object)) }
  is_copied = mark_ancestors(sources_within(graph, reached), ends)

  var originals = List<u32>()
  for at in 0..reached.size {
    if is_copied[at] { originals.push(reached.key_at(at)) }
  }

  originals
}

// For each of these objects, lists the ones that point to it. All are known by their positions.
fn sources_within(graph: Graph, objects: Set<u32>) -> List<List<Int>> {
  var sources = List.filled(objects.size, List<Int>())
  for at in 0..objects.size {
    for target in graph.fields(objects.key_at(at)) {
      if objects.position(target) is some(position) { sources[position].push(at) }
    }
  }

  sources
}

// Marks the ends, and the sources of each position that's marked.
fn mark_ancestors(sources: [List<Int>], take ends: List<Int>) -> List<Bool> {
  var is_marked = List.filled(sources.size, false), pending = ends
  while pending.pop() is some(at) {
    if is_marked[at] { continue }
    is_marked[at] = true
    pending.extend(sources[at])
  }

  is_marked
}

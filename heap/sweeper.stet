// Frees a group whose last reference has gone, and then each group that this leaves with none.
//
// A group's count stays at 1 once its last reference has been released. Any later field that leads
// to it then lies inside the group, and frees its target. Each member reaches all the others by
// such fields, which is why a group needs no list of them.

import ./field_pool { empty_field }
import ./graph { Graph }
import ./header { last_generation, pooled }

// A target that's this many slots from its source is unlikely to be in the cache.
const far_distance = 1024

// How many far targets are left to load before any of them is released.
const far_batch_size = 256

// How many objects ahead a walk starts to load what it will need.
const prefetch_distance = 16

// The list is empty between calls. It's kept so that a small release needn't allocate.
pub type Sweeper { far_targets: List<u32> }

pub fn Sweeper.new() -> Sweeper { Sweeper { far_targets: [] } }

// Removes one reference to an object, and frees whatever that leaves with none. Calls on_free for
// each object that it frees, and returns how many there were.
// The end of the vacant list doubles as the work queue, so a long chain needs no recursion.
pub fn Sweeper.release(edit self, edit graph: Graph, start: u32, on_free: fn(u32)) -> Int {
  graph.count_deferred()
  queue_start = graph.vacant.size
  release_now(edit graph, start)

  var next = queue_start, has_worn_out_slot = false
  while next < graph.vacant.size {
    index = graph.vacant[next]
    next += 1
    if graph.vacant.get(next + prefetch_distance) is some(later) {
      graph.headers.prefetch(later)
      graph.rows.prefetch(later)
    }

    if graph.headers[index].size() == pooled {
      release_pooled_fields(edit graph, index)
    } else {
      row = copy graph.rows[index]
      @release_field(edit graph, index, row[0])
      @release_field(edit graph, index, row[1])
      @release_field(edit graph, index, row[2])
      @release_field(edit graph, index, row[3])
    }

    on_free(index)
    generation = graph.headers[index].generation()
    if generation == 0 { graph.originals.remove(index) }
    if generation == last_generation { has_worn_out_slot = true }
    if next == graph.vacant.size or @far_targets.size >= far_batch_size {
      for target in @far_targets { release_now(edit graph, target) }
      @far_targets.clear()
    }
  }

  if has_worn_out_slot {
    graph.vacant.retain(index => graph.headers[index].generation() < last_generation)
  }

  next - queue_start
}

inline fn Sweeper.release_field(edit self, edit graph: Graph, source: u32, target: u32) {
  if target == empty_field { return }
  if -far_distance < Int(target) - source < far_distance { return release_now(edit graph, target) }

  graph.headers.prefetch(target)
  @far_targets.push(target)
}

fn release_pooled_fields(edit graph: Graph, index: u32) {
  block = graph.block(index)
  for at in block.start..block.end() {
    if block.end() - at > prefetch_distance {
      graph.headers.prefetch(graph.pool.words[at + prefetch_distance])
    }

    target = graph.pool.words[at]
    if target != empty_field { release_now(edit graph, target) }
  }

  graph.pool.free(block)
}

inline fn release_now(edit graph: Graph, target: u32) {
  if graph.release_if_shared(target) or graph.headers[target].is_vacant() { return }
  graph.headers[target].vacate()
  graph.vacant.push(target)
}

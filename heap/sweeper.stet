// Frees a group whose last reference has gone, and then each group that this leaves with none.
//
// A group's count stays at 1 once its last reference has been released. Any later field that leads
// to it then lies inside the group, and frees its target. Each member reaches all the others by
// such fields, which is why a group needs no list of them.

import ./field_pool { empty_field }
import ./graph { Graph }
import ./header { last_generation, pooled, row_size }
import ./runs { Runs }

// A target that's this many slots from its source is unlikely to be in the cache.
const far_distance = 1024

// Far targets are released about this many at a time, so that the waits for their headers overlap.
const far_batch_size = 256

// How many objects ahead a walk starts to load what it will need.
const prefetch_distance = 32

// The list is empty between calls. It's kept so that a small release needn't allocate.
pub type Sweeper { far_targets: List<u32> }

pub fn Sweeper.new() -> Sweeper { Sweeper { far_targets: [] } }

// Removes one reference to an object, and frees whatever that leaves with none. Calls on_free for
// each object that it frees, and returns how many there were.
// The end of the vacant list doubles as the work queue, so a long chain needs no recursion.
pub fn Sweeper.release(
  edit self,
  edit graph: Graph,
  runs: Runs,
  start: u32,
  on_free: fn(u32),
) -> Int {
  graph.count_deferred()
  if graph.release_if_shared(start) { return 0 }

  first_freed = graph.vacant.size
  var next = first_freed, has_worn_out_slot = false
  if runs.find(graph, start) is some(run) and run.has_one_reference(graph, edit @far_targets) {
    // In this order, the next objects get consecutive slots too.
    for index in reverse run.first..run.end {
      vacate(edit graph, index)
      has_worn_out_slot |= clear_slot(edit graph, index)
      on_free(index)
    }

    next = graph.vacant.size
    @release_far_targets(edit graph)
  } else {
    vacate(edit graph, start)
  }

  while next < graph.vacant.size {
    index = graph.vacant[next]
    next += 1
    if graph.vacant.get(next + prefetch_distance) is some(later) {
      graph.headers.prefetch(later)
      graph.rows.prefetch(later)
    }

    @release_fields(edit graph, index)
    has_worn_out_slot |= clear_slot(edit graph, index)
    on_free(index)
    waiting_limit = if next == graph.vacant.size { 0 } else { far_batch_size }
    if @far_targets.size > waiting_limit { @release_far_targets(edit graph) }
  }

  if has_worn_out_slot {
    graph.vacant.retain(index => graph.headers[index].generation() < last_generation)
  }

  next - first_freed
}

inline fn Sweeper.release_fields(edit self, edit graph: Graph, index: u32) {
  if graph.headers[index].size() == pooled { return release_pooled_fields(edit graph, index) }

  for number in 0..row_size {
    target = graph.rows[index][number]
    if target == empty_field { continue }

    if -far_distance < Int(target) - index < far_distance {
      release_now(edit graph, target)
    } else {
      @far_targets.push(target)
    }
  }
}

fn Sweeper.release_far_targets(edit self, edit graph: Graph) {
  for at, target in @far_targets {
    if @far_targets.get(at + prefetch_distance) is some(later) { graph.headers.prefetch(later) }
    release_now(edit graph, target)
  }

  @far_targets.clear()
}

fn release_pooled_fields(edit graph: Graph, index: u32) {
  block = graph.block(index)
  for at in block.start..block.end() {
    if block.end() - at > prefetch_distance {
      graph.headers.prefetch(graph.pool.words[at + prefetch_distance])
    }

    target = graph.pool.words[at]
    if target != empty_field { release_now(edit graph, target) }
  }
}

inline fn release_now(edit graph: Graph, target: u32) {
  if graph.release_if_shared(target) or graph.headers[target].is_vacant() { return }
  vacate(edit graph, target)
}

inline fn vacate(edit graph: Graph, index: u32) {
  graph.headers[index].vacate()
  graph.vacant.push(index)
}

// Gives back what a vacated object had, and returns whether its slot has to be retired.
inline fn clear_slot(edit graph: Graph, index: u32) -> Bool {
  header = graph.headers[index]
  if header.size() == pooled { graph.pool.free(graph.block(index)) }
  if header.generation() == 0 { graph.originals.remove(index) }
  header.generation() == last_generation
}

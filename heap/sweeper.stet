// Frees a group whose last reference has gone, and then each group that this leaves with none.
//
// A group's count stays at 1 once its last reference has been released. Any later field that leads
// to it then lies inside the group, and frees its target. Each member reaches all the others by
// such fields, which is why a group needs no list of them.

part proofs/queue

import ./field_pool { empty_field }
import ./graph { Graph, can_reuse, fields_are_pooled, row_is_padded }
import ./header { last_generation, pooled, row_size }
import ./proofs/lifetimes { keeps_unreached }
import ./proofs/lists { added, is_distinct, updated }
import ./proofs/model { Model, Slot }
import ./proofs/scope { Scope, fields_covered, run_covered }
import ./proofs/sweep {
  Sweep, fields_dropped, has_freed_range, run_freed, sweep_begun, sweep_ended, target_released,
  vacated,
}
import ./runs { Run, Runs, nothing_else_enters }

// A target that's this many slots from its source is unlikely to be in the cache.
const far_distance = 1024

// Far targets are released about this many at a time, so that the waits for their headers overlap.
const far_batch_size = 256

// How many objects ahead a walk starts to load what it will need.
const prefetch_distance = 32

// The list is empty between calls. It's kept so that a small release needn't allocate.
pub type Sweeper { far_targets: List<u32> }

// The objects that have been vacated, and whose fields have yet to be released. They're at the end
// of the vacant list, so a long chain needs no recursion.
type Queue {
  // Where they begin in that list.
  first: Size,
  // Whether a slot that this release has freed before them has to be retired.
  has_slot_to_retire: Bool,
  // The graph before any of them was vacated, and what the release may free. Only proofs read
  // these.
  swept: ProofOnly<Graph>,
  scope: ProofOnly<Scope>,
}

pub fn Sweeper.new() -> Sweeper {
  claim result.is_idle()

  Sweeper { far_targets: [] }
}

// Removes one reference to an object, and frees whatever that leaves with none. Drops the value of
// each object that it frees, and returns how many there were.
pub fn Sweeper.release<T: Owned>(
  edit self,
  edit graph: Graph,
  edit values: [T?],
  runs: Runs,
  start: u32,
) -> Int {
  spec before = (old graph).model()
  spec is_ready = (old self).is_idle()
    and (old graph).is_valid([start])
    and before.is_alive(start)
    and runs.is_valid(before)

  claim if is_ready { @is_idle() and graph.is_valid([]) }
  claim if is_ready { graph.model().has_only_freed(before) }
  claim if is_ready { keeps_unreached(graph.model(), before, [start]) }
  claim if is_ready and before.entering(before.leader(start)).size > 0 { graph.model() == before }
  claim if is_ready { result == before.live_count() - graph.model().live_count() }
  claim if is_ready {
    has_dropped_values(values, old values, graph.model(), before)
  }

  graph.count_deferred()
  if graph.release_if_shared(start) { return 0 }

  // That was the group's last reference.
  prove if is_ready {
    before.entering(before.leader(start)).size == 0 and can_free(graph, start)
  }

  spec counted = graph
  first_freed = graph.vacant.size
  queue = @begin_freeing(edit graph, edit values, runs, start)
  has_slot_to_retire = @drain(edit graph, edit values, queue)

  // The counts are right again, and only objects that start reached have gone.
  prove if is_ready { has_freed(graph, counted, start, has_slot_to_retire) }

  freed_count = graph.vacant.size - first_freed
  if has_slot_to_retire { retire_slots(edit graph, first_freed) }
  freed_count
}

pub spec fn Sweeper.is_idle(self) -> Bool { @far_targets.size == 0 }

// If start's reference was the only one into a run, all of that is freed at once, in slot order.
// Otherwise just start is queued, and the rest will be found by following fields.
inline fn Sweeper.begin_freeing<T: Owned>(
  edit self,
  edit graph: Graph,
  edit values: [T?],
  runs: Runs,
  start: u32,
) -> Queue {
  spec before = (old graph).model()
  spec is_ready = (old self).is_idle() and can_free(old graph, start) and runs.is_valid(before)

  claim if is_ready { @is_idle() and result.has_begun(graph, old graph, start) }
  claim if is_ready {
    has_dropped_values(values, old values, result.swept.model(), before)
  }

  if runs.find(graph, start) is some(run) and run.has_one_reference(graph, edit @far_targets) {
    @free_run(edit graph, edit values, run, proof_only(start))
  } else {
    queue_object(edit graph, start)
  }
}

// Frees a run, and releases the fields that left it, whose targets are in far_targets. Queues each
// object that this leaves with no reference.
inline fn Sweeper.free_run<T: Owned>(
  edit self,
  edit graph: Graph,
  edit values: [T?],
  run: Run,
  start: ProofOnly<u32>,
) -> Queue {
  spec before = (old graph).model()
  spec is_ready = can_free_run(old graph, start, run, old @far_targets)

  claim if is_ready { @is_idle() and result.has_begun(graph, old graph, start) }
  claim if is_ready {
    has_dropped_values(values, old values, result.swept.model(), before)
  }

  has_slot_to_retire = clear_run(edit graph, edit values, run)
  proof if is_ready {
    run_cleared(old graph, graph, start, run, has_slot_to_retire)
  }

  queue = Queue.after(graph, has_slot_to_retire, proof_only(Scope { model: before, start }))
  @release_far_targets(edit graph, proof_only(progress_of(queue.swept, queue.scope)))
  queue
}

// Queues an object whose group has lost its last reference.
inline fn queue_object(edit graph: Graph, start: u32) -> Queue {
  spec is_ready = can_free(old graph, start)

  claim if is_ready { result.has_begun(graph, old graph, start) }
  claim result.swept.model() == (old graph).model()

  queue = Queue.after(graph, false, proof_only(Scope { model: graph.model(), start }))
  vacate(edit graph, start)
  proof if is_ready { start_vacated(old graph, graph, start) }
  queue
}

// An empty queue, which begins after the slots that are vacant now.
inline fn Queue.after(graph: Graph, has_slot_to_retire: Bool, scope: ProofOnly<Scope>) -> Queue {
  Queue { first: graph.vacant.size, has_slot_to_retire, swept: proof_only(graph), scope }
}

// Clears a run's slots, and returns whether any has to be retired.
inline fn clear_run<T: Owned>(edit graph: Graph, edit values: [T?], run: Run) -> Bool {
  spec before = (old graph).model()
  spec is_ready = (old graph).is_well_formed()
    and run.first <= run.end
    and every index in Int(run.first)..run.end { before.is_alive(index) }

  claim if is_ready { has_cleared(graph, old graph, run.first, run.end, result) }
  claim if is_ready {
    has_dropped_values(values, old values, graph.model(), before)
  }

  // In this order, the next objects get consecutive slots too.
  var has_slot_to_retire = false
  for index in reverse run.first..run.end {
    invariant if is_ready {
      has_cleared(graph, old graph, index, run.end, has_slot_to_retire)
    }

    invariant if is_ready {
      has_dropped_values(values, old values, graph.model(), before)
    }

    vacate(edit graph, index)
    has_slot_to_retire |= clear_slot(edit graph, index)
    values[index] = none
  }

  has_slot_to_retire
}

// Frees the queue's objects, and any more that this leaves with no references. Returns whether any
// slot that the release has freed has to be retired.
inline fn Sweeper.drain<T: Owned>(
  edit self,
  edit graph: Graph,
  edit values: [T?],
  queue: Queue,
) -> Bool {
  spec swept = queue.swept
  spec scope = queue.scope
  spec is_ready = (old self).is_idle() and queue.describes(old graph)

  claim if is_ready {
    @is_idle() and can_sweep(graph, []) and has_swept(graph, swept)
  }

  claim if is_ready {
    has_dropped_values(values, old values, graph.model(), swept.model())
  }

  claim if is_ready { scope.covers(graph.model().slots, []) }
  claim if is_ready { result or has_no_slot_to_retire(graph) }

  var next = queue.first, has_slot_to_retire = false
  spec var progress = progress_of(swept, scope)
  while next < graph.vacant.size {
    invariant progress.sweep.before == swept.model()
      and progress.scope == scope
      and progress.usable_count == usable_count(swept)
    invariant if is_ready {
      progress.done.size == next and has_prefix(progress.done, swept.vacant)
    }

    invariant if is_ready {
      progress.describes(graph, @far_targets) and graph.contents == progress.sweep.contents
    }

    invariant if is_ready {
      graph.storage().is_valid() and (@is_idle() or next < graph.vacant.size)
    }

    // Each value goes when its object's fields do.
    invariant if is_ready {
      has_dropped_values(values, old values, graph.model(), swept.model())
    }

    invariant if is_ready and not queue.has_slot_to_retire {
      has_slot_to_retire or have_generations_left(progress.done, swept.model().slots)
    }

    index = graph.vacant[next]
    next += 1
    if graph.vacant.get(next + prefetch_distance) is some(later) {
      graph.headers.prefetch(later)
      graph.rows.prefetch(later)
    }

    proof if is_ready { taken(progress, graph, @far_targets, index) }
    spec progress = progress.after_taking(index)
    @release_fields(edit graph, index, proof_only(progress))
    proof if is_ready { generation_is_kept(progress, graph, @far_targets, index) }
    has_slot_to_retire |= clear_slot(edit graph, index)
    values[index] = none
    waiting_limit = if next == graph.vacant.size { 0 } else { far_batch_size }
    if @far_targets.size > waiting_limit { @release_far_targets(edit graph, proof_only(progress)) }
  }

  proof if is_ready { drained(progress, graph) }
  queue.has_slot_to_retire | has_slot_to_retire
}

// Only looks at the slots that this release has freed, since any number of others may be vacant.
fn retire_slots(edit graph: Graph, first_freed: Size) {
  spec slots = (old graph).model().slots

  require first_freed <= graph.vacant.size
  claim if are_vacant(old graph.vacant, slots)
      and have_generations_left(old graph.vacant[..first_freed], slots) {
    can_reuse(graph.vacant, slots)
  }

  var freed = graph.vacant.split_off(first_freed)
  freed.retain(index => graph.headers[index].generation() < last_generation)
  graph.vacant.append(freed)
}

inline fn Sweeper.release_fields(
  edit self,
  edit graph: Graph,
  index: u32,
  progress: ProofOnly<Progress>,
) {
  spec fields = (old graph).model().fields(index)
  spec is_ready =
    (old graph).can_read(index) and progress.describes(old graph, old @far_targets + fields)

  claim if is_ready {
    progress.describes(graph, @far_targets) and has_same_fields(graph, old graph)
  }

  if graph.headers[index].size() == pooled {
    return @release_pooled_fields(edit graph, index, progress)
  }

  proof row_is_padded(graph, index)
  for number in 0..row_size {
    spec owed = @far_targets + fields[min(number, fields.size)..]

    invariant if is_ready {
      progress.describes(graph, owed) and has_same_fields(graph, old graph)
    }

    spec earlier = graph
    target = graph.rows[index][number]
    if target == empty_field {
      proof if is_ready and number < fields.size {
        released(progress, graph, graph, @far_targets, fields, number)
      }

      continue
    }

    if -far_distance < Int(target) - index < far_distance {
      release_now(edit graph, target)
      proof if is_ready {
        released(progress, earlier, graph, @far_targets, fields, number)
      }
    } else {
      @far_targets.push(target)
    }
  }
}

fn Sweeper.release_far_targets(edit self, edit graph: Graph, progress: ProofOnly<Progress>) {
  spec is_ready = progress.describes(old graph, old @far_targets)

  claim @is_idle()
  claim if is_ready {
    progress.describes(graph, []) and has_same_fields(graph, old graph)
  }

  for at, target in @far_targets {
    // The targets from `at` on are still owed.
    invariant if is_ready {
      progress.describes(graph, @far_targets[at..]) and has_same_fields(graph, old graph)
    }

    if @far_targets.get(at + prefetch_distance) is some(later) { graph.headers.prefetch(later) }
    spec earlier = graph
    release_now(edit graph, target)
    proof if is_ready { released(progress, earlier, graph, [], @far_targets, at) }
  }

  @far_targets.clear()
}

fn Sweeper.release_pooled_fields(
  self,
  edit graph: Graph,
  index: u32,
  progress: ProofOnly<Progress>,
) {
  spec fields = (old graph).model().fields(index)
  spec is_ready =
    (old graph).can_read(index) and progress.describes(old graph, @far_targets + fields)

  proved require index < graph.headers.size and graph.headers[index].size() == pooled
  claim if is_ready {
    progress.describes(graph, @far_targets) and has_same_fields(graph, old graph)
  }

  proof fields_are_pooled(graph, index)
  block = graph.block(index)
  for at in block.start..block.end() {
    // The far targets are still owed, and so is the rest of the block.
    invariant if is_ready {
      progress.describes(graph, @far_targets + fields[at - block.start..])
        and has_same_fields(graph, old graph)
    }

    if block.end() - at > prefetch_distance {
      graph.headers.prefetch(graph.pool.words[at + prefetch_distance])
    }

    spec earlier = graph
    target = graph.pool.words[at]
    if target != empty_field { release_now(edit graph, target) }
    proof if is_ready {
      released(progress, earlier, graph, @far_targets, fields, at - block.start)
    }
  }
}

inline fn release_now(edit graph: Graph, target: u32) {
  claim has_decremented_or_vacated(graph, old graph, target)

  if graph.release_if_shared(target) or graph.headers[target].is_vacant() { return }
  vacate(edit graph, target)
}

inline fn vacate(edit graph: Graph, index: u32) {
  claim has_vacated(graph, old graph, index)

  graph.headers[index].vacate()
  graph.vacant.push(index)
}

// Gives back what a vacated object had, and returns whether its slot has to be retired.
inline fn clear_slot(edit graph: Graph, index: u32) -> Bool {
  claim result == (graph.model().slot(index).generation >= last_generation)
  claim graph.contents == updated(old graph.contents, index, none)
  claim if (old graph).can_read(index) { graph.storage().is_valid() }

  header = graph.headers[index]
  if header.size() == pooled { graph.pool.free(graph.block(index)) }
  if header.generation() == 0 { graph.first_objects.remove(index) }
  graph.contents = proof_only(updated(graph.contents, index, none))
  header.generation() == last_generation
}

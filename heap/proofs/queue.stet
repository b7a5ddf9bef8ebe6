// How the sweeper's graph and queue represent a Sweep.

part of sweeper

spec data Progress {
  sweep: Sweep,
  scope: Scope,
  // The vacant slots that have left the queue, or were never in it.
  done: List<u32>,
  // The slots that are alive or vacant, which is all but those that were retired.
  usable_count: Int,
}

spec fn progress_of(graph: Graph, scope: Scope) -> Progress {
  Progress {
    sweep: Sweep { before: graph.model(), contents: graph.contents },
    scope,
    done: graph.vacant,
    usable_count: usable_count(graph),
  }
}

spec fn usable_count(graph: Graph) -> Int { graph.model().live_count() + graph.vacant.size }

spec fn Progress.after_taking(self, index: u32) -> Progress {
  Progress { ..self, sweep: @sweep.after_dropping(index), done: @done + [index] }
}

spec fn Progress.describes(self, graph: Graph, owed: [u32]) -> Bool {
  @sweep.is_valid(graph.model().slots, graph.stored_counts(), owed)
    and @has_queue(graph.vacant, graph.model().slots)
    and @usable_count == usable_count(graph)
    and @sweep.before.has_only_freed(@scope.model)
    and @scope.covers(graph.model().slots, owed)
}

// The rest of the vacant list has each vacated object whose fields have yet to be dropped.
spec fn Progress.has_queue(self, vacant: [u32], slots: [Slot]) -> Bool {
  opaque

  remaining = @sweep.remaining()
  are_vacant(vacant, slots)
    and has_prefix(vacant, @done)
    and (every at, index in vacant { remaining.has_contents(index) == (at >= @done.size) })
    and every object, slot in slots {
      if remaining.has_contents(object) and not slot.is_alive {
        any index in vacant { index == object }
      }
    }
}

spec fn has_prefix(indexes: [u32], prefix: [u32]) -> Bool {
  prefix.size <= indexes.size and every at, index in prefix { indexes[at] == index }
}

spec fn are_vacant(vacant: [u32], slots: [Slot]) -> Bool {
  is_distinct(vacant) and every index in vacant { index < slots.size and not slots[index].is_alive }
}

spec fn have_generations_left(indexes: [u32], slots: [Slot]) -> Bool {
  every index in indexes {
    index < slots.size and slots[index].generation < last_generation
  }
}

// The graph is valid, but its vacant list may have slots that have yet to be retired.
spec fn can_sweep(graph: Graph, owed: [u32]) -> Bool {
  graph.storage().is_valid()
    and graph.model().is_sound()
    and graph.model().is_counted(graph.stored_counts(), owed)
    and graph.deferred_count == 0
    and are_vacant(graph.vacant, graph.model().slots)
}

spec fn has_no_slot_to_retire(graph: Graph) -> Bool {
  have_generations_left(graph.vacant, graph.model().slots)
}

// The counts are up to date, and the reference that's being released is its group's last.
spec fn can_free(graph: Graph, start: u32) -> Bool {
  graph.is_well_formed()
    and can_sweep(graph, [start])
    and has_no_slot_to_retire(graph)
    and graph.model().is_alive(start)
    and graph.stored_counts().get(graph.model().leader(start)) == 1
}

// It's also the only one that enters a run, and `exits` has the targets of the fields that leave.
spec fn can_free_run(graph: Graph, start: u32, run: Run, exits: [u32]) -> Bool {
  model = graph.model()
  can_free(graph, start)
    and run.is_true(model, model.leader(start))
    and run.sum(model, graph.stored_counts()) == 1
    and exits == run.leaving(run.targets(model))
}

// The queue has each object that has been vacated since `swept`, and no release is owed.
spec fn Queue.describes(self, graph: Graph) -> Bool {
  progress_of(@swept, @scope).describes(graph, [])
    and has_same_fields(graph, @swept)
    and @swept.storage().is_valid()
    and @swept.deferred_count == 0
    and @swept.vacant.size == @first
    and (@has_slot_to_retire or has_no_slot_to_retire(@swept))
}

// It's the queue for a release of `start` from `before`.
spec fn Queue.has_begun(self, graph: Graph, before: Graph, start: u32) -> Bool {
  @describes(graph)
    and has_swept(@swept, before)
    and @scope == Scope { model: before.model(), start }
}

// What a release of `start` has done once its queue is empty.
spec fn has_freed(graph: Graph, before: Graph, start: u32, has_slot_to_retire: Bool) -> Bool {
  can_sweep(graph, [])
    and has_swept(graph, before)
    and keeps_unreached(graph.model(), before.model(), [start])
    and (has_slot_to_retire or has_no_slot_to_retire(graph))
}

// What a release of a target leaves alone.
spec fn has_same_fields(graph: Graph, before: Graph) -> Bool {
  identical(graph.storage(), before.storage())
    and graph.roots == before.roots
    and graph.deferred_count == before.deferred_count
}

// Some objects have been freed, and their slots are at the end of the vacant list.
spec fn has_swept(graph: Graph, before: Graph) -> Bool {
  graph.model().has_only_freed(before.model())
    and usable_count(graph) == usable_count(before)
    and has_prefix(graph.vacant, before.vacant)
}

// The objects in first..end have been freed, and no count has changed.
spec fn has_cleared(
  graph: Graph,
  before: Graph,
  first: Int,
  end: Int,
  has_slot_to_retire: Bool,
) -> Bool {
  graph.storage().is_valid()
    and has_freed_range(graph.model(), before.model(), first, end)
    and graph.stored_counts() == before.stored_counts()
    and are_vacant(graph.vacant, graph.model().slots)
    and usable_count(graph) == usable_count(before)
    and has_prefix(graph.vacant, before.vacant)
    and (has_slot_to_retire or has_no_slot_to_retire(graph))
}

// An object that has lost its contents has lost its value too, and the others keep theirs.
pub spec fn has_dropped_values<T>(
  values: [T?],
  old_values: [T?],
  model: Model,
  before: Model,
) -> Bool {
  values.size == old_values.size and every object, value in values {
    if before.has_contents(object) and not model.has_contents(object) {
      value is none
    } else {
      identical(value, old_values[object])
    }
  }
}

// What release_now does.
spec fn has_decremented_or_vacated(graph: Graph, before: Graph, target: u32) -> Bool {
  opaque

  model = before.model()
  counts = before.stored_counts()
  leader = model.leader(target)
  if model.slot(leader).is_linked { return true }
  if counts.get(leader) is some(count) and count > 1 {
    return graph.has_stored(before, added(counts, leader, -1))
  }

  if model.is_alive(target) { has_vacated(graph, before, target) } else { identical(graph, before) }
}

spec fn has_vacated(graph: Graph, before: Graph, index: u32) -> Bool {
  has_same_fields(graph, before)
    and graph.model().slots == vacated(before.model().slots, index)
    and graph.stored_counts() == before.stored_counts()
    and graph.vacant == before.vacant + [index]
}

proof fn progress_begun(graph: Graph, scope: Scope, owed: [u32]) {
  require can_sweep(graph, owed), graph.model().has_only_freed(scope.model)
  require scope.covers(graph.model().slots, owed)

  claim progress_of(graph, scope).describes(graph, owed)

  sweep_begun(graph.model(), graph.stored_counts(), owed)
}

// `targets[at]` has been released, so it's no longer owed.
proof fn released(
  progress: Progress,
  before: Graph,
  after: Graph,
  others: [u32],
  targets: [u32],
  at: Int,
) {
  spec owed = others + targets[at..]
  spec rest = others + targets[at + 1..]

  require 0 <= at < targets.size,
    progress.describes(before, owed),
    has_decremented_or_vacated(after, before, targets[at])

  claim progress.describes(after, rest) and has_same_fields(after, before)

  target_released(
    progress.sweep,
    before.model().slots,
    before.stored_counts(),
    owed,
    targets[at],
    rest,
  )
}

// Vacating the start pays the one release that was owed.
proof fn start_vacated(before: Graph, after: Graph, start: u32) {
  spec scope = Scope { model: before.model(), start }

  require can_free(before, start), has_vacated(after, before, start)

  claim progress_of(before, scope).describes(after, [])

  progress_begun(before, scope, [start])
  released(progress_of(before, scope), before, after, [], [start], 0)
}

// Once a run has gone, the counts are right but for the fields that left it.
proof fn run_cleared(before: Graph, after: Graph, start: u32, run: Run, has_slot_to_retire: Bool) {
  spec model = before.model()
  spec scope = Scope { model, start }
  spec exits = run.leaving(run.targets(model))

  require can_free_run(before, start, run, exits), after.deferred_count == 0
  require has_cleared(after, before, run.first, run.end, has_slot_to_retire)

  claim progress_of(after, scope).describes(after, exits)

  nothing_else_enters(run, model, before.stored_counts(), start)
  run_freed(model, after.model(), after.stored_counts(), run, start)
  run_covered(model, start, run, after.model().slots)
  progress_begun(after, scope, exits)
}

proof fn taken(progress: Progress, graph: Graph, owed: [u32], index: u32) {
  require progress.describes(graph, owed), graph.vacant.get(progress.done.size) == index

  claim progress.after_taking(index)
    .describes(graph, owed + progress.sweep.remaining().fields(index))
  claim progress.sweep.remaining().has_contents(index) and progress.sweep.before.has_contents(index)

  fields_dropped(progress.sweep, graph.model().slots, graph.stored_counts(), owed, index)
  fields_covered(progress.scope, graph.model().slots, owed, index)
}

proof fn generation_is_kept(progress: Progress, graph: Graph, owed: [u32], index: u32) {
  require progress.describes(graph, owed)

  claim graph.model().slot(index).generation == progress.sweep.before.slot(index).generation
}

proof fn drained(progress: Progress, graph: Graph) {
  spec before = progress.sweep.before

  require progress.describes(graph, []), progress.done.size >= graph.vacant.size
  require graph.contents == progress.sweep.contents, graph.roots == before.roots
  require graph.storage().is_valid(), graph.deferred_count == 0

  claim can_sweep(graph, []) and graph.model().has_only_freed(before)
  claim has_prefix(graph.vacant, progress.done) and progress.scope.covers(graph.model().slots, [])
  claim if have_generations_left(progress.done, before.slots) { has_no_slot_to_retire(graph) }

  sweep_ended(progress.sweep, graph.model().slots, graph.stored_counts())
}

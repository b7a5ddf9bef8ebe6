// Why breaking the garbage's cycles and then releasing the roots frees just what nothing needs.

part of frozengraph

proof fn cycles_broken(
  garbage: Garbage,
  runs: Runs,
  order: FreezeOrder,
  before: Model,
  broken: Model,
  starts: [u32],
) {
  require before.is_sound(), runs.is_valid(before), order.is_valid(before)
  require garbage.is_exact(before.without_roots(starts), starts)
  require broken.is_sound(), garbage.is_broken_in(broken, before)

  claim runs.is_valid(broken) and order.is_valid(broken)

  runs_last(runs, before, broken)
}

spec fn GraphHeap.can_release(self, starts: [u32]) -> Bool {
  @is_valid() and @model().has_roots(starts)
}

spec fn GraphHeap.has_only_retained(self, before: GraphHeap<T>, ids: [Id<T>]) -> Bool {
  @has_only_changed_model(before)
    and @model() == Model { ..before.model(), roots: before.model().roots + indexes_of(ids) }
}

proof fn copies_discarded<T: Owned>(
  before: GraphHeap<T>,
  held: GraphHeap<T>,
  after: GraphHeap<T>,
  ids: [Id<T>],
  copies: Map<Id<T>, Id<T>>,
) {
  spec live = before.live_among(copies.values())
  spec starts = indexes_of(ids) + indexes_of(live)

  require before.can_release(indexes_of(ids)), held.has_only_retained(before, live)
  require after.follows(held), after.keeps_values(held)
  require has_discarded(after.model(), held.model().without_roots(starts), starts)

  claim after.has_discarded_all(before, ids, copies)
  claim keeps_all_reached(after.model(), before.model())

  prove held.model().without_roots(starts) == before.model().with_roots_of(after.model())
  reached_objects_survive(before.model(), after.model())
}

// The only change is that the starts' roots have gone, and some of what they reached has been
// freed.
spec fn GraphHeap.has_released_all(self, before: GraphHeap<T>, starts: [u32]) -> Bool {
  @has_only_changed_model(before)
    and has_freed_within(@model(), before.model().without_roots(starts), starts)
}

spec fn has_freed_within(after: Model, before: Model, starts: [u32]) -> Bool {
  after.has_only_freed(before) and keeps_unreached(after, before, starts)
}

proof fn next_root_is_held(before: Model, now: Model, starts: [u32], at: Int) {
  require 0 <= at < starts.size, before.has_roots(starts)
  require now.roots == before.without_roots(starts[..at]).roots

  claim now.roots.has(starts[at])
}

proof fn one_more_released(before: Model, earlier: Model, after: Model, starts: [u32]) {
  spec last = starts[starts.size - 1]
  spec others = starts[..starts.size - 1]

  require starts.size > 0, has_freed_within(earlier, before.without_roots(others), others)
  require earlier.is_sound(), earlier.roots.has(last)
  require has_released(after, earlier.without_root(last), last)

  claim has_freed_within(after, before.without_roots(starts), starts)

  paths_kept(before, before.without_roots(starts))
  paths_kept(earlier, earlier.without_root(last))
  prove every object in 0..before.slots.size {
    if earlier.reaches(last, object) { before.reaches(last, object) }
  } by {
    paths_stay_in(earlier, before, it => earlier.is_alive(it), last, object)
  }

  prove every object in 0..before.slots.size {
    if before.is_alive(object) and not before.any_reaches(starts, object) { after.is_alive(object) }
  } by {
    prove not before.without_roots(others).any_reaches(others, object)
  }

  prove keeps_unreached(after, before.without_roots(starts), starts)
}

proof fn discarded(
  garbage: Garbage,
  starts: [u32],
  before: Model,
  broken: Model,
  after: Model,
  counts: [Int],
) {
  spec released = before.without_roots(starts)

  require before.is_sound(), garbage.is_exact(released, starts)
  require broken.is_sound(), garbage.is_broken_in(broken, before)
  require has_freed_within(after, broken.without_roots(starts), starts)
  require after.is_sound(), after.is_counted(counts, [])

  claim has_discarded(after, released, starts)
  claim after.follows(before) and keeps_all_reached(after, before)

  groups_last(before, released)
  prove released.is_sound()
  garbage_freed(garbage, starts, released, broken.without_roots(starts), after, counts)
  reached_objects_survive(before, after)
}

// A frozen object reaches no mutable one, so all of those are needed, and a release frees the rest.
proof fn frozen_root_released(before: Model, after: Model, counts: [Int], start: u32) {
  spec released = before.without_root(start)

  require before.is_sound(), before.is_frozen(start), has_released(after, released, start)
  require after.is_sound(), after.is_counted(counts, [])

  claim has_discarded(after, released, [start]) and keeps_all_reached(after, before)

  frozen_reach_frozen(before, start)
  paths_kept(before, released)
  prove after.has_only_freed(released)
  prove every object in 0..after.slots.size {
    if after.is_mutable(object) { is_needed_apart_from(released, [start], object) }
  } by {
    reaches_itself(released, object)
  }

  just_the_needed_survive([start], released, after, counts)
  reached_objects_survive(before, after)
}

// `middle` is what a discard has left of `before`, and then both lose one of last's roots.
proof fn same_objects_are_needed(before: Model, middle: Model, starts: [u32], last: u32) {
  spec together = before.without_root(last)
  spec in_turn = middle.without_root(last)
  spec all = starts + [last]
  spec size = before.slots.size

  require middle.is_sound(), middle.roots.has(last), has_discarded(middle, before, starts)

  claim every object in 0..size {
    if before.is_alive(object) {
      is_needed_apart_from(together, all, object)
        == (middle.is_alive(object) and is_needed_apart_from(in_turn, [last], object))
    }
  }

  paths_kept(before, together)
  paths_kept(middle, in_turn)
  reached_objects_survive(before, middle)
  prove every from in 0..size {
    every to in 0..size {
      if middle.is_alive(from) { middle.reaches(from, to) == before.reaches(from, to) }
    }
  } by {
    if before.reaches(from, to) {
      paths_stay_in(before, middle, it => middle.is_alive(it), from, to)
    }

    if middle.reaches(from, to) {
      paths_stay_in(middle, before, it => middle.is_alive(it), from, to)
    }
  }

  prove every from in 0..size {
    together.any_reaches(all, from)
      == (before.any_reaches(starts, from) or before.reaches(last, from))
  }

  // Whatever needs an object when they all go together has outlived the first discard.
  prove every from in 0..size {
    if before.root_count(from) > 0
        or (before.is_alive(from) and not before.any_reaches(starts, from)) {
      middle.is_alive(from)
    }
  } by {
    reaches_itself(before, from)
  }

  // A survivor that last doesn't reach was kept by a root or an object that last doesn't either.
  prove every from in 0..size {
    if middle.is_alive(from) and not before.reaches(last, from) {
      is_needed_apart_from(together, all, from)
    }
  } by {
    prove is_needed_apart_from(before, starts, from)
    prove every keeper in 0..size {
      if before.reaches(keeper, from) { keeper != last and not before.reaches(last, keeper) }
    } by {
      if before.reaches(last, keeper) { reaches_through(before, last, keeper, from) }
    }
  }

  prove every from in 0..size {
    every object in 0..size {
      if is_needed_apart_from(together, all, from) and together.reaches(from, object) {
        is_needed_apart_from(together, all, object)
      }
    }
  } by {
    need_passes_on(together, all, from, object)
  }
}

// Where the paths through a fresh draft lead.

part of frozengraph

// Whatever points to an original reaches what it does, and so was copied too.
proof fn source_is_original<T: Owned>(
  before: GraphHeap<T>,
  after: GraphHeap<T>,
  top: Id<T>,
  changing: [Id<T>],
  copies: Map<Id<T>, Id<T>>,
  source: u32,
) {
  spec model = before.model()

  require before.is_valid(), after.has_drafted(before, top, changing, copies)
  require model.is_alive(source), model.reaches(top.index, source)

  claim every original, _ in copies {
    if model.reaches(source, original.index) { is_original(copies, source) }
  } by {
    prove every listed in [top] + changing {
      if before.reaches(original, listed) { model.reaches(source, listed.index) }
    } by {
      reaches_through(model, source, original.index, listed.index)
    }

    id = Id<T> {
      index: source,
      generation: u32(model.slot(source).generation),
      heap_tag: before.tag,
    }

    prove copies.has(original) and copies.has(id)
  }
}

proof fn shared_object_points_to_no_original<T: Owned>(
  before: GraphHeap<T>,
  after: GraphHeap<T>,
  top: Id<T>,
  changing: [Id<T>],
  copies: Map<Id<T>, Id<T>>,
  source: u32,
) {
  spec model = before.model()

  require before.is_valid(), after.has_drafted(before, top, changing, copies)
  require model.is_alive(source), model.reaches(top.index, source), not is_original(copies, source)

  claim every target in model.fields(source) { not is_original(copies, target) } by {
    source_is_original(before, after, top, changing, copies, source)
    reaches_itself(model, source)
    if target != empty_field { reaches_further(model, source, source, target) }
  }
}

// It's a copy, or a frozen object that the draft shares with the original.
spec fn is_in_draft<T>(before: Model, top: u32, copies: Map<Id<T>, Id<T>>, object: Int) -> Bool {
  is_copy(copies, object)
    or (before.is_frozen(object)
      and before.reaches(top, object)
      and not is_original(copies, object))
}

proof fn draft_is_closed<T: Owned>(
  before: GraphHeap<T>,
  after: GraphHeap<T>,
  top: Id<T>,
  changing: [Id<T>],
  copies: Map<Id<T>, Id<T>>,
) {
  spec was = before.model()
  spec now = after.model()

  require before.is_valid(), after.has_drafted(before, top, changing, copies), copies.has(top)

  claim every object in 0..now.slots.size {
    if now.reaches(copies[top].index, object) { is_in_draft(was, top.index, copies, object) }
  }

  prove every original, its_copy in copies {
    every number, target in now.fields(its_copy.index) {
      target == empty_field or is_in_draft(was, top.index, copies, target)
    }
  } by {
    word = was.fields(original.index)[number]
    prove copies.has(original) and is_redirected(target, word, copies)
    if word != empty_field { reaches_further(was, top.index, original.index, word) }
  }

  prove every source in 0..now.contents.size {
    every target in now.fields(source) {
      if is_in_draft(was, top.index, copies, source) and target != empty_field {
        is_in_draft(was, top.index, copies, target)
      }
    }
  } by {
    if not is_copy(copies, source) {
      prove now.fields(source) == was.fields(source)
      shared_object_points_to_no_original(before, after, top, changing, copies, u32(source))
      reaches_further(was, top.index, source, target)
    }
  }

  prove every object in 0..now.slots.size {
    if now.reaches(copies[top].index, object) { is_in_draft(was, top.index, copies, object) }
  } by {
    paths_stay_in(
      now,
      now,
      it => is_in_draft(was, top.index, copies, it),
      copies[top].index,
      object,
    )
  }
}

// If this object was copied, top's copy reaches that copy.
spec fn has_reached_copy<T>(
  now: Model,
  draft: u32,
  copies: Map<Id<T>, Id<T>>,
  object: Int,
) -> Bool {
  every original, its_copy in copies {
    original.index != object or now.reaches(draft, its_copy.index)
  }
}

proof fn target_copy_is_reached<T>(
  now: Model,
  draft: u32,
  copies: Map<Id<T>, Id<T>>,
  source: u32,
  targets: [u32],
  number: Int,
) {
  require now.is_sound(), every _, its_copy in copies { now.is_alive(its_copy.index) }
  require now.reaches(draft, source), are_redirected(now.fields(source), targets, copies)
  require 0 <= number < targets.size

  claim has_reached_copy(now, draft, copies, targets[number])

  field = now.fields(source)[number]
  if field != empty_field { reaches_further(now, draft, source, field) }
}

proof fn draft_reaches_copies<T: Owned>(
  before: GraphHeap<T>,
  after: GraphHeap<T>,
  top: Id<T>,
  changing: [Id<T>],
  copies: Map<Id<T>, Id<T>>,
) {
  spec was = before.model()
  spec now = after.model()
  spec draft = copies[top].index

  require before.is_valid(), after.has_drafted(before, top, changing, copies), copies.has(top)

  claim every _, its_copy in copies { now.reaches(draft, its_copy.index) }

  prove every source in 0..was.contents.size {
    every number, target in was.fields(source) {
      if was.reaches(top.index, source)
          and has_reached_copy(now, draft, copies, source)
          and target != empty_field {
        was.reaches(top.index, target) and has_reached_copy(now, draft, copies, target)
      }
    }
  } by {
    reaches_further(was, top.index, source, target)
    if is_original(copies, source) {
      prove every original, its_copy in copies {
        if original.index == source { has_reached_copy(now, draft, copies, target) }
      } by {
        target_copy_is_reached(now, draft, copies, its_copy.index, was.fields(source), number)
      }
    } else {
      shared_object_points_to_no_original(before, after, top, changing, copies, u32(source))
    }
  }

  reaches_itself(was, top.index)
  reaches_itself(now, draft)
  prove every original, its_copy in copies { now.reaches(draft, its_copy.index) } by {
    prove copies.has(original)
    paths_stay_in(
      was,
      was,
      it => was.reaches(top.index, it) and has_reached_copy(now, draft, copies, it),
      top.index,
      original.index,
    )
  }
}

// Without a fresh draft's root, the objects that are needed are those that were alive before.
proof fn only_copies_are_unneeded<T: Owned>(
  before: GraphHeap<T>,
  after: GraphHeap<T>,
  top: Id<T>,
  changing: [Id<T>],
  copies: Map<Id<T>, Id<T>>,
) {
  spec was = before.model()
  spec draft = copies[top].index
  spec released = after.model().without_root(draft)

  require before.is_valid(), after.has_drafted(before, top, changing, copies), copies.has(top)
  require is_permutation(after.model().roots, was.roots + [draft])

  claim every object in 0..released.slots.size {
    released.root_count(object) == was.root_count(object)
  }

  claim every object in 0..released.slots.size {
    is_needed_apart_from(released, [draft], object) == was.is_alive(object)
  }

  draft_is_closed(before, after, top, changing, copies)
  draft_reaches_copies(before, after, top, changing, copies)
  paths_kept(after.model(), released)
  prove every object in 0..released.slots.size {
    released.root_count(object) == was.root_count(object)
  }

  only_new_objects_are_unneeded(was, before.graph.counts(), released, draft)
}

proof fn only_new_objects_are_unneeded(was: Model, counts: [Int], now: Model, start: u32) {
  require was.is_sound(), was.is_counted(counts, []), now.has_only_grown(was)
  require every object in 0..now.slots.size {
    now.root_count(object) == was.root_count(object)
      and if was.is_alive(object) {
        was.is_frozen(object) or not now.reaches(start, object)
      } else {
        not now.is_alive(object) or now.reaches(start, object)
      }
  }

  claim every object in 0..now.slots.size {
    is_needed_apart_from(now, [start], object) == was.is_alive(object)
  }

  prove every from in 0..now.slots.size {
    every to in 0..now.slots.size {
      if was.is_alive(from) and was.reaches(from, to) { now.reaches(from, to) }
    }
  } by {
    paths_stay_in(was, now, it => was.is_alive(it), from, to)
  }

  prove every from in 0..now.slots.size {
    every to in 0..now.slots.size {
      if was.is_alive(from) and now.reaches(from, to) { was.is_alive(to) }
    }
  }

  prove every object in 0..now.slots.size {
    if was.is_alive(object) { is_needed_apart_from(now, [start], object) }
  } by {
    live_object_is_needed(was, counts, object)
  }
}

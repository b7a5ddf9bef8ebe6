// NOTES.md's rules, in terms of the calls that read a heap.
//
// Each call on a valid heap claims that the heap then `follows` what it was, and so is valid again.
// So these hold after any number of calls.

part of frozengraph

// Rule 2. Two frozen objects share a leader, and so a count, exactly when each reaches the other.
pub proof fn groups_are_exact<T: Owned>(heap: GraphHeap<T>, a: Id<T>, b: Id<T>) {
  require heap.is_valid(), heap.is_frozen(a), heap.is_frozen(b)

  claim (heap.group_leader(a) == heap.group_leader(b))
    == (heap.reaches(a, b) and heap.reaches(b, a))
  claim if heap.reference_count(a) returns count and heap.reference_count(b) returns other_count {
    count == other_count or not (heap.reaches(a, b) and heap.reaches(b, a))
  }
}

// Rule 4. A frozen object that's still alive is frozen, with the same value, fields and leader.
pub proof fn frozen_object_never_changes<T: Owned>(
  before: GraphHeap<T>,
  after: GraphHeap<T>,
  id: Id<T>,
  number: Int,
) {
  require before.is_valid(), after.follows(before), before.is_frozen(id), after.has(id)

  claim after.is_frozen(id) and identical(after.value(id), before.value(id))
  claim after.group_leader(id) == before.group_leader(id)
  claim if before.field_count(id) returns was and after.field_count(id) returns now { now == was }
  claim if before.field(id, number) returns was and after.field(id, number) returns now {
    now == was
  }

  prove after.targets(id) == before.targets(id)
}

// Rule 5. An id stays good for as long as its slot has a root.
pub proof fn held_object_stays<T: Owned>(before: GraphHeap<T>, after: GraphHeap<T>, id: Id<T>) {
  require before.is_valid(),
    after.follows(before),
    before.has(id),
    after.model().roots.has(id.index)

  claim after.has(id) and after.root_count(id) > 0
}

// Rule 5. Each field of a live object is empty, or leads to a live object.
pub proof fn no_field_dangles<T: Owned>(heap: GraphHeap<T>, id: Id<T>, number: Size) {
  require heap.is_valid(), heap.has(id), number < heap.field_count(id)

  claim if heap.field(id, number) is some(target) {
    heap.has(target)
      and heap.reaches(id, target)
      and (heap.is_frozen(target) or not heap.is_frozen(id))
  }

  reaches_itself(heap.model(), id.index)
  if heap.targets(id).get(number) is some(target) and target != empty_field {
    reaches_further(heap.model(), id.index, id.index, target)
  }
}

// Rule 6. An object is only alive if a root reaches it, or a mutable object does.
pub proof fn nothing_frozen_leaks<T: Owned>(heap: GraphHeap<T>, id: Id<T>) {
  require heap.is_valid(), heap.has(id)

  claim is_needed(heap.model(), id.index)

  live_object_is_needed(heap.model(), heap.graph.counts(), id.index)
}

// Rule 8. A freed object's id expires, stays expired, and finds nothing.
pub proof fn freed_id_finds_nothing<T: Owned>(
  before: GraphHeap<T>,
  after: GraphHeap<T>,
  id: Id<T>,
) {
  require before.is_valid(), after.follows(before)
  require before.has_expired(id) or (before.has(id) and not after.has(id))

  claim after.has_expired(id) and not after.has(id) and after.value(id) fails :freed
}

// Rule 9. An id that one heap has given out names nothing in another, whatever either has done
// since. The writes, `retain` and `freeze` each claim to refuse such an id and change nothing, and
// `release` and the discards claim not to return for its root.
pub proof fn heaps_stay_apart<T: Owned>(
  before: GraphHeap<T>,
  after: GraphHeap<T>,
  other: GraphHeap<T>,
  id: Id<T>,
  number: Int,
) {
  require before.is_valid(), before.has(id), after.follows(before)
  require other.is_valid(), other.tag != after.tag

  claim after.owns(id) and not other.owns(id)
  claim not other.has(id) and not other.is_frozen(id)
  claim other.value(id) fails :wrong_heap and other.field(id, number) fails :wrong_heap
  claim other.field_count(id) fails :wrong_heap and other.group_leader(id) fails :wrong_heap
  claim other.reference_count(id) fails :wrong_heap
}

// Rule 11. Each object that top reaches reads the same as what stands for it in the draft, and each
// of its fields leads to another such pair. So they read the same along every path.
pub proof fn draft_reads_the_same<T: Owned>(
  before: GraphHeap<T>,
  after: GraphHeap<T>,
  top: Id<T>,
  changing: [Id<T>],
  copies: Map<Id<T>, Id<T>>,
  id: Id<T>,
  number: Int,
) {
  spec drafted = copies.get(id) else id

  require before.is_valid(), after.has_drafted(before, top, changing, copies)
  require before.has(id), before.reaches(top, id)

  claim after.has(drafted) and identical(after.value(drafted), before.value(id))
  claim if before.field_count(id) returns was and after.field_count(drafted) returns now {
    now == was
  }

  claim if before.field(id, number) returns was and after.field(drafted, number) returns now {
    match was {
      none => now is none
      some(target) => now == (copies.get(target) else target) and before.reaches(top, target)
    }
  }

  if before.targets(id).get(number) is some(target) and target != empty_field {
    reaches_further(before.model(), top.index, id.index, target)

    // The target was alive, so the thaw has left its slot alone.
    prove before.model().is_alive(target)
    prove after.model().slot(target) == before.model().slot(target)
  }

  if not copies.has(id) {
    shared_object_points_to_no_original(before, after, top, changing, copies, id.index)
  }

  // A shared object's fields count as redirected too, since none leads to an original.
  prove are_redirected(after.targets(drafted), before.targets(id), copies)
}

// Rule 11. No path from a draft's top leads to an original that was copied.
pub proof fn draft_avoids_originals<T: Owned>(
  before: GraphHeap<T>,
  after: GraphHeap<T>,
  top: Id<T>,
  changing: [Id<T>],
  copies: Map<Id<T>, Id<T>>,
  original: Id<T>,
) {
  require before.is_valid(), after.has_drafted(before, top, changing, copies)
  require copies.has(top), copies.has(original)

  claim not after.reaches(copies[top], original)

  draft_is_closed(before, after, top, changing, copies)
}

// Rule 12. Discarding a fresh draft restores the heap's size and every count. Besides `before`
// being valid, this requires just what `thaw` and `discard` claim.
pub proof fn discard_undoes_thaw<T: Owned>(
  before: GraphHeap<T>,
  thawed: GraphHeap<T>,
  after: GraphHeap<T>,
  top: Id<T>,
  changing: [Id<T>],
  copies: Map<Id<T>, Id<T>>,
  id: Id<T>,
) {
  spec draft = copies[top].index

  require before.is_valid(), thawed.has_drafted(before, top, changing, copies), copies.has(top)
  require is_permutation(thawed.model().roots, before.model().roots + [draft])
  require after.follows(thawed),
    has_discarded(after.model(), thawed.model().without_root(draft), [draft])

  claim after.size == before.size and after.has(id) == before.has(id)
  claim if before.reference_count(id) returns was and after.reference_count(id) returns now {
    now == was
  }

  only_copies_are_unneeded(before, thawed, top, changing, copies)
  prove has_same_objects(after.model(), before.model())
  same_objects_have_same_counts(before.model(), after.model())
}

// Rule 15. A shrink frees no object, and each reads as it did.
pub proof fn shrink_changes_no_object<T: Owned>(
  before: GraphHeap<T>,
  after: GraphHeap<T>,
  id: Id<T>,
  number: Int,
) {
  require before.is_valid(), after.has_shrunk(before)

  claim after.size == before.size and after.has(id) == before.has(id)
  claim after.is_frozen(id) == before.is_frozen(id)
  claim if before.has(id) {
    identical(after.value(id), before.value(id))
      and after.group_leader(id) == before.group_leader(id)
  }

  claim if before.field_count(id) returns was and after.field_count(id) returns now { now == was }
  claim if before.field(id, number) returns was and after.field(id, number) returns now {
    now == was
  }

  claim if before.reference_count(id) returns was and after.reference_count(id) returns now {
    now == was
  }

  padding_changes_nothing(after.model(), before.model())
  prove after.targets(id) == before.targets(id)
}

// Rule 13. Giving up some roots together, and then discarding one more, frees just what giving them
// all up together would. So by induction, that's what discarding each frees, in any order. Besides
// `before` being valid, this requires just what `discard_all` and `discard` claim.
pub proof fn together_is_one_by_one<T: Owned>(
  before: GraphHeap<T>,
  middle: GraphHeap<T>,
  after: GraphHeap<T>,
  starts: [u32],
  last: u32,
) {
  spec all = starts + [last]

  require before.is_valid(), middle.follows(before), middle.model().roots.has(last)
  require has_discarded(middle.model(), before.model().with_roots_of(middle.model()), starts)
  require has_discarded(after.model(), middle.model().without_root(last), [last])

  claim has_discarded(after.model(), before.model().with_roots_of(after.model()), all)

  released = before.model().with_roots_of(middle.model())
  prove before.model().with_roots_of(after.model()) == released.without_root(last)
  same_objects_are_needed(released, middle.model(), starts, last)
}

// Rule 14. However a draft has been edited or frozen, a copy only outlives its end if a root
// reaches it, or a live object that isn't one of the copies does.
pub proof fn no_copy_is_left_behind<T: Owned>(
  before: GraphHeap<T>,
  after: GraphHeap<T>,
  ids: [Id<T>],
  copies: Map<Id<T>, Id<T>>,
  its_copy: Id<T>,
) {
  spec now = after.model()

  require before.is_valid(), after.has_discarded_all(before, ids, copies)
  require copies.values().has(its_copy), after.has(its_copy)

  claim any from in 0..now.slots.size {
    now.is_alive(from)
      and now.reaches(from, its_copy.index)
      and (now.root_count(from) > 0
        or every id in copies.values() { id.index != from or not after.has(id) })
  }

  released = before.model().with_roots_of(now)
  live = before.live_among(copies.values())
  starts = indexes_of(ids) + indexes_of(live)
  prove every id in copies.values() {
    if after.is_alive(id) { released.any_reaches(starts, id.index) }
  } by {
    prove live.has(id) and starts.has(id.index)
    reaches_itself(released, id.index)
  }

  prove is_needed_apart_from(released, starts, its_copy.index)
  prove every from in 0..now.slots.size {
    if (released.root_count(from) > 0
          or (released.is_alive(from) and not released.any_reaches(starts, from)))
        and released.reaches(from, its_copy.index) {
      now.is_alive(from) and now.reaches(from, its_copy.index)
    }
  } by {
    reaches_itself(released, from)
    paths_stay_in(released, now, it => now.is_alive(it), from, its_copy.index)
  }
}

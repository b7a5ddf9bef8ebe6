// What follows from exact counts: nothing that's reached is freed, and nothing else stays.

import ./model { Model, Reference, Slot, program, same_items }
import ./reach {
  frozen_paths_last, paths_stay_in, reaches_further, reaches_itself, reaches_through,
}

// Each object that's alive was alive before, with the same fields.
pub spec fn keeps_survivors(after: Model, before: Model) -> Bool {
  every object in 0..after.slots.size {
    if after.is_alive(object) {
      before.is_alive(object) and after.fields(object) == before.fields(object)
    }
  }
}

// Each object that none of the starts reached is still alive.
pub spec fn keeps_unreached(after: Model, before: Model, starts: [u32]) -> Bool {
  opaque

  every object in 0..before.slots.size {
    if before.is_alive(object) and not before.any_reaches(starts, object) { after.is_alive(object) }
  }
}

pub proof fn reached_objects_survive(before: Model, after: Model) {
  require after.is_sound(), keeps_survivors(after, before)

  claim every from in 0..before.slots.size {
    every to in 0..before.slots.size {
      if after.is_alive(from) and before.reaches(from, to) { after.is_alive(to) }
    }
  } by {
    paths_stay_in(before, after, object => after.is_alive(object), from, to)
  }
}

// If any member outlived a release, some reference would still enter its group.
pub proof fn unreferenced_group_dies(before: Model, after: Model, counts: [Int], leader: Int) {
  require before.is_sound(), before.entering(leader).size == 0
  require after.is_sound(), after.is_counted(counts, []), after.has_only_freed(before)

  claim every member in 0..before.slots.size {
    if before.leader(member) == leader { not after.is_alive(member) }
  }

  if after.entering(leader).first() is some(reference) {
    prove after.entering(leader).count_of(reference) > 0
  }
}

// A root reaches it, or a mutable object does.
pub spec fn is_needed(model: Model, object: Int) -> Bool {
  any from in 0..model.slots.size {
    (model.root_count(from) > 0 or model.is_mutable(from)) and model.reaches(from, object)
  }
}

// A root reaches it, or a live object does that none of the starts reaches.
pub spec fn is_needed_apart_from(model: Model, starts: [u32], object: Int) -> Bool {
  any from in 0..model.slots.size {
    (model.root_count(from) > 0 or (model.is_alive(from) and not model.any_reaches(starts, from)))
      and model.reaches(from, object)
  }
}

pub proof fn need_passes_on(model: Model, starts: [u32], source: Int, object: Int) {
  require is_needed_apart_from(model, starts, source), model.reaches(source, object)

  claim is_needed_apart_from(model, starts, object)

  prove every from in 0..model.slots.size {
    if model.reaches(from, source) { model.reaches(from, object) }
  } by {
    reaches_through(model, from, source, object)
  }
}

spec fn ancestor_count(model: Model, object: Int) -> Int {
  claim result >= 0

  range_list(0, model.slots.size).count(from => model.reaches(from, object))
}

// Some reference enters its group. If that's a frozen object's field, fewer objects reach that one.
pub proof fn live_object_is_needed(model: Model, counts: [Int], object: Int) {
  require model.is_sound(), model.is_counted(counts, []), model.is_alive(object)
  decreases ancestor_count(model, object)

  claim is_needed(model, object)

  reaches_itself(model, object)
  if model.is_mutable(object) { return }

  entering = model.entering(model.leader(object))
  prove entering.size > 0 and entering.count_of(entering[0]) > 0
  Reference { source, target, .. } = entering[0]
  prove model.is_frozen(target) and model.reaches(target, object)
  if source == program { return }

  reaches_further(model, source, source, target)
  reaches_through(model, source, target, object)
  if model.is_mutable(source) { return }

  count_is_less(
    model.slots.size,
    from => model.reaches(from, source),
    from => model.reaches(from, object),
    object,
  )
  live_object_is_needed(model, counts, source)
}

// A release has freed just what nothing needs, if it has left no such object that's mutable.
pub proof fn just_the_needed_survive(starts: [u32], released: Model, after: Model, counts: [Int]) {
  require after.is_sound(), after.is_counted(counts, []), after.has_only_freed(released)
  require keeps_unreached(after, released, starts)
  require every object in 0..after.slots.size {
    if after.is_mutable(object) { is_needed_apart_from(released, starts, object) }
  }

  claim every object in 0..after.slots.size {
    if after.is_alive(object) { is_needed_apart_from(released, starts, object) }
  } by {
    survivor_is_needed(starts, released, after, counts, object)
  }

  claim every object in 0..after.slots.size {
    if is_needed_apart_from(released, starts, object) { after.is_alive(object) }
  }
}

// If no unneeded mutable object is left, then no unneeded frozen one is either.
proof fn survivor_is_needed(
  starts: [u32],
  released: Model,
  after: Model,
  counts: [Int],
  object: Int,
) {
  require after.is_sound(), after.is_counted(counts, []), after.has_only_freed(released)
  require after.is_alive(object),
    every other in 0..after.slots.size {
      if after.is_mutable(other) { is_needed_apart_from(released, starts, other) }
    }

  claim is_needed_apart_from(released, starts, object)

  live_object_is_needed(after, counts, object)
  prove every from in 0..after.slots.size {
    if (after.root_count(from) > 0 or after.is_mutable(from)) and after.reaches(from, object) {
      is_needed_apart_from(released, starts, object)
    }
  } by {
    paths_stay_in(after, released, it => after.is_alive(it), from, object)

    // A mutable survivor is needed, and so is all that it reaches.
    if after.is_mutable(from) { need_passes_on(released, starts, from, object) }
  }
}

proof fn count_is_less(end: Int, fewer: fn(Int) -> Bool, more: fn(Int) -> Bool, extra: Int) {
  require more(extra),
    not fewer(extra),
    every at in 0..end {
      if fewer(at) { more(at) }
    }

  decreases end

  claim range_list(0, end).count(fewer) + Int(0 <= extra < end) <= range_list(0, end).count(more)

  if end > 0 { count_is_less(end - 1, fewer, more, extra) }
}

// How many of the objects below `end` are mutable, and reached from `start`.
pub spec fn reached_count(model: Model, start: Int, end: Int) -> Int {
  range_list(0, end).count(object => model.is_mutable(object) and model.reaches(start, object))
}

pub proof fn newly_frozen_counted(before: Model, after: Model, start: Int, end: Int) {
  require after.has_frozen(before, start), 0 <= end <= before.slots.size
  decreases end

  claim Model { ..after, slots: after.slots[..end] }.frozen_count()
    == Model { ..before, slots: before.slots[..end] }.frozen_count()
      + reached_count(before, start, end)
  claim Model { ..after, slots: after.slots[..end] }.live_count()
    == Model { ..before, slots: before.slots[..end] }.live_count()

  if end > 0 { newly_frozen_counted(before, after, start, end - 1) }
}

pub proof fn frozen_reach_frozen(model: Model, start: Int) {
  require model.is_sound(), model.is_frozen(start)

  claim every object in 0..model.slots.size {
    if model.reaches(start, object) { model.is_frozen(object) }
  }

  claim reached_count(model, start, model.slots.size) == 0

  prove every object in 0..model.slots.size {
    if model.reaches(start, object) { model.is_frozen(object) }
  } by {
    frozen_paths_last(model, model, start, object)
  }
}

// The same objects are alive, with the same fields and roots. There may be more vacant slots.
pub spec fn has_same_objects(after: Model, before: Model) -> Bool {
  after.slots.size >= before.slots.size and every object, slot in after.slots {
    slot.is_alive == before.is_alive(object)
      and (slot == before.slot(object) or not slot.is_alive)
      and after.fields(object) == before.fields(object)
      and after.root_count(object) == before.root_count(object)
  }
}

pub proof fn same_objects_have_same_counts(before: Model, after: Model) {
  require before.is_sound(), after.is_sound(), has_same_objects(after, before)

  claim after.live_count() == before.live_count()
  claim every leader in 0..before.slots.size {
    if before.is_leader(leader) { after.entering(leader).size == before.entering(leader).size }
  } by {
    prove every it: Reference { after.has(it) == before.has(it) }
    prove every it: Reference {
      if before.has(it) { after.leader(it.target) == before.leader(it.target) }
    }

    same_items(after.entering(leader), before.entering(leader))
  }

  same_live_count(before.slots, after.slots)
}

pub proof fn same_live_count(fewer: [Slot], more: [Slot]) {
  require fewer.size <= more.size,
    every object, slot in more {
      slot.is_alive == (object < fewer.size and fewer[object].is_alive)
    }

  decreases more.size

  claim more.count(slot => slot.is_alive) == fewer.count(slot => slot.is_alive)

  if more.size > 0 {
    same_live_count(fewer[..min(fewer.size, more.size - 1)], more[..more.size - 1])
  }
}

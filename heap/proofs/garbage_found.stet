// Why the counts show which of the objects that some roots reach are garbage.

part of garbage

spec fn can_discard(graph: Graph, starts: [u32]) -> Bool {
  graph.is_valid([]) and graph.deferred_count == 0 and graph.model().has_roots(starts)
}

pub spec fn Garbage.has(self, object: Int) -> Bool {
  is_in(@reached, object) and not is_in(@needed, object)
}

// The garbage is just the mutable objects that nothing needs, now that the starts' roots are gone.
pub spec fn Garbage.is_exact(self, model: Model, starts: [u32]) -> Bool {
  (every object in @reached { model.is_mutable(object) }) and every object in 0..model.slots.size {
    @has(object) == (model.is_mutable(object) and not is_needed_apart_from(model, starts, object))
  }
}

// These are the mutable objects that the starts reach.
spec fn is_mutable_reach(model: Model, starts: [u32], objects: Set<u32>) -> Bool {
  are_reached(model, starts, objects)
    and (every start in starts { objects.has(start) or model.is_frozen(start) })
    and every object in objects {
      model.is_mutable(object) and every target in model.fields(object) {
        if model.is_mutable(target) { objects.has(target) }
      }
    }
}

proof fn reach_outlasts_roots(model: Model, roots: [u32], starts: [u32], objects: Set<u32>) {
  require is_mutable_reach(model, starts, objects)

  claim is_mutable_reach(model.without_roots(roots), starts, objects)

  paths_kept(model, model.without_roots(roots))
}

// It has a root, or a field of an object that wasn't reached points to it.
spec fn is_held(model: Model, reached: Set<u32>, object: u32) -> Bool {
  model.root_count(object) > 0 or any source in 0..model.slots.size {
    not is_in(reached, source) and model.points_to(source, object)
  }
}

// Whether a reference is one of the fields that come before this one.
spec fn is_met(it: Reference, reached: Set<u32>, at: Int, number: Int) -> Bool {
  u32.of(it.source) is some(source)
    and reached.position(source) is some(position)
    and (position < at or (position == at and it.number < number))
}

spec fn unmet(model: Model, reached: Set<u32>, at: Int, number: Int, object: Int) -> [Reference] {
  opaque

  claim every it: Reference {
    result.count_of(it)
      == if is_met(it, reached, at, number) { 0 } else { model.entering(object).count_of(it) }
  }

  those(model.entering(object), it => not is_met(it, reached, at, number))
}

// Each count has all of its object's references, but the fields that come before this one.
spec fn are_unmet(counts: [Int], model: Model, reached: Set<u32>, at: Int, number: Int) -> Bool {
  opaque

  model.is_sound()
    and (every object in reached { model.is_mutable(object) })
    and counts.size == reached.size
    and every position, count in counts {
      count == unmet(model, reached, at, number, reached.key_at(position)).size
    }
}

// Each count has all of its object's references, but the starts' roots.
spec fn leave_out(counts: [Int], model: Model, reached: Set<u32>, starts: [u32]) -> Bool {
  counts.size == reached.size and every position, count in counts {
    object = reached.key_at(position)
    count == model.entering(object).size - starts.count_of(object)
  }
}

proof fn count_begun(model: Model, reached: Set<u32>, starts: [u32], counts: [Int]) {
  spec released = model.without_roots(starts)

  require model.is_sound(), model.has_roots(starts), leave_out(counts, model, reached, starts)
  require every object in reached { model.is_mutable(object) }

  claim are_unmet(counts, released, reached, 0, 0)

  roots_removed(model, starts)
  prove every object in reached {
    unmet(released, reached, 0, 0, object).size == released.entering(object).size
  } by {
    same_items(unmet(released, reached, 0, 0, object), released.entering(object))
  }
}

proof fn field_met(counts: [Int], model: Model, reached: Set<u32>, at: Int, number: Int) {
  spec source = reached.key_at(at)
  spec target = model.fields(source)[number]

  require 0 <= at < reached.size, 0 <= number < model.fields(source).size
  require are_unmet(counts, model, reached, at, number)

  claim are_unmet(
    added(counts, reached.position(target) else -1, -1),
    model,
    reached,
    at,
    number + 1,
  )

  field = Reference { source, number, target }
  prove every object in reached {
    unmet(model, reached, at, number, object).size
      == unmet(model, reached, at, number + 1, object).size + Int(object == target)
  } by {
    same_items(
      unmet(model, reached, at, number, object),
      unmet(model, reached, at, number + 1, object) + if object == target { [field] } else { [] },
    )
  }
}

proof fn object_met(counts: [Int], model: Model, reached: Set<u32>, at: Int) {
  spec end = model.fields(reached.key_at(at)).size

  require 0 <= at < reached.size, are_unmet(counts, model, reached, at, end)

  claim are_unmet(counts, model, reached, at + 1, 0)

  prove every object in reached {
    unmet(model, reached, at, end, object).size == unmet(model, reached, at + 1, 0, object).size
  } by {
    same_items(unmet(model, reached, at, end, object), unmet(model, reached, at + 1, 0, object))
  }
}

proof fn count_ended(counts: [Int], model: Model, reached: Set<u32>) {
  require are_unmet(counts, model, reached, reached.size, 0)

  claim counts.size == reached.size and every position, count in counts {
    (count > 0) == is_held(model, reached, reached.key_at(position))
  }

  prove every object in reached {
    (unmet(model, reached, reached.size, 0, object).size > 0) == is_held(model, reached, object)
  } by {
    unmet_means_held(model, reached, object)
  }
}

proof fn unmet_means_held(model: Model, reached: Set<u32>, object: u32) {
  spec left = unmet(model, reached, reached.size, 0, object)

  require model.is_sound(), model.is_mutable(object)

  claim (left.size > 0) == is_held(model, reached, object)

  if left.first() is some(it) {
    prove left.count_of(it) > 0
    prove model.has(it) and it.target == object and not is_in(reached, it.source)
  } else {
    prove left.count_of(Reference { source: program, number: 0, target: object }) == 0
    prove every source in 0..model.slots.size {
      every number, target in model.fields(source) { target != object or is_in(reached, source) }
    } by {
      prove left.count_of(Reference { source, number, target }) == 0
    }
  }
}

proof fn garbage_found(garbage: Garbage, model: Model, starts: [u32], held: [u32]) {
  spec reached = garbage.reached

  require model.is_sound(), every start in starts { model.is_alive(start) }
  require is_mutable_reach(model, starts, reached)
  require is_mutable_reach(model, held, garbage.needed)
  require every object: u32 {
    held.has(object) == (reached.has(object) and is_held(model, reached, object))
  }

  claim garbage.is_exact(model, starts)

  prove every start in starts {
    every object in 0..model.slots.size {
      if model.is_mutable(object) and model.reaches(start, object) { is_in(reached, object) }
    }
  } by {
    paths_stay_in(model, model, it => is_in(reached, it) or model.is_frozen(it), start, object)
  }

  prove every object in held { is_needed_apart_from(model, starts, object) } by {
    held_object_is_needed(model, reached, starts, object)
  }

  prove every object in garbage.needed { is_needed_apart_from(model, starts, object) } by {
    if held.first_where(it => model.reaches(it, object)) is some(holder) {
      need_passes_on(model, starts, holder, object)
    }
  }

  prove every object in 0..model.slots.size {
    if model.is_mutable(object) and not is_in(reached, object) {
      is_needed_apart_from(model, starts, object)
    }
  }

  prove every from in 0..model.slots.size {
    every object in 0..model.slots.size {
      if not garbage.has(from) and model.reaches(from, object) { not garbage.has(object) }
    }
  } by {
    paths_stay_in(model, model, it => not garbage.has(it), from, object)
  }
}

proof fn held_object_is_needed(model: Model, reached: Set<u32>, starts: [u32], object: u32) {
  require model.is_sound(), model.is_mutable(object), is_held(model, reached, object)
  require every other in 0..model.slots.size {
    if model.is_mutable(other) and model.any_reaches(starts, other) { is_in(reached, other) }
  }

  claim is_needed_apart_from(model, starts, object)

  prove every source in 0..model.slots.size {
    if model.points_to(source, object) {
      model.is_mutable(source) and model.reaches(source, object)
    }
  } by {
    reaches_further(model, source, source, object)
  }
}

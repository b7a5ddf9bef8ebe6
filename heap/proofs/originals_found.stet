// Why the two searches find just the objects that a draft has to copy.

part of thawer

// Top reaches it, and it reaches a listed object.
pub spec fn must_copy(model: Model, top: u32, listed: [u32], object: Int) -> Bool {
  model.reaches(top, object) and is_ancestor(model, listed, object)
}

spec fn is_ancestor(model: Model, listed: [u32], object: Int) -> Bool {
  any end in listed { model.reaches(object, end) }
}

// These are the objects that a draft must copy, once each, and top is the first.
pub spec fn are_originals(originals: [u32], model: Model, top: u32, listed: [u32]) -> Bool {
  originals.first() == top
    and is_distinct(originals)
    and (every object in originals { model.is_frozen(object) })
    and every object: u32 {
      originals.has(object) == must_copy(model, top, listed, object)
    }
}

// Top reaches all of these, and they include all that have to be copied.
spec fn has_all_originals(reached: Set<u32>, model: Model, top: u32, listed: [u32]) -> Bool {
  (every object in reached { model.is_frozen(object) and model.reaches(top, object) })
    and every object: u32 {
      if must_copy(model, top, listed, object) { reached.has(object) }
    }
}

// No path leads from an earlier freeze back to a listed object.
proof fn nothing_is_missed(
  model: Model,
  order: FreezeOrder,
  top: u32,
  listed: [u32],
  earliest: u32,
  reached: Set<u32>,
) {
  require model.is_sound(), order.is_valid(model), model.is_frozen(top)
  require reached.has(top), are_reached(model, [top], reached)
  require every object in listed { order.number(object) >= earliest }
  require every object in reached {
    every target in model.fields(object) {
      target == empty_field or reached.has(target) or order.number(target) < earliest
    }
  }

  claim has_all_originals(reached, model, top, listed)
  claim every object in listed { reached.has(object) == model.reaches(top, object) }

  prove every object: u32 {
    if model.reaches(top, object) { model.is_frozen(object) }
  } by {
    paths_stay_in(model, model, it => model.is_frozen(it), top, object)
  }

  prove every object: u32 {
    if model.reaches(top, object) {
      reached.has(object) or is_earlier(model, order, earliest, object)
    }
  } by {
    paths_stay_in(
      model,
      model,
      it => model.is_frozen(it) and (is_in(reached, it) or is_earlier(model, order, earliest, it)),
      top,
      object,
    )
  }

  prove every object: u32 {
    every end in listed {
      if model.reaches(object, end) { not is_earlier(model, order, earliest, object) }
    }
  } by {
    if is_earlier(model, order, earliest, object) {
      paths_stay_in(model, model, it => is_earlier(model, order, earliest, it), object, end)
    }
  }
}

spec fn is_earlier(model: Model, order: FreezeOrder, earliest: u32, object: Int) -> Bool {
  model.is_frozen(object) and order.number(object) < earliest
}

spec fn are_positions(positions: [Int], objects: [u32], within: Set<u32>) -> Bool {
  positions.size == objects.size
    and every at, object in objects { within.position(object) == positions[at] }
}

// It has the fields of the objects before `end`, and these targets of the next one's.
spec fn lists_sources(
  sources: [List<Int>],
  model: Model,
  objects: Set<u32>,
  end: Int,
  targets: [u32],
) -> Bool {
  sources.size == objects.size and every position, list in sources {
    target = objects.key_at(position)
    (every at in list { is_source(model, objects, end, targets, at, target) })
      and every at in 0..objects.size {
        if is_source(model, objects, end, targets, at, target) { list.has(at) }
      }
  }
}

spec fn is_source(
  model: Model,
  objects: Set<u32>,
  end: Int,
  targets: [u32],
  at: Int,
  target: u32,
) -> Bool {
  0 <= at < objects.size
    and if at < end {
      model.points_to(objects.key_at(at), target)
    } else {
      at == end and targets.has(target)
    }
}

// Each end is marked or pending, and so is each source of a position that's marked.
spec fn marks_all(marks: [Bool], sources: [List<Int>], ends: [Int], pending: [Int]) -> Bool {
  marks.size == sources.size
    and (every end in ends { marks.get(end) == true or pending.has(end) })
    and every at, is_marked in marks {
      if is_marked {
        every source in sources[at] { marks.get(source) == true or pending.has(source) }
      }
    }
}

spec fn ancestors_within(model: Model, listed: [u32], objects: Set<u32>) -> [Bool] {
  opaque

  claim result.size == objects.size
  claim every at, mark in result { mark == is_ancestor(model, listed, objects.key_at(at)) }

  objects.keys().map(object => is_ancestor(model, listed, object))
}

proof fn source_is_ancestor(model: Model, listed: [u32], source: Int, target: Int) {
  require model.points_to(source, target), is_ancestor(model, listed, target)

  claim is_ancestor(model, listed, source)

  reaches_further(model, source, source, target)
  prove every end in listed {
    if model.reaches(target, end) { model.reaches(source, end) }
  } by {
    reaches_through(model, source, target, end)
  }
}

proof fn ancestors_are_closed(
  model: Model,
  listed: [u32],
  reached: Set<u32>,
  sources: [List<Int>],
  ends: [Int],
) {
  spec marks = ancestors_within(model, listed, reached)

  require lists_sources(sources, model, reached, reached.size, [])
  require are_positions(ends, listed, reached)

  claim marks_all(marks, sources, ends, [])

  prove every at in 0..marks.size {
    every source in sources[at] {
      if marks[at] { marks.get(source) == true }
    }
  } by {
    if marks[at] {
      source_is_ancestor(model, listed, reached.key_at(source), reached.key_at(at))
    }
  }
}

// No path leads from an object that isn't marked to one that is.
proof fn marks_are_exact(
  model: Model,
  top: u32,
  listed: [u32],
  reached: Set<u32>,
  sources: [List<Int>],
  ends: [Int],
  marks: [Bool],
) {
  require model.is_sound(), has_all_originals(reached, model, top, listed)
  require lists_sources(sources, model, reached, reached.size, [])
  require are_positions(ends, listed, reached), marks_all(marks, sources, ends, [])
  require every at, mark in marks { is_ancestor(model, listed, reached.key_at(at)) or not mark }

  claim every object: u32 {
    has_mark(marks, reached, object) == must_copy(model, top, listed, object)
  }

  prove every source in 0..model.contents.size {
    every target in model.fields(source) {
      if model.reaches(top, source)
          and not has_mark(marks, reached, source)
          and target != empty_field {
        model.reaches(top, target) and not has_mark(marks, reached, target)
      }
    }
  } by {
    reaches_further(model, top, source, target)
    if has_mark(marks, reached, target) {
      source_is_ancestor(model, listed, source, target)
      prove sources[reached.position(target) else 0].has(reached.position(u32(source)) else 0)
    }
  }

  prove every object: u32 {
    every end in listed {
      if model.reaches(top, object) and model.reaches(object, end) {
        has_mark(marks, reached, object)
      }
    }
  } by {
    if not has_mark(marks, reached, object) {
      paths_stay_in(
        model,
        model,
        it => model.reaches(top, it) and not has_mark(marks, reached, it),
        object,
        end,
      )
    }
  }
}

spec fn has_mark(marks: [Bool], objects: Set<u32>, object: Int) -> Bool {
  u32.of(object) is some(index) and objects.position(index) is some(at) and marks.get(at) == true
}

// The last step of a path from top to an original is from another original.
pub proof fn original_has_source(originals: [u32], model: Model, top: u32, listed: [u32], at: Int) {
  require model.is_sound(), are_originals(originals, model, top, listed), 0 < at < originals.size

  claim any source in originals { model.points_to(source, originals[at]) }

  last_step(model, top, originals[at])
  prove every last in 0..model.contents.size {
    if model.reaches(top, last) and model.points_to(last, originals[at]) {
      originals.has(u32(last))
    }
  } by {
    source_is_ancestor(model, listed, last, originals[at])
  }
}

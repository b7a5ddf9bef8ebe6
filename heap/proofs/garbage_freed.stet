// Why a release frees all of the garbage once its cycles are broken, and so just what isn't needed.

part of garbage

// The fields that led to an object at or before this position have been emptied.
spec fn Garbage.keeps_only_forward(self, fields: [u32], before: [u32], at: Int) -> Bool {
  fields.size == before.size and every number, target in before {
    fields[number] == if 0 <= @position(target) <= at { empty_field } else { target }
  }
}

// The only change is to the fields of the garbage before `end`, which now all lead forward.
pub spec fn Garbage.has_broken(self, after: Model, before: Model, end: Int) -> Bool {
  after == Model { ..before, contents: after.contents }
    and after.contents.size == before.contents.size
    and every object in 0..before.contents.size {
      if @has(object) and @position(object) < end {
        @keeps_only_forward(after.fields(object), before.fields(object), @position(object))
      } else {
        after.contents[object] == before.contents[object]
      }
    }
}

spec fn Garbage.position(self, object: Int) -> Int {
  claim result >= -1

  if u32.of(object) is some(index) { @reached.position(index) else -1 } else { -1 }
}

pub spec fn Garbage.is_broken_in(self, after: Model, before: Model) -> Bool {
  @has_broken(after, before, @reached.size)
}

// `released` has lost the starts' roots, and `broken` is the same with its cycles broken.
pub proof fn garbage_freed(
  garbage: Garbage,
  starts: [u32],
  released: Model,
  broken: Model,
  after: Model,
  counts: [Int],
) {
  require released.is_sound(), garbage.is_exact(released, starts)
  require garbage.is_broken_in(broken, released)
  require after.is_sound(), after.is_counted(counts, []), after.has_only_freed(broken)
  require keeps_unreached(after, broken, starts)

  claim after.has_only_freed(released)
  claim every object in 0..after.slots.size {
    if after.is_alive(object) { is_needed_apart_from(released, starts, object) }
  }

  claim every object in 0..after.slots.size {
    if is_needed_apart_from(released, starts, object) { after.is_alive(object) }
  }

  prove every object in 0..after.slots.size {
    if garbage.has(object) { not after.is_alive(object) }
  } by {
    garbage_dies(garbage, starts, released, broken, after, counts, object)
  }

  prove every start in starts {
    every object in 0..after.slots.size {
      if broken.reaches(start, object) { released.reaches(start, object) }
    }
  } by {
    breaking_adds_no_path(garbage, released, broken, start, object)
  }

  just_the_needed_survive(starts, released, after, counts)
}

proof fn breaking_adds_no_path(garbage: Garbage, before: Model, after: Model, from: Int, to: Int) {
  require garbage.is_broken_in(after, before), after.reaches(from, to)

  claim before.reaches(from, to)

  prove every source in 0..after.contents.size {
    every target in after.fields(source) {
      if before.reaches(from, source) and target != empty_field { before.reaches(from, target) }
    }
  } by {
    reaches_further(before, from, source, target)
  }

  paths_stay_in(after, after, object => before.reaches(from, object), from, to)
}

// If it were alive, a reference would enter it, and that could only come from earlier garbage.
proof fn garbage_dies(
  garbage: Garbage,
  starts: [u32],
  released: Model,
  broken: Model,
  after: Model,
  counts: [Int],
  object: Int,
) {
  require released.is_sound(), garbage.is_exact(released, starts)
  require garbage.is_broken_in(broken, released), garbage.has(object)
  require after.is_sound(), after.is_counted(counts, []), after.has_only_freed(broken)
  decreases garbage.position(object) + 1

  claim not after.is_alive(object)

  if not after.is_alive(object) { return }

  entering = after.entering(object)
  prove after.is_mutable(object) and entering.size > 0 and entering.count_of(entering[0]) > 0
  Reference { source, target, .. } = entering[0]
  prove target == object
  reaches_itself(released, object)
  prove source != program and after.points_to(source, object) and after.is_mutable(source)
  if garbage.has(source) {
    garbage_dies(garbage, starts, released, broken, after, counts, source)
  } else {
    reaches_further(released, source, source, object)
    need_passes_on(released, starts, source, object)
  }
}

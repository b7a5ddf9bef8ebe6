// Lemmas about which objects reach which.

import ../field_pool { empty_field }
import ./model { Model, Steps }

proof fn reached(model: Model, from: Int, to: Int, steps: Steps) {
  require model.reaches_in(from, to, steps.count)

  claim model.reaches(from, to)
}

pub proof fn reaches_itself(model: Model, object: Int) { claim model.reaches(object, object) }

pub proof fn reaches_further(model: Model, from: Int, last: Int, to: Int) {
  require model.reaches(from, last), model.points_to(last, to)

  claim model.reaches(from, to)

  prove every steps: Steps {
    if model.reaches_in(from, last, steps.count) { model.reaches(from, to) }
  } by {
    reached(model, from, to, Steps { count: max(steps.count, 0) + 1 })
  }
}

// A path to another object ends with a field.
pub proof fn last_step(model: Model, from: Int, to: Int) {
  require model.reaches(from, to), from != to

  claim any last in 0..model.contents.size {
    model.reaches(from, last) and model.points_to(last, to)
  }
}

// No field leads out of a set of objects.
pub spec fn stays_in(model: Model, is_in: fn(Int) -> Bool) -> Bool {
  every source in 0..model.contents.size {
    every target in model.fields(source) {
      if is_in(source) and target != empty_field { is_in(target) }
    }
  }
}

// Then nor does any path, and the paths are the same in a model where that set has the same fields.
pub proof fn paths_stay_in(model: Model, other: Model, is_in: fn(Int) -> Bool, from: Int, to: Int) {
  require stays_in(model, is_in), is_in(from), model.reaches(from, to)
  require every object in 0..model.contents.size {
    if is_in(object) { other.fields(object) == model.fields(object) }
  }

  claim is_in(to) and other.reaches(from, to)

  prove every steps: Steps {
    if model.reaches_in(from, to, steps.count) { is_in(to) and other.reaches(from, to) }
  } by {
    steps_stay_in(model, other, is_in, from, to, steps.count)
  }
}

proof fn steps_stay_in(
  model: Model,
  other: Model,
  is_in: fn(Int) -> Bool,
  from: Int,
  to: Int,
  steps: Int,
) {
  require stays_in(model, is_in), is_in(from), model.reaches_in(from, to, steps)
  require every object in 0..model.contents.size {
    if is_in(object) { other.fields(object) == model.fields(object) }
  }

  decreases steps

  claim is_in(to) and other.reaches(from, to)

  if steps > 0 {
    prove every last in 0..model.contents.size {
      if model.reaches_in(from, last, steps - 1) and model.points_to(last, to) {
        is_in(to) and other.reaches(from, to)
      }
    } by {
      steps_stay_in(model, other, is_in, from, last, steps - 1)
      reaches_further(other, from, last, to)
    }
  }
}

pub proof fn reaches_through(model: Model, from: Int, middle: Int, to: Int) {
  require model.reaches(from, middle), model.reaches(middle, to)

  claim model.reaches(from, to)

  prove every source in 0..model.contents.size {
    every target in model.fields(source) {
      if model.reaches(from, source) and target != empty_field { model.reaches(from, target) }
    }
  } by {
    reaches_further(model, from, source, target)
  }

  paths_stay_in(model, model, object => model.reaches(from, object), middle, to)
}

// A frozen object that's still alive reaches just what it did, and all of that is alive too.
pub proof fn frozen_paths_last(before: Model, after: Model, from: Int, to: Int) {
  require before.is_closed(), after.is_closed(), after.follows(before)
  require before.is_frozen(from), after.is_alive(from)

  claim after.reaches(from, to) == before.reaches(from, to)
  claim if before.reaches(from, to) { before.is_frozen(to) and after.is_alive(to) }

  if before.reaches(from, to) {
    paths_stay_in(
      before,
      after,
      object => before.is_frozen(object) and after.is_alive(object),
      from,
      to,
    )
  }

  if after.reaches(from, to) {
    paths_stay_in(
      after,
      before,
      object => before.is_frozen(object) and after.is_alive(object),
      from,
      to,
    )
  }
}

// So a call that freezes nothing keeps the groups exact.
pub proof fn groups_last(before: Model, after: Model) {
  require before.is_sound(), after.is_closed(), after.follows(before)
  require every object in 0..after.slots.size {
    if after.is_frozen(object) { before.is_frozen(object) }
  }

  claim after.has_exact_groups()

  prove every a in 0..after.slots.size {
    every b in 0..after.slots.size {
      if after.is_frozen(a) { after.reaches(a, b) == before.reaches(a, b) }
    }
  } by {
    frozen_paths_last(before, after, a, b)
  }
}

pub proof fn paths_kept(before: Model, after: Model) {
  require after.contents == before.contents

  claim every a in 0..before.slots.size {
    every b in 0..before.slots.size { after.reaches(a, b) == before.reaches(a, b) }
  } by {
    if before.reaches(a, b) { paths_stay_in(before, after, _ => true, a, b) }
  }
}

// Why a new object, a new or released root, or a write keeps a model sound and its counts right.

import ../field_pool { empty_field }
import ./lifetimes { same_live_count }
import ./lists { added }
import ./model { Model, Reference, Slot, program, same_items }
import ./reach { groups_last }

pub proof fn object_added(before: Model, after: Model, object: Int, field_count: Int) {
  require before.is_sound(), after.has_added(before, object, field_count)

  claim after.is_sound() and after.follows(before)
  claim after.entering(object).size == 0
  claim after.live_count() == before.live_count() + 1 by {
    same_live_count(before.slots, after.slots.with_item_at(object, Slot {}))
  }

  claim every leader in 0..before.slots.size {
    if before.is_leader(leader) { after.entering(leader).size == before.entering(leader).size }
  }

  prove after.is_closed() and after.follows(before)

  groups_last(before, after)
  same_items(after.entering(object), [])
  prove every leader in 0..before.slots.size {
    if before.is_leader(leader) { after.entering(leader).size == before.entering(leader).size }
  } by {
    same_items(after.entering(leader), before.entering(leader))
  }
}

// A reference that has been counted, and hasn't been stored anywhere yet.
pub proof fn reference_counted(model: Model, counts: [Int], target: u32) {
  require model.is_sound(), model.is_counted(counts, [])
  require target == empty_field or model.is_alive(target)

  claim model.is_counted(added(counts, model.leader(target), 1), [target])
}

pub proof fn root_added(model: Model, counts: [Int], object: u32) {
  spec after = model.with_root(object)

  require model.is_sound(), model.is_counted(counts, [object]), model.is_alive(object)

  claim after.is_sound() and after.follows(model) and after.is_counted(counts, [])

  groups_last(model, after)
  root = Reference { source: program, number: model.root_count(object), target: object }
  prove every leader in 0..model.slots.size {
    after.entering(leader).size == model.entering(leader).size + Int(leader == model.leader(object))
  } by {
    same_items(after.entering(leader), model.entering(leader) + if_entering(model, root, leader))
  }
}

pub proof fn root_removed(model: Model, counts: [Int], object: u32) {
  spec after = model.without_root(object)

  require model.is_sound(), model.is_counted(counts, []), model.roots.has(object)

  claim after.is_sound() and after.follows(model) and after.is_counted(counts, [object])
  claim model.is_alive(object)

  root_stops_entering(model, object)
}

pub proof fn roots_removed(model: Model, objects: [u32]) {
  spec after = model.without_roots(objects)

  require model.is_sound(), model.has_roots(objects)
  decreases objects.size

  claim after.is_sound()
  claim every object: u32 {
    if model.is_mutable(object) {
      model.entering(object).size == after.entering(object).size + objects.count_of(object)
    }
  }

  if objects.last() is some(last) {
    others = objects[..objects.size - 1]
    roots_removed(model, others)
    root_stops_entering(model.without_roots(others), last)
  }
}

proof fn root_stops_entering(model: Model, object: u32) {
  spec after = model.without_root(object)

  require model.is_sound(), model.roots.has(object)

  claim after.is_sound() and after.follows(model)
  claim every leader in 0..model.slots.size {
    model.entering(leader).size == after.entering(leader).size + Int(leader == model.leader(object))
  } by {
    root = Reference { source: program, number: after.root_count(object), target: object }
    same_items(model.entering(leader), after.entering(leader) + if_entering(model, root, leader))
  }

  groups_last(model, after)
}

pub proof fn fields_written(model: Model, object: Int, fields: [u32]) {
  spec after = model.with_fields(object, fields)

  require model.is_sound(), model.is_mutable(object)
  require every target in fields { target == empty_field or model.is_alive(target) }

  claim after.is_sound() and after.follows(model)

  groups_last(model, after)
}

pub proof fn field_added(model: Model, counts: [Int], object: Int, target: u32) {
  spec after = model.with_fields(object, model.fields(object) + [target])

  require model.is_sound(), model.is_counted(counts, [target]), model.is_mutable(object)

  claim after.is_counted(counts, []) and after.follows(model)

  field = Reference { source: object, number: model.fields(object).size, target }
  prove every leader in 0..model.slots.size {
    after.entering(leader).size == model.entering(leader).size + Int(leader == model.leader(target))
  } by {
    same_items(after.entering(leader), model.entering(leader) + if_entering(model, field, leader))
  }
}

pub proof fn field_replaced(model: Model, counts: [Int], object: Int, number: Int, target: u32) {
  spec previous = model.fields(object)[number]
  spec after = model.with_fields(object, model.fields(object).with_item_at(number, target))

  require model.is_sound(), model.is_counted(counts, [target]), model.is_mutable(object)
  require 0 <= number < model.fields(object).size

  claim after.is_counted(counts, [previous]) and after.follows(model)
  claim if previous == empty_field {
    after.is_counted(counts, [])
  } else {
    model.is_alive(previous)
  }

  field = Reference { source: object, number, target }
  prove every leader in 0..model.slots.size {
    after.entering(leader).size + Int(leader == model.leader(previous))
      == model.entering(leader).size + Int(leader == model.leader(target))
  } by {
    same_items(
      after.entering(leader) + if_entering(model, Reference { ..field, target: previous }, leader),
      model.entering(leader) + if_entering(model, field, leader),
    )
  }
}

spec fn if_entering(model: Model, reference: Reference, leader: Int) -> [Reference] {
  if model.leader(reference.target) == leader { [reference] } else { [] }
}

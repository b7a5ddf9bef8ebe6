// Why a release only frees objects that its own object reaches.

import ../field_pool { empty_field }
import ../runs { Run }
import ./model { Model, Slot }
import ./reach { reaches_further, reaches_through }

// The objects that `start` reached when the release began.
pub spec data Scope { model: Model, start: Int }

pub spec fn Scope.has(self, object: Int) -> Bool { @model.reaches(@start, object) }

// It has each object that has been freed since, and each target that's owed a release.
pub spec fn Scope.covers(self, slots: [Slot], owed: [u32]) -> Bool {
  opaque

  (every target in owed { target == empty_field or @has(target) })
    and every object, slot in slots { slot.is_alive or not @model.is_alive(object) or @has(object) }
}

// A vacated object's fields are owed a release each.
pub proof fn fields_covered(scope: Scope, slots: [Slot], owed: [u32], object: Int) {
  require scope.covers(slots, owed), scope.model.is_alive(object)
  require 0 <= object < slots.size and not slots[object].is_alive

  claim scope.covers(slots, owed + scope.model.fields(object))

  prove every target in scope.model.fields(object) {
    target == empty_field or scope.has(target)
  } by {
    if target != empty_field { reaches_further(scope.model, scope.start, object, target) }
  }
}

pub proof fn run_covered(model: Model, start: u32, run: Run, slots: [Slot]) {
  spec scope = Scope { model, start }
  spec leader = model.leader(start)

  require model.is_sound(), model.is_alive(start), run.is_true(model, leader)
  require every object, slot in slots {
    slot.is_alive or not model.is_alive(object) or run.has(object)
  }

  claim scope.covers(slots, run.leaving(run.targets(model)))

  prove every object in Int(run.first)..run.end { scope.has(object) } by {
    reaches_through(model, start, leader, object)
  }

  fields = model.fields_of_range(run.first, run.end)
  prove every at, target in run.targets(model) { target == empty_field or scope.has(target) } by {
    prove fields.count_of(fields[at]) > 0
    if target != empty_field { reaches_further(model, start, fields[at].source, target) }
  }
}

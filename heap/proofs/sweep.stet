// Why a release frees just the groups that are left with no references, and frees them whole.

import ../field_pool { empty_field }
import ../runs { Run }
import ./lists { added, updated }
import ./model {
  Model, Reference, Slot, count_by_targets, program, same_items, share, is_in_group, those,
}
import ./reach { groups_last, paths_stay_in, reaches_further, reaches_through }

// A release that's under way. An object is first vacated, and its fields are dropped later. Their
// targets are then owed a release each.
pub spec data Sweep {
  before: Model,
  // The fields that haven't been dropped.
  contents: List<List<u32>?>,
}

pub spec fn Sweep.remaining(self) -> Model { Model { ..@before, contents: @contents } }

pub spec fn Sweep.after_dropping(self, object: Int) -> Sweep {
  Sweep { ..self, contents: updated(@contents, object, none) }
}

pub spec fn vacated(slots: [Slot], object: Int) -> [Slot] {
  if slots.get(object) is some(slot) {
    slots.with_item_at(object, Slot { ..slot, is_alive: false })
  } else {
    slots
  }
}

pub spec fn Sweep.is_valid(self, slots: [Slot], counts: [Int], owed: [u32]) -> Bool {
  opaque

  @before.is_sound()
    and Model { ..@remaining(), slots }.has_only_freed(@before)
    and slots.size == counts.size
    and (every target in owed { target == empty_field or @before.is_alive(target) })
    and @has_right_counts(slots, counts, owed)
    and @will_finish_groups(slots, owed)
}

// A group's count stays at 1 once nothing enters it.
spec fn Sweep.has_right_counts(self, slots: [Slot], counts: [Int], owed: [u32]) -> Bool {
  every leader, count in counts {
    entering = @remaining().entering(leader).size
    if @before.is_leader(leader) {
      if is_dying(@before, slots, leader) {
        count == 1 and entering == 0
      } else {
        count > 0 and count == entering + share(owed, @before.slots, leader)
      }
    }
  }
}

spec fn is_dying(before: Model, slots: [Slot], leader: Int) -> Bool {
  any member, slot in slots {
    before.is_alive(member) and before.leader(member) == leader and not slot.is_alive
  }
}

// A field inside a group vacates its target, once it's been dropped and released.
spec fn Sweep.will_finish_groups(self, slots: [Slot], owed: [u32]) -> Bool {
  every source in 0..slots.size {
    every target in @before.fields(source) {
      if not @remaining().has_contents(source)
          and target < slots.size
          and @before.leader(target) == @before.leader(source) {
        not slots[target].is_alive or owed.has(target)
      }
    }
  }
}

pub proof fn sweep_begun(model: Model, counts: [Int], owed: [u32]) {
  require model.is_sound(), model.is_counted(counts, owed)

  claim Sweep { before: model, contents: model.contents }.is_valid(model.slots, counts, owed)
}

// `rest` is `owed`, less one release of target.
pub spec fn is_rest_of(rest: [u32], owed: [u32], target: u32) -> Bool {
  is_permutation(owed, rest + [target])
}

proof fn shares_of_rest(rest: [u32], owed: [u32], target: u32, slots: [Slot]) {
  require is_rest_of(rest, owed, target)

  claim every other: u32 { owed.has(other) == (other == target or rest.has(other)) }
  claim every leader in 0..slots.size {
    share(owed, slots, leader)
      == share(rest, slots, leader) + Int(is_in_group(target, slots, leader))
  }
}

pub proof fn target_released(
  sweep: Sweep,
  slots: [Slot],
  counts: [Int],
  owed: [u32],
  target: u32,
  rest: [u32],
) {
  spec leader = sweep.before.leader(target)

  require sweep.is_valid(slots, counts, owed), is_rest_of(rest, owed, target)

  claim if target == empty_field { sweep.is_valid(slots, counts, rest) }
  claim if target != empty_field {
    target < slots.size
      and slots[target].leader == leader
      and 0 <= leader < slots.size == counts.size
      and not slots[leader].is_linked
      and (sweep.remaining().has_contents(target) or not slots[target].is_alive)
  }

  claim if counts.get(leader) is some(count) {
    if count > 1 {
      sweep.is_valid(slots, added(counts, leader, -1), rest)
    } else {
      sweep.is_valid(vacated(slots, target), counts, rest)
    }
  }

  shares_of_rest(rest, owed, target, sweep.before.slots)
  prove owed.has(target)
  if target != empty_field {
    prove every other in 0..slots.size {
      is_dying(sweep.before, vacated(slots, target), other)
        == (other == leader or is_dying(sweep.before, slots, other))
    }
  }
}

// Dropping the fields of first..end takes from each other group what they contributed to it.
proof fn range_dropped(before: Model, after: Model, first: Int, end: Int, leader: Int) {
  require 0 <= first, 0 <= leader
  require every object in first..end { before.leader(object) != leader }
  require every it: Reference {
    after.entering(leader).count_of(it)
      == if first <= it.source < end { 0 } else { before.entering(leader).count_of(it) }
  }

  claim before.entering(leader).size
    == after.entering(leader).size
      + share(before.targets_of_range(first, end), before.slots, leader)

  fields = before.fields_of_range(first, end)
  same_items(
    before.entering(leader),
    after.entering(leader) + those(fields, it => before.leader(it.target) == leader),
  )
  count_by_targets(
    fields,
    before.targets_of_range(first, end),
    it => before.leader(it.target) == leader,
    target => is_in_group(target, before.slots, leader),
  )
}

pub proof fn fields_dropped(sweep: Sweep, slots: [Slot], counts: [Int], owed: [u32], object: u32) {
  spec after = sweep.after_dropping(object)
  spec fields = sweep.remaining().fields(object)

  require sweep.is_valid(slots, counts, owed), sweep.remaining().has_contents(object)
  require object < slots.size and not slots[object].is_alive

  claim after.is_valid(slots, counts, owed + fields)

  prove is_dying(sweep.before, slots, sweep.before.leader(object))
  prove every leader in 0..slots.size {
    if sweep.remaining().entering(leader).size == 0 { after.remaining().entering(leader).size == 0 }
  } by {
    same_items(after.remaining().entering(leader), sweep.remaining().entering(leader))
  }

  prove sweep.remaining().targets_of_range(object, object + 1) == fields
  prove every leader in 0..slots.size {
    if leader != sweep.before.leader(object) {
      sweep.remaining().entering(leader).size
        == after.remaining().entering(leader).size + share(fields, sweep.before.slots, leader)
    }
  } by {
    range_dropped(sweep.remaining(), after.remaining(), object, object + 1, leader)
  }
}

// Each member reaches the others by fields inside the group, so none is left behind.
proof fn group_freed_whole(sweep: Sweep, after: Model, freed: Int, member: Int) {
  spec before = sweep.before

  require before.is_sound(), after.has_only_freed(before), sweep.will_finish_groups(after.slots, [])
  require every object in 0..after.slots.size {
    sweep.remaining().has_contents(object) == after.is_alive(object)
  }

  require before.is_frozen(freed), not after.is_alive(freed)
  require before.is_frozen(member), before.leader(member) == before.leader(freed)

  claim not after.is_alive(member)

  prove every source in 0..before.contents.size {
    every target in before.fields(source) {
      if is_swept(before, after, source, member) and target != empty_field {
        is_swept(before, after, target, member)
      }
    }
  } by {
    reaches_further(before, source, source, target)
    if before.reaches(target, member) { reaches_through(before, source, target, member) }
  }

  paths_stay_in(before, before, object => is_swept(before, after, object, member), freed, member)
}

// If this object leads back to `member`, it's in the same group and has been freed.
spec fn is_swept(before: Model, after: Model, object: Int, member: Int) -> Bool {
  before.is_frozen(object)
    and if before.reaches(object, member) {
      before.leader(object) == before.leader(member) and not after.is_alive(object)
    }
}

pub proof fn sweep_ended(sweep: Sweep, slots: [Slot], counts: [Int]) {
  spec before = sweep.before
  spec after = Model { ..sweep.remaining(), slots }

  require sweep.is_valid(slots, counts, [])
  require every object, slot in slots { after.has_contents(object) == slot.is_alive }

  claim after.is_sound() and after.is_counted(counts, []) and after.has_only_freed(before)

  prove every freed in 0..slots.size {
    every member in 0..slots.size {
      if before.is_frozen(freed)
          and not after.is_alive(freed)
          and before.is_frozen(member)
          and before.leader(member) == before.leader(freed) {
        not after.is_alive(member)
      }
    }
  } by {
    group_freed_whole(sweep, after, freed, member)
  }

  prove every object in 0..slots.size {
    if before.is_alive(object) {
      after.is_alive(object) == not is_dying(before, slots, before.leader(object))
    }
  }

  prove every it: Reference {
    if after.has(it) and before.is_alive(it.target) { after.is_alive(it.target) }
  } by {
    prove sweep.remaining().entering(before.leader(it.target)).count_of(it) == 0
  }

  unreferenced_freed(before, after)
  prove every leader in 0..slots.size {
    after.entering(leader).size == sweep.remaining().entering(leader).size
  } by {
    same_items(after.entering(leader), sweep.remaining().entering(leader))
  }
}

// Freeing objects keeps a model sound, if nothing that's left refers to them.
proof fn unreferenced_freed(before: Model, after: Model) {
  require before.is_sound(), after.has_only_freed(before)
  require every object, slot in after.slots { after.has_contents(object) == slot.is_alive }
  require every it: Reference {
    if after.has(it) and before.is_alive(it.target) { after.is_alive(it.target) }
  }

  claim after.is_sound()

  prove every target in after.roots { after.is_alive(target) } by {
    prove after.has(Reference { source: program, number: 0, target })
  }

  prove every source in 0..after.slots.size {
    every number, target in after.fields(source) { target == empty_field or after.is_alive(target) }
  } by {
    prove after.has(Reference { source, number, target })
  }

  groups_last(before, after)
}

// The only change is that the objects in first..end have been freed.
pub spec fn has_freed_range(after: Model, before: Model, first: Int, end: Int) -> Bool {
  after.has_only_freed(before) and every object, slot in after.slots {
    slot.is_alive == (before.is_alive(object) and not first <= object < end)
      and after.has_contents(object) == slot.is_alive
  }
}

pub proof fn run_freed(before: Model, after: Model, counts: [Int], run: Run, start: u32) {
  spec exits = run.leaving(run.targets(before))

  require before.is_sound(),
    before.is_counted(counts, [start]),
    run.is_true(before, before.leader(start))
  require run.is_unreferenced(before), has_freed_range(after, before, run.first, run.end)

  claim after.is_sound() and after.is_counted(counts, exits)

  unreferenced_freed(before, after)
  fields = before.fields_of_range(run.first, run.end)
  prove every at, target in run.targets(before) {
    target == empty_field or before.is_alive(target)
  } by {
    prove fields.count_of(fields[at]) > 0
  }

  prove every leader in 0..after.slots.size {
    if after.is_leader(leader) {
      before.entering(leader).size
        == after.entering(leader).size + share(exits, after.slots, leader)
    }
  } by {
    range_dropped(before, after, run.first, run.end, leader)
    share_of_exits(run, run.targets(before), before.slots, after.slots, leader)
  }
}

proof fn share_of_exits(run: Run, targets: [u32], before: [Slot], after: [Slot], leader: Int) {
  require before.size == after.size <= empty_field
  require every object, slot in before {
    slot.leader == after[object].leader and not (run.has(object) and slot.leader == leader)
  }

  claim share(run.leaving(targets), after, leader) == share(targets, before, leader)

  if targets.size > 0 {
    share_of_exits(run, targets[..targets.size - 1], before, after, leader)
  }
}

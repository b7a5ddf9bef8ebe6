// Why vacant slots can leave a model's end, or come back to it, and change nothing else.

import ./lifetimes { same_live_count }
import ./model { Model, Reference, same_items }
import ./reach { paths_stay_in }

pub proof fn padding_keeps_paths(fewer: Model, more: Model) {
  require more.is_padding_of(fewer)

  claim every a in 0..more.slots.size {
    every b in 0..more.slots.size { more.reaches(a, b) == fewer.reaches(a, b) }
  } by {
    if fewer.reaches(a, b) { paths_stay_in(fewer, more, _ => true, a, b) }
  }
}

pub proof fn padding_changes_nothing(fewer: Model, more: Model) {
  require more.is_padding_of(fewer), fewer.is_sound() or more.is_sound()

  claim fewer.is_sound() and more.is_sound() and more.live_count() == fewer.live_count()
  claim every it: Reference { more.has(it) == fewer.has(it) }
  claim every leader in 0..fewer.slots.size {
    more.entering(leader).size == fewer.entering(leader).size
  }

  padding_keeps_paths(fewer, more)
  same_live_count(fewer.slots, more.slots)
  prove fewer.is_closed() and more.is_closed()
  prove fewer.has_leaders() and more.has_leaders()
  prove fewer.has_exact_groups() and more.has_exact_groups()
  prove every it: Reference {
    if fewer.has(it) { more.leader(it.target) == fewer.leader(it.target) }
  }

  prove every leader in 0..fewer.slots.size {
    more.entering(leader).size == fewer.entering(leader).size
  } by {
    same_items(more.entering(leader), fewer.entering(leader))
  }
}

// A call that adds no slot only has to answer for those that the heap has.
pub proof fn former_slots_follow(before: Model, after: Model, generations: [u32]) {
  require after.follows(before), after.slots.size == before.slots.size

  claim after.with_former_slots(generations).follows(before.with_former_slots(generations))
}

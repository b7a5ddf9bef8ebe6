// What's true once a search has sealed its last group.

part of search

// The model that the search has led to.
pub spec fn Search.has_ended_in(self, after: Model) -> Bool {
  before = @tally.before
  @is_valid()
    and @entries.size == 0
    and @tally.visited.size > 0
    and after == Model { ..before, slots: after.slots }
    and after.slots.size == before.slots.size
    and every object, slot in after.slots { slot == @slot(object) }
}

// The slot of an object that isn't open.
pub spec fn Search.slot(self, object: Int) -> Slot {
  was = @tally.before.slot(object)
  leader = @leader(object)
  if @has_visited(object) {
    Slot { ..was, is_frozen: true, is_linked: leader != object, leader }
  } else {
    was
  }
}

pub proof fn search_ended(search: Search, after: Model, counts: [Int]) {
  spec before = search.tally.before

  require search.has_ended_in(after), counts.size == after.slots.size
  require every leader, count in counts {
    if after.is_leader(leader) { count == search.count(leader) }
  }

  claim after.is_sound() and after.is_counted(counts, [])
  claim after.has_frozen(before, search.tally.start)
  claim after.frozen_count() == before.frozen_count() + search.tally.visited.size

  paths_kept(before, after)
  sealed_reach_sealed(search)
  frozen_count_grows(before.slots, after.slots, search.tally.visited)
  prove every leader in 0..counts.size {
    after.entering(leader).size == search.counted(leader).size
  } by {
    same_items(after.entering(leader), search.counted(leader))
  }
}

proof fn frozen_count_grows(before: [Slot], after: [Slot], visited: [u32]) {
  require before.size == after.size,
    is_distinct(visited),
    every object in visited { object < before.size }
  require every object in 0..before.size {
    Int(after[object].is_alive and after[object].is_frozen)
      == Int(before[object].is_alive and before[object].is_frozen)
        + Int(any other in visited { other == object })
  }

  decreases visited.size

  claim after.count(slot => slot.is_alive and slot.is_frozen)
    == before.count(slot => slot.is_alive and slot.is_frozen) + visited.size

  if visited.last() is some(last) {
    frozen_count_grows(before, after.with_item_at(last, before[last]), visited[..visited.size - 1])
  }
}

// If it visited as many objects as a range has slots, and none outside it, that range is a run.
pub proof fn run_found(search: Search, after: Model, run: Run) {
  spec tally = search.tally

  require search.has_ended_in(after)
  require tally.visited.size == run.end - run.first,
    every object in tally.visited { run.has(object) }
  require run.uncounted_fields == tally.cycle_count + tally.visited.size - tally.group_count

  claim run.is_true(after, after.leader(tally.start))

  pigeonhole_in_range(tally.visited, object => object, run.first, run.end)
  prove every object in Int(run.first)..run.end { search.has_visited(object) }
  prove search.has_visited(run.end - 1)
  prove every object in 0..after.slots.size {
    if search.has_visited(object) { run.has(object) }
  }

  paths_kept(tally.before, after)
  top = after.leader(tally.start)
  prove every object in Int(run.first)..run.end { tally.before.reaches(top, object) } by {
    reaches_through(tally.before, top, tally.start, object)
  }

  same_items(run.fields_inside_groups(after), search.found_inside())
}

// The five steps of a search, and why each keeps it valid.

part of search

// The field leaves the newest open group, and is still to be followed.
pub spec fn Search.can_follow(self, field: Reference) -> Bool {
  @tally.before.has(field)
    and field.target != empty_field
    and not @has_followed(field)
    and 0 <= @depth(field.source) == @newest()
}

pub spec fn Search.after_following(self, field: Reference) -> Search {
  Search { ..self, followed: @followed + [field] }
}

pub proof fn sealed_group_met(search: Search, field: Reference) {
  spec next = search.after_following(field)

  require search.is_valid(), search.can_follow(field), search.is_sealed(field.target)

  claim next.is_valid()

  counts_kept(search, next)
}

proof fn counts_kept(search: Search, next: Search) {
  require next.tally.before == search.tally.before
  require every it: Reference {
    next.leader(it.target) == search.leader(it.target)
      and next.is_found_inside(it) == search.is_found_inside(it)
  }

  claim next.found_inside().size == search.found_inside().size
  claim every leader in 0..search.counts.size {
    next.counted(leader).size == search.counted(leader).size
  }
}

pub spec fn Search.after_cycle(self, field: Reference) -> Search {
  Search {
    ..@after_following(field),
    tally: Tally { ..@tally, cycle_count: @tally.cycle_count + 1 },
    counts: added(@counts, @leader(field.target), -1),
  }
}

pub proof fn cycle_closed(search: Search, field: Reference) {
  spec next = search.after_cycle(field)

  require search.is_valid(), search.can_follow(field), search.depth(field.target) == search.newest()

  claim next.is_valid()

  same_items(next.found_inside(), search.found_inside() + [field])
  prove every leader in 0..search.counts.size {
    search.counted(leader).size
      == next.counted(leader).size + Int(leader == search.leader(field.target))
  } by {
    same_items(
      search.counted(leader),
      next.counted(leader) + if leader == search.leader(field.target) { [field] } else { [] },
    )
  }
}

pub spec fn Search.can_open(self, entry: Reference, object: u32) -> Bool {
  entry.target == object
    and @depth(object) == unvisited
    and if @entries.size > 0 {
      @can_follow(entry)
    } else {
      object == @tally.start and entry.source == program and @tally.before.has(entry)
    }
}

pub spec fn Search.after_opening(self, entry: Reference, object: u32) -> Search {
  Search {
    ..@after_following(entry),
    tally: Tally { ..@tally, visited: @tally.visited + [object] },
    nodes: updated(@nodes, object, Node { depth: @entries.size, leader: object }),
    entries: @entries + [entry],
  }
}

pub proof fn group_opened(search: Search, entry: Reference, object: u32) {
  spec next = search.after_opening(entry, object)
  spec before = search.tally.before

  require search.is_valid(), search.can_open(entry, object)

  claim next.is_valid()
  claim before.is_mutable(object) and search.leader(object) == object

  prove before.is_mutable(object) and search.leader(object) == object
  counts_kept(search, next)
  reaches_itself(before, object)
  prove every from in 0..search.nodes.size {
    if search.entries.size > 0 and before.reaches(from, entry.source) {
      before.reaches(from, object)
    }
  } by {
    reaches_further(before, from, entry.source, object)
  }
}

// The two newest groups become one.
pub spec fn Search.after_union(self, leader: Int) -> Search {
  entry = @entries.last() else return self
  Search {
    ..self,
    nodes: @nodes.map(node => if node.depth >= @newest() - 1 {
      Node { depth: @newest() - 1, leader }
    } else {
      node
    }),
    counts: updated(@counts, leader, @count(entry.source) + @count(entry.target) - 1),
    ranks: updated(
      @ranks,
      leader,
      max(@rank(@leader(entry.source)), @rank(@leader(entry.target))) + 1,
    ),
    entries: @entries[..@newest()],
  }
}

// The field leads back to an older group, so the newest reaches the one before it.
pub proof fn groups_united(search: Search, field: Reference, leader: Int) {
  spec next = search.after_union(leader)
  spec before = search.tally.before

  require search.is_valid(),
    search.can_follow(field),
    0 <= search.depth(field.target) < search.newest()
  require search.leader(leader) == leader, search.depth(leader) >= search.newest() - 1

  claim next.is_valid()

  prove every a in 0..search.nodes.size {
    every b in 0..search.nodes.size {
      if search.depth(a) == search.newest() and search.depth(b) == search.newest() - 1 {
        before.reaches(a, b)
      }
    }
  } by {
    reaches_further(before, a, field.source, field.target)
    reaches_through(before, a, field.target, b)
  }

  counts_united(search, leader)
}

// Of the fields between the two groups, only the newer one's entry has been followed.
proof fn counts_united(search: Search, leader: Int) {
  spec next = search.after_union(leader)

  require search.has_labels(), search.has_closed_cycles(), search.has_counts(), search.newest() > 0
  require search.leader(leader) == leader, search.depth(leader) >= search.newest() - 1

  claim next.has_counts()

  entry = search.entries[search.newest()]
  (older, newer) = (search.leader(entry.source), search.leader(entry.target))
  prove older != newer and (leader == older or leader == newer)
  prove search.leader(older) == older
    and search.leader(newer) == newer
    and older >= 0
    and newer >= 0
  prove every it: Reference {
    was = search.leader(it.target)
    next.leader(it.target) == if was == older or was == newer { leader } else { was }
  }

  prove every it: Reference {
    Int(next.is_found_inside(it)) == Int(search.is_found_inside(it)) + Int(it == entry)
  }

  same_items(next.found_inside(), search.found_inside() + [entry])
  prove search.tally.before.has(entry) and search.is_counted(entry, newer)
  same_items(next.counted(leader) + [entry], search.counted(older) + search.counted(newer))
  prove every other in 0..search.counts.size {
    if other != older and other != newer { next.counted(other).size == search.counted(other).size }
  } by {
    same_items(next.counted(other), search.counted(other))
  }
}

pub spec fn Search.can_seal(self) -> Bool {
  @entries.size > 0 and every field: Reference { not @can_follow(field) }
}

pub spec fn Search.after_sealing(self) -> Search {
  Search {
    ..self,
    tally: Tally { ..@tally, group_count: @tally.group_count + 1 },
    nodes: @nodes.map(node => if node.depth == @newest() {
      Node { ..node, depth: sealed }
    } else {
      node
    }),
    entries: @entries[..max(@newest(), 0)],
  }
}

// No group that was sealed earlier reaches this one, so it can't belong with any of them.
pub proof fn group_sealed(search: Search) {
  spec next = search.after_sealing()
  spec before = search.tally.before

  require search.is_valid(), search.can_seal()

  claim next.is_valid()

  counts_kept(search, next)
  entry = search.entries[search.newest()]
  prove search.counted(search.leader(entry.target)).count_of(entry) > 0
  prove next.has_labels()
  prove next.has_counts()
  prove every source in 0..search.nodes.size {
    every number, target in before.fields(source) {
      if search.depth(source) == search.newest() and target != empty_field {
        next.is_sealed(target)
      }
    }
  } by {
    prove search.has_followed(Reference { source, number, target })
  }

  prove next.has_closed_cycles()
  sealed_reach_sealed(search)
}

proof fn sealed_reach_sealed(search: Search) {
  spec before = search.tally.before

  require search.has_labels(), search.has_paths()

  claim every a in 0..search.nodes.size {
    every b in 0..search.nodes.size {
      if search.is_sealed(a) and before.reaches(a, b) { search.is_sealed(b) }
    }
  } by {
    paths_stay_in(before, before, object => search.is_sealed(object), a, b)
  }
}

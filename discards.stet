// Giving up roots in a way that frees mutable cycles too. heap/garbage.stet finds those.

part of frozengraph

// Gives up a reference as `release` does, and frees mutable cycles too. Of the objects that the
// root reaches, it frees all but those that another root reaches, or a live object that this one
// doesn't. Returns how many it freed. It takes linear time in the mutable objects that the root
// reaches and their fields, and in what it frees.
pub fn GraphHeap.discard(edit self, take root: Root<T>) -> ignorable Size {
  spec is_own_root = (old self).is_valid() and (old self).root_count((old root).id) > 0
  spec start = (old root).id.index
  spec before = (old self).model()

  claim (old self).owns((old root).id) and (old self).is_alive((old root).id)
  claim if is_own_root { @follows(old self) and @keeps_values(old self) }
  claim if is_own_root {
    has_discarded(@model(), before.without_root(start), [start]) and result == old @size - @size
  }

  // No discard frees anything that I can still reach.
  claim if is_own_root { keeps_all_reached(@model(), before) }

  @check_root(root)
  if not @is_frozen(root.id) { return @discard_roots_at([root.id.index]) }

  // A frozen object reaches no mutable one, so a search would find nothing. Skipping it keeps this
  // about as quick as a release.
  freed_count = @release(root)
  proof if is_own_root {
    frozen_root_released(before, @model(), @graph.counts(), start)
  }

  freed_count
}

// Gives up any number of roots together. It frees what discarding each would, and returns how many,
// but searches only once. So it takes linear time in the roots and the copies, in the mutable
// objects that they reach and their fields, and in what it frees.
//
// To end a draft, pass its thaw's map as `copies`. Each copy that's alive then counts as having a
// root in the list, so it's freed unless it's needed, even if an edit has cut it off from the top.
//
// If a root or a copy is another heap's, it panics before it changes anything.
pub fn GraphHeap.discard_all(
  edit self,
  take roots: List<Root<T>>,
  copies: Map<Id<T>, Id<T>> = Map(),
) -> ignorable Size {
  spec ids = ids_of(old roots)
  spec before = (old self).model()
  spec are_own_roots = (old self).is_valid() and before.has_roots(indexes_of(ids))

  claim if (old self).is_valid() {
    every id in ids { (old self).is_alive(id) }
  }

  claim every _, its_copy in copies { (old self).owns(its_copy) }
  claim if are_own_roots {
    @has_discarded_all(old self, ids, copies) and result == old @size - @size
  }

  // No discard frees anything that I can still reach.
  claim if are_own_roots { keeps_all_reached(@model(), before) }

  for at, root in roots {
    invariant every id in ids[..at] { @is_alive(id) }

    @check_root(root)
  }

  if copies.any((_, its_copy) => its_copy.heap_tag != @tag) {
    panic("the draft is from another heap")
  }

  roots.append(@retain_live(copies.values()))
  starts = roots.map(root => root.id.index)
  spec held = self
  prove if are_own_roots {
    starts == indexes_of(ids) + indexes_of((old self).live_among(copies.values()))
  }

  freed_count = @discard_roots_at(starts)
  proof if are_own_roots { copies_discarded(old self, held, self, ids, copies) }

  freed_count
}

// Returns a root for each of these objects that's alive.
fn GraphHeap.retain_live(edit self, ids: [Id<T>]) -> List<Root<T>> {
  claim if (old self).is_valid() {
    ids_of(result) == (old self).live_among(ids) and @has_only_retained(old self, ids_of(result))
  }

  var roots = List<Root<T>>()
  for at, id in ids {
    invariant if (old self).is_valid() {
      ids_of(roots) == (old self).live_among(ids[..at])
        and @has_only_retained(old self, ids_of(roots))
    }

    if @has(id) {
      roots.push(@retain(id) catch _ { panic("it's alive") })
    }
  }

  roots
}

// What both discards do, once they've checked their roots. `starts` has each root's object.
inline fn GraphHeap.discard_roots_at(edit self, starts: [u32]) -> Size {
  spec before = (old self).model()
  spec is_ready = (old self).can_release(starts)

  claim if is_ready { @follows(old self) and @keeps_values(old self) }
  claim if is_ready {
    has_discarded(@model(), before.without_roots(starts), starts)
      and keeps_all_reached(@model(), before)
      and result == old @size - @size
  }

  @graph.count_deferred()
  garbage = Garbage.find(@graph, starts)
  garbage.break_cycles(edit @graph)
  proof if is_ready {
    cycles_broken(garbage, @runs, @order, before, @model(), starts)
  }

  spec broken = @model()
  freed_count = @release_roots_at(starts)
  proof if is_ready {
    discarded(garbage, starts, before, broken, @model(), @graph.counts())
    former_slots_follow(before, @model(), @graph.former.generations)
  }

  freed_count
}

// Returns how many objects that freed.
inline fn GraphHeap.release_roots_at(edit self, starts: [u32]) -> Size {
  spec is_ready = (old self).can_release(starts)

  claim if is_ready { @has_released_all(old self, starts) }
  claim result == old @size - @size

  size_before = @size
  for at, start in starts {
    invariant if is_ready { @has_released_all(old self, starts[..at]) }

    // A root from a heap with the same tag could otherwise have its object freed twice.
    if @graph.headers[start].is_vacant() { panic(foreign_root) }

    spec earlier = @model()
    proof if is_ready { next_root_is_held((old self).model(), earlier, starts, at) }
    _ = @release_root_at(start)
    proof if is_ready {
      one_more_released((old self).model(), earlier, @model(), starts[..at + 1])
    }
  }

  size_before - @size
}

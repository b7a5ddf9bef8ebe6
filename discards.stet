// Giving up roots in a way that frees mutable cycles too. heap/garbage.stet finds those.

part of frozengraph

// Gives up a reference as `release` does, and frees mutable cycles too. Of the objects that the
// root reaches, it frees all but those that another root reaches, or a live object that this one
// doesn't. Returns how many it freed. It takes linear time in the mutable objects that the root
// reaches and their fields, and in what it frees.
pub fn GraphHeap.discard(edit self, take root: Root<T>) -> ignorable Size {
  spec is_own_root = (old self).is_valid() and (old self).root_count((old root).id) > 0
  spec start = (old root).id.index
  spec before = (old self).model()

  claim (old self).owns((old root).id) and (old self).is_alive((old root).id)
  claim if is_own_root { @follows(old self) and @keeps_values(old self) }
  claim if is_own_root {
    has_discarded(@model(), before.without_root(start), [start]) and result == old @size - @size
  }

  // No discard frees anything that I can still reach.
  claim if is_own_root { keeps_all_reached(@model(), before) }

  spec var garbage = no_garbage()
  if @has(root.id) and not @is_frozen(root.id) {
    @graph.count_deferred()
    found = Garbage.find(@graph, [root.id.index])
    spec garbage = found
    found.break_cycles(edit @graph)
    proof if is_own_root {
      cycles_broken(found, @runs, @order, before, @model(), [start])
    }
  } else {
    proof if is_own_root { frozen_root_has_no_garbage(before, start) }
  }

  spec broken = @model()
  prove if is_own_root { @is_valid() and @root_count(root.id) > 0 }
  freed_count = @release(root)
  proof if is_own_root {
    discarded(garbage, [start], before, broken, @model(), @graph.counts())
  }

  freed_count
}

// Gives up any number of roots together. It frees what discarding each would, and returns how many,
// but searches only once. So it takes linear time in the roots and the copies, in the mutable
// objects that they reach and their fields, and in what it frees.
//
// To end a draft, pass its thaw's map as `copies`. Each copy that's alive then counts as having a
// root in the list, so it's freed unless it's needed, even if an edit has cut it off from the top.
//
// If a root or a copy is another heap's, it panics before it changes anything.
pub fn GraphHeap.discard_all(
  edit self,
  take roots: List<Root<T>>,
  copies: Map<Id<T>, Id<T>> = Map(),
) -> ignorable Size {
  spec ids = ids_of(old roots)
  spec before = (old self).model()
  spec are_own_roots = (old self).is_valid() and before.has_roots(indexes_of(ids))

  claim if (old self).is_valid() {
    every id in ids { (old self).is_alive(id) }
  }

  claim every _, its_copy in copies { (old self).owns(its_copy) }
  claim if are_own_roots {
    @has_discarded_all(old self, ids, copies) and result == old @size - @size
  }

  // No discard frees anything that I can still reach.
  claim if are_own_roots { keeps_all_reached(@model(), before) }

  if not roots.all(root => @has(root.id)) { panic("the root is from another heap") }
  if copies.any((_, its_copy) => its_copy.heap_tag != @tag) {
    panic("the draft is from another heap")
  }

  retained = @retain_live(copies.values())
  spec held = self
  spec extra = indexes_of(ids_of(retained))
  spec retained_ids = ids_of(retained)
  roots.append(retained)
  prove ids_of(roots) == ids + retained_ids
  prove indexes_of(ids_of(roots)) == indexes_of(ids) + extra
  freed_count = @discard_together(roots)
  proof if are_own_roots { copies_discarded(old self, held, self, ids, copies) }

  freed_count
}

// Returns a root for each of these objects that's alive.
fn GraphHeap.retain_live(edit self, ids: [Id<T>]) -> List<Root<T>> {
  claim if (old self).is_valid() {
    ids_of(result) == (old self).live_among(ids) and @has_only_retained(old self, ids_of(result))
  }

  var roots = List<Root<T>>()
  for at, id in ids {
    invariant if (old self).is_valid() {
      ids_of(roots) == (old self).live_among(ids[..at])
        and @has_only_retained(old self, ids_of(roots))
    }

    if @has(id) {
      roots.push(@retain(id) catch _ { panic("it's alive") })
    }
  }

  roots
}

// The rest of discard_all, once each root has been checked and each copy has one.
fn GraphHeap.discard_together(edit self, take roots: List<Root<T>>) -> Size {
  spec ids = ids_of(old roots)
  spec before = (old self).model()
  spec is_ready = (old self).can_release(ids)

  claim if is_ready { @follows(old self) and @keeps_values(old self) }
  claim if is_ready {
    has_discarded(@model(), before.without_roots(indexes_of(ids)), indexes_of(ids))
      and result == old @size - @size
  }

  starts = roots.map(root => root.id.index)
  prove starts == indexes_of(ids)
  @graph.count_deferred()
  garbage = Garbage.find(@graph, starts)
  garbage.break_cycles(edit @graph)
  proof if is_ready {
    cycles_broken(garbage, @runs, @order, before, @model(), starts)
  }

  spec broken = @model()
  freed_count = @release_all(roots)
  proof if is_ready {
    discarded(garbage, starts, before, broken, @model(), @graph.counts())
    former_slots_follow(before, @model(), @graph.former.generations)
  }

  freed_count
}

// Returns how many objects that freed.
fn GraphHeap.release_all(edit self, take roots: List<Root<T>>) -> Size {
  spec ids = ids_of(old roots)
  spec starts = indexes_of(ids)
  spec is_ready = (old self).can_release(ids)

  claim if is_ready { @has_released_all(old self, starts) }
  claim result == old @size - @size

  size_before = @size
  for at, root in take roots {
    invariant if is_ready { @has_released_all(old self, starts[..at]) }

    spec earlier = self
    proof if is_ready { next_root_is_held(old self, self, ids, at) }
    @release(root)
    proof if is_ready {
      one_more_released((old self).model(), earlier.model(), @model(), starts[..at + 1])
    }
  }

  size_before - @size
}

// Revising a frozen graph, and giving up on a mutable one.

part of frozengraph

// Makes a mutable draft of a frozen graph. It copies top, and each object that top reaches and that
// reaches top or one of those in `changing`. The copies point at one another, and share the rest.
//
// Returns a root for top's copy, and a map from each original that was copied to its copy. It takes
// linear time in the list, and in the objects that top reaches and their fields, leaving out those
// that were frozen before top and all of the list.
pub fn GraphHeap.thaw<T: Owned + Copy>(
  edit self,
  top: Id<T>,
  changing: [Id<T>],
) -> (Root<T>, Map<Id<T>, Id<T>>) fails Refusal {
  spec before = (old self).model()
  spec ids = [top] + changing
  spec indexes = indexes_of(ids)

  claim if fails { identical(self, old self) }
  claim if (old self).is_valid() {
    if ids.first_where(id => not (old self).is_alive_and_frozen(id)) is some(id) {
      fails refusal
        and refusal == if @is_alive(id) { Refusal.not_frozen } else { @refusal_for_missing(id) }
    } else if every id in ids { (old self).reaches(top, id) } {
      succeeds or fails :full
    } else {
      fails :not_reached
    }
  }

  claim if fails :full and @is_valid() {
    any originals: List<u32> {
      are_originals(originals, before, top.index, indexes)
        and not @graph.has_room_to_copy(originals)
    }
  }

  claim if succeeds and (old self).is_valid() {
    @has_drafted(old self, top, changing, result.1)
      and result.1.get(top) == result.0.id
      and is_permutation(@model().roots, before.roots + [result.0.id.index])
  }

  var listed: List<u32> = [@frozen_index(top)]
  for at, id in changing {
    invariant listed == indexes[..at + 1]
    invariant if @is_valid() {
      every other in ids[..at + 1] { @is_alive_and_frozen(other) }
    }

    listed.push(@frozen_index(id))
  }

  prove listed == indexes
  originals = find_originals(@graph, @order, top.index, listed) else fail :not_reached
  if not @graph.can_copy(originals) { fail :full }

  var (roots, copies) = @allocate_copies(originals)
  @link_copies(originals, roots, copies, proof_only(old self))
  spec linked = self
  spec all_roots = roots
  proof if (old self).is_valid() {
    copies_are_held(old self, self, top, changing, originals, roots, copies)
  }

  root = @release_all_but_first(roots)
  proof if (old self).is_valid() {
    drafted(old self, linked, self, top, changing, originals, all_roots, copies)
  }

  (root, copies)
}

// Gives up a reference as `release` does, and frees mutable cycles too. Of the objects that the
// root reaches, it frees all but those that another root reaches, or a live object that this one
// doesn't. Returns how many it freed. It takes linear time in the mutable objects that the root
// reaches and their fields, and in what it frees.
pub fn GraphHeap.discard(edit self, take root: Root<T>) -> ignorable Size {
  spec is_own_root = (old self).is_valid() and (old self).root_count((old root).id) > 0
  spec start = (old root).id.index
  spec before = (old self).model()

  claim (old self).owns((old root).id) and (old self).is_alive((old root).id)
  claim if is_own_root { @follows(old self) and @keeps_values(old self) }
  claim if is_own_root {
    has_discarded(@model(), before.without_root(start), [start]) and result == old @size - @size
  }

  // No discard frees anything that I can still reach.
  claim if is_own_root { keeps_all_reached(@model(), before) }

  spec var garbage = no_garbage()
  if @has(root.id) and not @is_frozen(root.id) {
    @graph.count_deferred()
    found = Garbage.find(@graph, [root.id.index])
    spec garbage = found
    found.break_cycles(edit @graph)
    proof if is_own_root {
      cycles_broken(found, @runs, @order, before, @model(), [start])
    }
  } else {
    proof if is_own_root { frozen_root_has_no_garbage(before, start) }
  }

  spec broken = @model()
  prove if is_own_root { @is_valid() and @root_count(root.id) > 0 }
  freed_count = @release(root)
  proof if is_own_root {
    discarded(garbage, [start], before, broken, @model(), @graph.counts())
  }

  freed_count
}

// Gives up any number of roots together. It frees what discarding each would, and returns how many,
// but searches only once. So it takes linear time in the roots and the copies, in the mutable
// objects that they reach and their fields, and in what it frees.
//
// To end a draft, pass its thaw's map as `copies`. Each copy that's alive then counts as having a
// root in the list, so it's freed unless it's needed, even if an edit has cut it off from the top.
//
// If a root or a copy is another heap's, it panics before it changes anything.
pub fn GraphHeap.discard_all(
  edit self,
  take roots: List<Root<T>>,
  copies: Map<Id<T>, Id<T>> = Map(),
) -> ignorable Size {
  spec ids = ids_of(old roots)
  spec before = (old self).model()
  spec are_own_roots = (old self).is_valid() and before.has_roots(indexes_of(ids))

  claim if (old self).is_valid() {
    every id in ids { (old self).is_alive(id) }
  }

  claim every _, its_copy in copies { (old self).owns(its_copy) }
  claim if are_own_roots {
    @has_discarded_all(old self, ids, copies) and result == old @size - @size
  }

  // No discard frees anything that I can still reach.
  claim if are_own_roots { keeps_all_reached(@model(), before) }

  if not roots.all(root => @has(root.id)) { panic("the root is from another heap") }
  if copies.any((_, its_copy) => its_copy.heap_tag != @tag) {
    panic("the draft is from another heap")
  }

  retained = @retain_live(copies.values())
  spec held = self
  spec extra = indexes_of(ids_of(retained))
  spec retained_ids = ids_of(retained)
  roots.append(retained)
  prove ids_of(roots) == ids + retained_ids
  prove indexes_of(ids_of(roots)) == indexes_of(ids) + extra
  freed_count = @discard_together(roots)
  proof if are_own_roots { copies_discarded(old self, held, self, ids, copies) }

  freed_count
}

// Returns a root for each of these objects that's alive.
fn GraphHeap.retain_live(edit self, ids: [Id<T>]) -> List<Root<T>> {
  claim if (old self).is_valid() {
    ids_of(result) == (old self).live_among(ids) and @has_only_retained(old self, ids_of(result))
  }

  var roots = List<Root<T>>()
  for at, id in ids {
    invariant if (old self).is_valid() {
      ids_of(roots) == (old self).live_among(ids[..at])
        and @has_only_retained(old self, ids_of(roots))
    }

    if @has(id) {
      roots.push(@retain(id) catch _ { panic("it's alive") })
    }
  }

  roots
}

// The rest of discard_all, once each root has been checked and each copy has one.
fn GraphHeap.discard_together(edit self, take roots: List<Root<T>>) -> Size {
  spec ids = ids_of(old roots)
  spec before = (old self).model()
  spec is_ready = (old self).can_release(ids)

  claim if is_ready { @follows(old self) and @keeps_values(old self) }
  claim if is_ready {
    has_discarded(@model(), before.without_roots(indexes_of(ids)), indexes_of(ids))
      and result == old @size - @size
  }

  starts = roots.map(root => root.id.index)
  prove starts == indexes_of(ids)
  @graph.count_deferred()
  garbage = Garbage.find(@graph, starts)
  garbage.break_cycles(edit @graph)
  proof if is_ready {
    cycles_broken(garbage, @runs, @order, before, @model(), starts)
  }

  spec broken = @model()
  freed_count = @release_all(roots)
  proof if is_ready {
    discarded(garbage, starts, before, broken, @model(), @graph.counts())
    former_slots_follow(before, @model(), @graph.former.generations)
  }

  freed_count
}

// Returns how many objects that freed.
fn GraphHeap.release_all(edit self, take roots: List<Root<T>>) -> Size {
  spec ids = ids_of(old roots)
  spec starts = indexes_of(ids)
  spec is_ready = (old self).can_release(ids)

  claim if is_ready { @has_released_all(old self, starts) }
  claim result == old @size - @size

  size_before = @size
  for at, root in take roots {
    invariant if is_ready { @has_released_all(old self, starts[..at]) }

    spec earlier = self
    proof if is_ready { next_root_is_held(old self, self, ids, at) }
    @release(root)
    proof if is_ready {
      one_more_released((old self).model(), earlier.model(), @model(), starts[..at + 1])
    }
  }

  size_before - @size
}

fn GraphHeap.frozen_index(self, id: Id<T>) -> u32 fails Refusal {
  index = @live_index(id)
  if not @is_frozen(id) { fail :not_frozen }
  index
}

// Makes a copy of each object, with empty fields. Returns their roots in order, and thaw's map.
fn GraphHeap.allocate_copies<T: Owned + Copy>(
  edit self,
  originals: [u32],
) -> (List<Root<T>>, Map<Id<T>, Id<T>>) {
  spec is_ready = (old self).is_valid()
    and is_distinct(originals)
    and every object in originals { (old self).model().is_frozen(object) }

  claim if is_ready { @has_allocated(old self, originals, result.0, result.1) }

  var roots = List<Root<T>>(), copies = Map<Id<T>, Id<T>>()
  copies.reserve(originals.size)
  for at, original in originals {
    invariant if is_ready { @has_allocated(old self, originals[..at], roots, copies) }

    spec earlier = self
    spec earlier_roots = roots
    spec earlier_copies = copies
    value = @values[original] else panic("a live object has a value")
    root = @allocate(value, @graph.fields(original).size) catch _ { panic("the copies all fit") }
    copies[@id_at(original)] = root.id
    roots.push(root)
    proof if is_ready {
      prove not earlier_copies.has(@id_at(original))
      copy_allocated(
        old self,
        earlier,
        self,
        originals[..at + 1],
        earlier_roots,
        earlier_copies,
        roots,
        copies,
      )
    }
  }

  (roots, copies)
}

// Gives each copy its fields. `before` is the heap without the copies.
fn GraphHeap.link_copies(
  edit self,
  originals: [u32],
  roots: [Root<T>],
  copies: Map<Id<T>, Id<T>>,
  before: ProofOnly<GraphHeap<T>>,
) {
  spec is_ready = (old self).has_allocated(before, originals, roots, copies)

  claim if is_ready {
    @has_linked(before, originals, roots, copies, originals.size)
  }

  for at, original in originals {
    invariant if is_ready { @has_linked(before, originals, roots, copies, at) }

    spec earlier = self
    prove if is_ready { earlier.can_copy_fields(original, roots[at].id, copies) } by {
      prove copies.entry_list()[at].value == roots[at].id
    }

    @copy_fields(original, roots[at].id, copies)
    proof if is_ready {
      copy_linked(before, earlier, self, originals, roots, copies, at)
    }
  }
}

// Points each of a copy's fields at the original's target, or at that target's copy if it has one.
fn GraphHeap.copy_fields(edit self, original: u32, its_copy: Id<T>, copies: Map<Id<T>, Id<T>>) {
  spec targets = (old self).model().fields(original)
  spec is_ready = (old self).can_copy_fields(original, its_copy, copies)

  claim if is_ready {
    @has_only_written_fields(old self, its_copy)
      and are_redirected(@targets(its_copy), targets, copies)
  }

  for number in 0..@graph.fields(original).size {
    invariant if is_ready {
      @has_only_written_fields(old self, its_copy)
        and @targets(its_copy).size == targets.size
        and are_redirected(@targets(its_copy)[..number], targets[..number], copies)
        and every later in number..targets.size { @targets(its_copy)[later] == empty_field }
    }

    word = @graph.fields(original)[number]
    if word == empty_field { continue }

    target = @id_at(word)
    @set_field(its_copy, number, copies.get(target) else target) catch _ {
      panic("a copy is mutable, and has as many fields as its original")
    }
  }
}

// Returns the first root. A field keeps each of the others' objects alive, so this frees nothing.
fn GraphHeap.release_all_but_first(edit self, take roots: List<Root<T>>) -> Root<T> {
  spec ids = ids_of(old roots)
  spec is_ready = (old self).can_release_all_but_first(ids)

  claim ids.first() == result.id
  claim if is_ready { @has_only_released(old self, indexes_of(ids)[1..]) }

  while roots.size > 1 and roots.pop() is some(root) {
    invariant roots.size <= ids.size and ids_of(roots) == ids[..roots.size]
    invariant if is_ready and roots.size > 0 {
      @has_only_released(old self, indexes_of(ids)[roots.size..])
    }

    proof if is_ready { root_is_spare(old self, self, ids, roots.size) }
    @release(root)
  }

  roots.pop() else panic("top is always copied")
}

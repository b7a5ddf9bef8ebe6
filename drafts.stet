// Making a mutable draft of a frozen graph. It's ended by a freeze or a discard.

part of frozengraph

// Makes a mutable draft of a frozen graph. It copies top, and each object that top reaches and that
// reaches top or one of those in `changing`. The copies point at one another, and share the rest.
//
// Returns a root for top's copy, and a map from each original that was copied to its copy. It takes
// linear time in the list, and in the objects that top reaches and their fields, leaving out those
// that were frozen before top and all of the list.
pub fn GraphHeap.thaw<T: Owned + Copy>(
  edit self,
  top: Id<T>,
  changing: [Id<T>],
) -> (Root<T>, Map<Id<T>, Id<T>>) fails Refusal {
  spec before = (old self).model()
  spec ids = [top] + changing
  spec indexes = indexes_of(ids)

  claim if fails { identical(self, old self) }
  claim if (old self).is_valid() {
    if ids.first_where(id => not (old self).is_alive_and_frozen(id)) is some(id) {
      fails refusal
        and refusal == if @is_alive(id) { Refusal.not_frozen } else { @refusal_for_missing(id) }
    } else if every id in ids { (old self).reaches(top, id) } {
      succeeds or fails :full
    } else {
      fails :not_reached
    }
  }

  claim if fails :full and @is_valid() {
    any originals: List<u32> {
      are_originals(originals, before, top.index, indexes)
        and not @graph.has_room_to_copy(originals)
    }
  }

  claim if succeeds and (old self).is_valid() {
    @has_drafted(old self, top, changing, result.1)
      and result.1.get(top) == result.0.id
      and is_permutation(@model().roots, before.roots + [result.0.id.index])
  }

  var listed: List<u32> = [@frozen_index(top)]
  for at, id in changing {
    invariant listed == indexes[..at + 1]
    invariant if @is_valid() {
      every other in ids[..at + 1] { @is_alive_and_frozen(other) }
    }

    listed.push(@frozen_index(id))
  }

  prove listed == indexes
  originals = find_originals(@graph, @order, top.index, listed) else fail :not_reached
  if not @graph.can_copy(originals) { fail :full }

  var (roots, copies) = @allocate_copies(originals)
  @link_copies(originals, roots, copies, proof_only(old self))
  spec linked = self
  spec all_roots = roots
  proof if (old self).is_valid() {
    copies_are_held(old self, self, top, changing, originals, roots, copies)
  }

  root = @release_all_but_first(roots)
  proof if (old self).is_valid() {
    drafted(old self, linked, self, top, changing, originals, all_roots, copies)
  }

  (root, copies)
}

fn GraphHeap.frozen_index(self, id: Id<T>) -> u32 fails Refusal {
  index = @live_index(id)
  if not @is_frozen(id) { fail :not_frozen }
  index
}

// Makes a copy of each object, with empty fields. Returns their roots in order, and thaw's map.
fn GraphHeap.allocate_copies<T: Owned + Copy>(
  edit self,
  originals: [u32],
) -> (List<Root<T>>, Map<Id<T>, Id<T>>) {
  spec is_ready = (old self).is_valid()
    and is_distinct(originals)
    and every object in originals { (old self).model().is_frozen(object) }

  claim if is_ready { @has_allocated(old self, originals, result.0, result.1) }

  var roots = List<Root<T>>(), copies = Map<Id<T>, Id<T>>()
  copies.reserve(originals.size)
  for at, original in originals {
    invariant if is_ready { @has_allocated(old self, originals[..at], roots, copies) }

    spec earlier = self
    spec earlier_roots = roots
    spec earlier_copies = copies
    value = @values[original] else panic("a live object has a value")
    root = @allocate(value, @graph.fields(original).size) catch _ { panic("the copies all fit") }
    copies[@id_at(original)] = root.id
    roots.push(root)
    proof if is_ready {
      prove not earlier_copies.has(@id_at(original))
      copy_allocated(
        old self,
        earlier,
        self,
        originals[..at + 1],
        earlier_roots,
        earlier_copies,
        roots,
        copies,
      )
    }
  }

  (roots, copies)
}

// Gives each copy its fields. `before` is the heap without the copies.
fn GraphHeap.link_copies(
  edit self,
  originals: [u32],
  roots: [Root<T>],
  copies: Map<Id<T>, Id<T>>,
  before: ProofOnly<GraphHeap<T>>,
) {
  spec is_ready = (old self).has_allocated(before, originals, roots, copies)

  claim if is_ready {
    @has_linked(before, originals, roots, copies, originals.size)
  }

  for at, original in originals {
    invariant if is_ready { @has_linked(before, originals, roots, copies, at) }

    spec earlier = self
    prove if is_ready { earlier.can_copy_fields(original, roots[at].id, copies) } by {
      prove copies.entry_list()[at].value == roots[at].id
    }

    @copy_fields(original, roots[at].id, copies)
    proof if is_ready {
      copy_linked(before, earlier, self, originals, roots, copies, at)
    }
  }
}

// Points each of a copy's fields at the original's target, or at that target's copy if it has one.
fn GraphHeap.copy_fields(edit self, original: u32, its_copy: Id<T>, copies: Map<Id<T>, Id<T>>) {
  spec targets = (old self).model().fields(original)
  spec is_ready = (old self).can_copy_fields(original, its_copy, copies)

  claim if is_ready {
    @has_only_written_fields(old self, its_copy)
      and are_redirected(@targets(its_copy), targets, copies)
  }

  for number in 0..@graph.fields(original).size {
    invariant if is_ready {
      @has_only_written_fields(old self, its_copy)
        and @targets(its_copy).size == targets.size
        and are_redirected(@targets(its_copy)[..number], targets[..number], copies)
        and every later in number..targets.size { @targets(its_copy)[later] == empty_field }
    }

    word = @graph.fields(original)[number]
    if word == empty_field { continue }

    target = @id_at(word)
    @set_field(its_copy, number, copies.get(target) else target) catch _ {
      panic("a copy is mutable, and has as many fields as its original")
    }
  }
}

// Returns the first root. A field keeps each of the others' objects alive, so this frees nothing.
fn GraphHeap.release_all_but_first(edit self, take roots: List<Root<T>>) -> Root<T> {
  spec ids = ids_of(old roots)
  spec is_ready = (old self).can_release_all_but_first(ids)

  claim ids.first() == result.id
  claim if is_ready { @has_only_released(old self, indexes_of(ids)[1..]) }

  while roots.size > 1 and roots.pop() is some(root) {
    invariant roots.size <= ids.size and ids_of(roots) == ids[..roots.size]
    invariant if is_ready and roots.size > 0 {
      @has_only_released(old self, indexes_of(ids)[roots.size..])
    }

    proof if is_ready { root_is_spare(old self, self, ids, roots.size) }
    @release(root)
  }

  roots.pop() else panic("top is always copied")
}

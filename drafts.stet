// Revising a frozen graph, and giving up on a mutable one.

part of frozengraph

// Makes a mutable draft of a frozen graph. It copies top, and each object that top reaches and that
// reaches top or one of those in `changing`. The copies point at one another, and share the rest.
//
// Returns a root for top's copy, and a map from each original that was copied to its copy. It takes
// linear time in the list, and in the objects that top reaches and their fields, leaving out those
// that were frozen before top and all of the list.
pub fn GraphHeap.thaw<T: Owned + Copy>(
  edit self,
  top: Id<T>,
  changing: [Id<T>],
) -> (Root<T>, Map<Id<T>, Id<T>>) fails Refusal {
  var listed: List<u32> = [@frozen_index(top)]
  for id in changing { listed.push(@frozen_index(id)) }
  originals = find_originals(@graph, @order, top.index, listed) else fail :not_reached
  if not @graph.can_copy(originals) { fail :full }

  var (roots, copies) = @allocate_copies(originals)
  for at, original in originals { @copy_fields(original, roots[at].id, copies) }

  // Top's copy is the first, and its fields now keep the others alive.
  loop {
    root = roots.pop() else panic("top is always copied")
    if roots.is_empty() { return (root, copies) }
    @release(root)
  }
}

// Gives up a reference as `release` does, and frees mutable cycles too. Of the objects that the
// root reaches, it frees all but those that another root reaches, or a live object that this one
// doesn't. Returns how many it freed. It takes linear time in the mutable objects that the root
// reaches and their fields, and in what it frees.
pub fn GraphHeap.discard(edit self, take root: Root<T>) -> ignorable Size {
  spec is_own_root = (old self).is_valid() and (old self).root_count((old root).id) > 0
  spec start = (old root).id.index
  spec before = (old self).model()

  claim (old self).owns((old root).id) and (old self).is_alive((old root).id)
  claim if is_own_root { @follows(old self) and @keeps_values(old self) }
  claim if is_own_root {
    has_discarded(@model(), before.without_root(start), start) and result == old @size - @size
  }

  // No discard frees anything that I can still reach.
  claim if is_own_root { keeps_all_reached(@model(), before) }

  spec var garbage = no_garbage()
  if @has(root.id) and not @is_frozen(root.id) {
    @graph.count_deferred()
    found = Garbage.find(@graph, root.id.index)
    spec garbage = found
    found.break_cycles(edit @graph)
    proof if is_own_root { cycles_broken(found, @runs, @order, before, @model(), start) }
  } else {
    proof if is_own_root { frozen_root_has_no_garbage(before, start) }
  }

  spec broken = @model()
  prove if is_own_root { @is_valid() and @root_count(root.id) > 0 }
  freed_count = @release(root)
  proof if is_own_root {
    discarded(garbage, start, before, broken, @model(), @graph.counts())
  }

  freed_count
}

fn GraphHeap.frozen_index(self, id: Id<T>) -> u32 fails Refusal {
  index = @live_index(id)
  if not @is_frozen(id) { fail :not_frozen }
  index
}

// Makes a copy of each object, with empty fields. Returns their roots in order, and thaw's map.
fn GraphHeap.allocate_copies<T: Owned + Copy>(
  edit self,
  originals: [u32],
) -> (List<Root<T>>, Map<Id<T>, Id<T>>) {
  var roots = List<Root<T>>(), copies = Map<Id<T>, Id<T>>()
  copies.reserve(originals.size)
  for original in originals {
    value = @values[original] else panic("a live object has a value")
    root = @allocate(value, @graph.fields(original).size) catch _ { panic("the copies all fit") }
    copies[@id_at(original)] = root.id
    roots.push(root)
  }

  (roots, copies)
}

// Points each of a copy's fields at the original's target, or at that target's copy if it has one.
fn GraphHeap.copy_fields(edit self, original: u32, its_copy: Id<T>, copies: Map<Id<T>, Id<T>>) {
  for number in 0..@graph.fields(original).size {
    word = @graph.fields(original)[number]
    if word == empty_field { continue }

    target = @id_at(word)
    @set_field(its_copy, number, copies.get(target) else target) catch _ {
      panic("a copy is mutable, and has as many fields as its original")
    }
  }
}

// Why allocating copies, linking them and releasing their roots makes a draft.

part of frozengraph

spec fn are_blank(fields: [u32], count: Int) -> Bool {
  fields.size == count and every field in fields { field == empty_field }
}

// Each original has a copy with a root, and those before `end` have been given their fields.
spec fn GraphHeap.has_linked(
  self,
  before: GraphHeap<T>,
  originals: [u32],
  roots: [Root<T>],
  copies: Map<Id<T>, Id<T>>,
  end: Int,
) -> Bool {
  @has_copies(before, copies)
    and @model().roots == before.model().roots + indexes_of(ids_of(roots))
    and originals.size == roots.size == copies.size
    and every at, entry in copies.entry_list() {
      fields = @targets(entry.value)
      targets = before.targets(entry.key)
      entry.key.index == originals[at]
        and entry.value == roots[at].id
        and if at < end {
          are_redirected(fields, targets, copies)
        } else {
          are_blank(fields, targets.size)
        }
    }
}

spec fn GraphHeap.has_allocated(
  self,
  before: GraphHeap<T>,
  originals: [u32],
  roots: [Root<T>],
  copies: Map<Id<T>, Id<T>>,
) -> Bool {
  @has_linked(before, originals, roots, copies, 0)
}

proof fn copy_allocated<T: Owned>(
  before: GraphHeap<T>,
  earlier: GraphHeap<T>,
  heap: GraphHeap<T>,
  originals: [u32],
  earlier_roots: [Root<T>],
  earlier_copies: Map<Id<T>, Id<T>>,
  roots: [Root<T>],
  copies: Map<Id<T>, Id<T>>,
) {
  spec at = originals.size - 1
  spec original = copies.entry_list()[at].key
  spec its_copy = copies.entry_list()[at].value

  require at >= 0, originals.size == roots.size == copies.size
  require before.is_valid(),
    earlier.has_allocated(before, originals[..at], earlier_roots, earlier_copies)
  require ids_of(roots) == ids_of(earlier_roots) + [its_copy]
  require copies.entry_list()[..at] == earlier_copies.entry_list()
  require original.index == originals[at], before.is_alive_and_frozen(original)
  require heap.follows(earlier), heap.is_alive(its_copy), heap.size == earlier.size + 1
  require heap.model().has_added(
    earlier.model().with_root(its_copy.index),
    its_copy.index,
    before.targets(original).size,
  )
  require heap.history().has_only_grown(earlier.history())
  require heap.keeps_other_values(earlier, its_copy)
  require identical(heap.values.get(its_copy.index), before.values.get(original.index))

  claim heap.has_allocated(before, originals, roots, copies)

  prove heap.model().has_only_grown(before.model())
  prove heap.history().has_only_grown(before.history())
  prove every entry in earlier_copies.entry_list() {
    entry.value.index != its_copy.index
      and heap.model().slot(entry.value.index) == earlier.model().slot(entry.value.index)
      and heap.targets(entry.value) == earlier.targets(entry.value)
      and identical(heap.values.get(entry.value.index), earlier.values.get(entry.value.index))
  }

  prove heap.has_copies(before, copies)
}

spec fn GraphHeap.can_copy_fields(
  self,
  original: u32,
  its_copy: Id<T>,
  copies: Map<Id<T>, Id<T>>,
) -> Bool {
  @is_valid()
    and @model().is_frozen(original)
    and @model().is_mutable(its_copy.index)
    and are_blank(@targets(its_copy), @model().fields(original).size)
    and every id, _ in copies { @is_alive(id) }
}

proof fn copy_linked<T: Owned>(
  before: GraphHeap<T>,
  earlier: GraphHeap<T>,
  heap: GraphHeap<T>,
  originals: [u32],
  roots: [Root<T>],
  copies: Map<Id<T>, Id<T>>,
  at: Int,
) {
  spec its_copy = roots[at].id

  require 0 <= at < roots.size, earlier.has_linked(before, originals, roots, copies, at)
  require heap.has_only_written_fields(earlier, its_copy)
  require are_redirected(heap.targets(its_copy), earlier.model().fields(originals[at]), copies)

  claim heap.has_linked(before, originals, roots, copies, at + 1)

  written = copies.entry_list()[at]
  prove written.value == its_copy and not before.model().is_alive(its_copy.index)
  prove earlier.model().fields(originals[at]) == before.targets(written.key)
  prove heap.model().has_only_grown(before.model())
  prove heap.history().has_only_grown(before.history())
  prove identical(heap.values, earlier.values)
  prove heap.has_copies(before, copies)
  prove every position, entry in copies.entry_list() {
    position == at or heap.targets(entry.value) == earlier.targets(entry.value)
  }
}

spec fn GraphHeap.has_only_written_fields(self, before: GraphHeap<T>, id: Id<T>) -> Bool {
  @has_only_changed_model(before) and @model() == before.model().with_fields(id.index, @targets(id))
}

// Each of these mutable objects has a root, and a field points to each but the first.
spec fn GraphHeap.can_release_all_but_first(self, ids: [Id<T>]) -> Bool {
  @is_valid() and is_distinct(indexes_of(ids)) and every at, id in ids {
    @root_count(id) > 0
      and @model().is_mutable(id.index)
      and (at == 0 or any source in 0..@model().slots.size { @model().points_to(source, id.index) })
  }
}

spec fn GraphHeap.has_only_released(self, before: GraphHeap<T>, objects: [u32]) -> Bool {
  @has_only_changed_model(before)
    and @model() == Model { ..before.model(), roots: @model().roots }
    and every object: u32 {
      before.model().roots.count_of(object)
        == @model().roots.count_of(object) + objects.count_of(object)
    }
}

proof fn root_is_spare<T: Owned>(before: GraphHeap<T>, heap: GraphHeap<T>, ids: [Id<T>], at: Int) {
  spec object = ids[at].index
  spec released = heap.model().without_root(object)

  require 0 < at < ids.size, before.can_release_all_but_first(ids)
  require heap.has_only_released(before, indexes_of(ids)[at + 1..])

  claim heap.root_count(ids[at]) > 0 and released.entering(released.leader(object)).size > 0

  prove not indexes_of(ids)[at + 1..].has(object) and released.leader(object) == object
  prove every source in 0..released.slots.size {
    every number, target in released.fields(source) {
      target != object or released.entering(object).size > 0
    }
  } by {
    if target == object {
      prove released.entering(object).count_of(Reference { source, number, target }) > 0
    }
  }
}

proof fn copies_are_held<T: Owned>(
  before: GraphHeap<T>,
  heap: GraphHeap<T>,
  top: Id<T>,
  changing: [Id<T>],
  originals: [u32],
  roots: [Root<T>],
  copies: Map<Id<T>, Id<T>>,
) {
  spec listed = indexes_of([top] + changing)

  require before.is_valid(), are_originals(originals, before.model(), top.index, listed)
  require heap.has_linked(before, originals, roots, copies, originals.size)

  claim heap.can_release_all_but_first(ids_of(roots))

  prove every at in 1..originals.size {
    any source in 0..heap.model().slots.size { heap.model().points_to(source, roots[at].id.index) }
  } by {
    original_has_source(originals, before.model(), top.index, listed, at)
    prove every other in 0..originals.size {
      if before.model().points_to(originals[other], originals[at]) {
        heap.model().points_to(roots[other].id.index, roots[at].id.index)
      }
    }
  }
}

proof fn drafted<T: Owned>(
  before: GraphHeap<T>,
  linked: GraphHeap<T>,
  after: GraphHeap<T>,
  top: Id<T>,
  changing: [Id<T>],
  originals: [u32],
  roots: [Root<T>],
  copies: Map<Id<T>, Id<T>>,
) {
  spec listed = indexes_of([top] + changing)
  spec indexes = indexes_of(ids_of(roots))

  require before.is_valid(), before.is_alive(top)
  require are_originals(originals, before.model(), top.index, listed)
  require linked.has_linked(before, originals, roots, copies, originals.size)
  require after.has_only_released(linked, indexes[1..])

  claim after.has_drafted(before, top, changing, copies) and after.follows(before)
  claim copies.get(top) == roots[0].id
  claim is_permutation(after.model().roots, before.model().roots + [indexes[0]])

  prove indexes == [indexes[0]] + indexes[1..]
}

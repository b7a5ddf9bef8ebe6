// The terms that the heap's claims are worded in. heap/proofs/model.stet defines the rest.

part of frozengraph

// From README.md. It's apart from the code's limits, so that a slip in those can't change the
// claims.
const address_limit = (1 << 32) - 1

// A new heap is valid, and each call keeps it so, as long as only its own roots are released.
pub spec fn GraphHeap.is_valid(self) -> Bool { @is_valid_owing([]) }

// `owed` has the targets of references that are counted, but aren't stored anywhere.
spec fn GraphHeap.is_valid_owing(self, owed: [u32]) -> Bool {
  @graph.is_valid(owed)
    and @runs.is_valid(@model())
    and @order.is_valid(@model())
    and @freezer.is_idle()
    and @sweeper.is_idle()
    and @graph.max_slots == @graph.pool.max_size == address_limit
    and @size == @model().live_count()
    and has_values(@model().slots, @values)
}

spec fn has_values<T>(slots: [Slot], values: [T?]) -> Bool {
  opaque

  values.size == slots.size
    and every index, value in values { (value is not none) == slots[index].is_alive }
}

spec fn GraphHeap.model(self) -> Model { @graph.model() }

// The model, followed by the slots that a shrink has given back.
spec fn GraphHeap.history(self) -> Model { @graph.history() }

// The id has this heap's tag. Every id that the heap gives out does, and the proofs suppose that no
// other heap has drawn the same one.
pub spec fn GraphHeap.owns(self, id: Id<T>) -> Bool { id.heap_tag == @tag }

// It goes by the header, and not by the table of first objects.
pub spec fn GraphHeap.is_alive(self, id: Id<T>) -> Bool {
  @owns(id) and @model().is_alive(id.index) and @model().slot(id.index).generation == id.generation
}

// The object was once alive, and has been freed.
pub spec fn GraphHeap.has_expired(self, id: Id<T>) -> Bool {
  @owns(id) and not @is_alive(id) and id.generation <= @history().slot(id.index).generation
}

// What a call reports for an id that names no live object here.
spec fn GraphHeap.refusal_for_missing(self, id: Id<T>) -> Refusal {
  if @owns(id) { :freed } else { :wrong_heap }
}

spec fn GraphHeap.is_alive_and_frozen(self, id: Id<T>) -> Bool {
  @is_alive(id) and @model().is_frozen(id.index)
}

// The index of each field's target, or `empty_field`.
spec fn GraphHeap.targets(self, id: Id<T>) -> [u32] { @model().fields(id.index) }

// An object's fields take no words if there are up to four, and otherwise under two each.
spec fn GraphHeap.has_room_for(self, field_count: Int) -> Bool {
  field_count <= 4 or @graph.pool.words.size + 2 * field_count <= address_limit
}

pub spec fn GraphHeap.reaches(self, from: Id<T>, to: Id<T>) -> Bool {
  @model().reaches(from.index, to.index)
}

spec fn GraphHeap.is_mutable(self, id: Id<T>) -> Bool { @has(id) and not @is_frozen(id) }

spec fn GraphHeap.can_refer_to(self, target: Id<T>?) -> Bool {
  if target is some(id) { @has(id) } else { true }
}

// How many of an object's roots have been returned, and not released.
pub spec fn GraphHeap.root_count(self, id: Id<T>) -> Int {
  if @is_alive(id) { @model().root_count(id.index) } else { 0 }
}

// What every call keeps: the heap is valid and has the same tag, no id comes back to life, and no
// frozen object changes. rules.stet says the same in terms of the calls that read.
pub spec fn GraphHeap.follows(self, before: GraphHeap<T>) -> Bool {
  @is_valid()
    and @tag == before.tag
    and @history().follows(before.history())
    and every index, value in @values {
      if before.model().is_frozen(index) and value is not none {
        identical(some(value), before.values.get(index))
      }
    }
}

// The only change is to this object's value.
spec fn GraphHeap.has_only_written_value(self, before: GraphHeap<T>, id: Id<T>) -> Bool {
  @model() == before.model() and @keeps_other_values(before, id)
}

spec fn GraphHeap.keeps_other_values(self, before: GraphHeap<T>, id: Id<T>) -> Bool {
  every index, value in before.values {
    index == id.index or identical(@values.get(index), some(value))
  }
}

// Each object that's alive has the value that it had.
spec fn GraphHeap.keeps_values(self, before: GraphHeap<T>) -> Bool {
  @values.size == before.values.size
    and every index, value in @values { value is none or identical(value, before.values[index]) }
}

// Whatever the remaining roots reached in `before` is still alive.
spec fn keeps_all_reached(after: Model, before: Model) -> Bool {
  every root in after.roots {
    every object in 0..before.slots.size {
      if before.reaches(root, object) { after.is_alive(object) }
    }
  }
}

// `before` has just lost a reference to target. If that was its group's last, all of the group has
// been freed, and nothing that it doesn't reach. Otherwise nothing has.
spec fn has_released(after: Model, before: Model, target: u32) -> Bool {
  leader = before.leader(target)
  if target == empty_field or before.entering(leader).size > 0 { return after == before }

  after.has_only_freed(before)
    and keeps_all_reached(after, before)
    and keeps_unreached(after, before, [target])
    and every member in 0..before.slots.size {
      if before.leader(member) == leader { not after.is_alive(member) }
    }
}

// `before` has just lost the starts' roots. The only change is that each object that nothing else
// needs has been freed. One that no start reaches counts as needing itself.
spec fn has_discarded(after: Model, before: Model, starts: [u32]) -> Bool {
  after.has_only_freed(before) and every object in 0..before.slots.size {
    if before.is_alive(object) {
      after.is_alive(object) == is_needed_apart_from(before, starts, object)
    }
  }
}

// The only change is that these ids' roots have gone, and that each object has been freed that they
// or a live copy reached, and that nothing else needs.
pub spec fn GraphHeap.has_discarded_all(
  self,
  before: GraphHeap<T>,
  ids: [Id<T>],
  copies: Map<Id<T>, Id<T>>,
) -> Bool {
  starts = indexes_of(ids) + indexes_of(before.live_among(copies.values()))
  @follows(before)
    and @keeps_values(before)
    and is_permutation(@model().roots + indexes_of(ids), before.model().roots)
    and has_discarded(@model(), before.model().with_roots_of(@model()), starts)
}

spec fn GraphHeap.live_among(self, ids: [Id<T>]) -> [Id<T>] { ids.filter(id => @is_alive(id)) }

// The only change to the objects and their slots is that those after the last live object have
// gone.
pub spec fn GraphHeap.has_shrunk(self, before: GraphHeap<T>) -> Bool {
  @follows(before)
    and before.model().is_padding_of(@model())
    and @model().ends_with_live_object()
    and @size == before.size
    and every index, value in @values { identical(some(value), before.values.get(index)) }
}

spec fn ids_of<T>(roots: [Root<T>]) -> [Id<T>] {
  opaque

  claim result.size == roots.size and every at, id in result { id == roots[at].id }

  roots.map(root => root.id)
}

spec fn indexes_of<T>(ids: [Id<T>]) -> [u32] {
  opaque

  claim result.size == ids.size and every at, index in result { index == ids[at].index }

  ids.map(id => id.index)
}

// Apart from roots, the only change is a new draft of top's graph. It has one copy of each object
// that top reaches, and that reaches top or one in `changing`.
pub spec fn GraphHeap.has_drafted(
  self,
  before: GraphHeap<T>,
  top: Id<T>,
  changing: [Id<T>],
  copies: Map<Id<T>, Id<T>>,
) -> Bool {
  @has_copies(before, copies)
    and (every id: Id<T> {
      copies.has(id)
        == (before.is_alive(id)
          and before.reaches(top, id)
          and any listed in [top] + changing { before.reaches(id, listed) })
    })
    and every original, its_copy in copies {
      are_redirected(@targets(its_copy), before.targets(original), copies)
    }
}

// Each frozen object in the map has its own new, mutable object, with the same value. Nothing else
// is new, and each object that was alive is as it was.
spec fn GraphHeap.has_copies(self, before: GraphHeap<T>, copies: Map<Id<T>, Id<T>>) -> Bool {
  @is_valid()
    and @tag == before.tag
    and @size == before.size + copies.size
    and @model().has_only_grown(before.model())
    and @history().has_only_grown(before.history())
    and (every object in 0..@model().slots.size {
      if @model().is_alive(object) { before.model().is_alive(object) or is_copy(copies, object) }
    })
    and (every index, value in before.values {
      value is none or identical(@values.get(index), some(value))
    })
    and (every original, its_copy in copies {
      before.is_alive_and_frozen(original)
        and @is_alive(its_copy)
        and @model().is_mutable(its_copy.index)
        and not before.model().is_alive(its_copy.index)
        and identical(@values.get(its_copy.index), before.values.get(original.index))
    })
    and every original, its_copy in copies {
      every other, other_copy in copies { other == original or other_copy.index != its_copy.index }
    }
}

// The object is one of the map's copies.
spec fn is_copy<T>(copies: Map<Id<T>, Id<T>>, object: Int) -> Bool {
  any _, its_copy in copies { its_copy.index == object }
}

// The object is one of those that were copied.
spec fn is_original<T>(copies: Map<Id<T>, Id<T>>, object: Int) -> Bool {
  any original, _ in copies { original.index == object }
}

// These are the original fields, but each whose target was copied points at the copy.
spec fn are_redirected<T>(fields: [u32], originals: [u32], copies: Map<Id<T>, Id<T>>) -> Bool {
  fields.size == originals.size
    and every number, target in originals { is_redirected(fields[number], target, copies) }
}

spec fn is_redirected<T>(field: u32, target: u32, copies: Map<Id<T>, Id<T>>) -> Bool {
  (every original, its_copy in copies { original.index != target or field == its_copy.index })
    and (field == target or any original, _ in copies { original.index == target })
}

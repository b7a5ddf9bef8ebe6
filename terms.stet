// The terms that the heap's claims are worded in. heap/proofs/model.stet defines the rest.

part of frozengraph

// A new heap is valid, and each call keeps it so, as long as only its own roots are released.
pub spec fn GraphHeap.is_valid(self) -> Bool { @is_valid_owing([]) }

// `owed` has the targets of references that are counted, but aren't stored anywhere.
spec fn GraphHeap.is_valid_owing(self, owed: [u32]) -> Bool {
  @graph.is_valid(owed)
    and @runs.is_valid(@model())
    and @freezer.is_idle()
    and @sweeper.is_idle()
    and @size == @model().live_count()
    and has_values(@model().slots, @values)
}

spec fn has_values<T>(slots: [Slot], values: [T?]) -> Bool {
  opaque

  values.size == slots.size
    and every index, value in values { (value is not none) == slots[index].is_alive }
}

spec fn GraphHeap.model(self) -> Model { @graph.model() }

// It goes by the header alone.
pub spec fn GraphHeap.is_alive(self, id: Id<T>) -> Bool {
  @model().is_alive(id.index) and @model().slot(id.index).generation == id.generation
}

// The object was once alive, and has been freed.
pub spec fn GraphHeap.has_expired(self, id: Id<T>) -> Bool {
  not @is_alive(id) and id.generation <= @model().slot(id.index).generation
}

spec fn GraphHeap.is_alive_and_frozen(self, id: Id<T>) -> Bool {
  @is_alive(id) and @model().is_frozen(id.index)
}

// The index of each field's target, or `empty_field`.
spec fn GraphHeap.targets(self, id: Id<T>) -> [u32] { @model().fields(id.index) }

spec fn GraphHeap.is_mutable(self, id: Id<T>) -> Bool { @has(id) and not @is_frozen(id) }

spec fn GraphHeap.can_refer_to(self, target: Id<T>?) -> Bool {
  if target is some(id) { @has(id) } else { true }
}

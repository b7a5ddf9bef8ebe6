// Why the steps of a call add up to what it claims. The thaw and the discards have their own files.

part of frozengraph

// What each step of a thaw or a discard leaves alone. The heap is valid, with the same tag and
// former slots, and each live object has the value that it had.
spec fn GraphHeap.has_only_changed_model(self, before: GraphHeap<T>) -> Bool {
  @is_valid()
    and @tag == before.tag
    and @graph.former.generations == before.graph.former.generations
    and @keeps_values(before)
}

spec fn GraphHeap.has_added_field(self, before: GraphHeap<T>, id: Id<T>, target: Id<T>?) -> Bool {
  before.is_mutable(id)
    and before.can_refer_to(target)
    and if before.is_valid() {
      @follows(before)
        and @model()
          == before.model().with_fields(id.index, before.targets(id) + [field_word(target)])
    }
}

// These are the earlier values, followed by those of vacant slots.
spec fn has_padded<T>(values: [T?], earlier: [T?], size: Int) -> Bool {
  earlier.size <= values.size == size and every index, value in values {
    if index < earlier.size { identical(value, earlier[index]) } else { value is none }
  }
}

proof fn field_pushed(
  before: Graph,
  after: Graph,
  runs: Runs,
  order: FreezeOrder,
  index: u32,
  word: u32,
) {
  spec model = before.model()

  require before.is_valid([]),
    before.can_write(index, word),
    runs.is_valid(model),
    order.is_valid(model),
    after.is_well_formed()
  require after.model() == model.with_fields(index, model.fields(index) + [word])
  require after.counts() == added(before.counts(), model.leader(word), 1)

  claim after.is_valid([]) and runs.is_valid(after.model()) and after.model().follows(model)
  claim order.is_valid(after.model())

  field_added(model, after.counts(), index, word)
  runs_last(runs, model, after.model())
}

proof fn swept(before: Graph, after: Graph, runs: Runs, order: FreezeOrder, target: u32) {
  spec model = before.model()

  require before.is_valid([target]),
    runs.is_valid(model),
    order.is_valid(model),
    model.is_alive(target)
  require after.is_valid([]), after.model().has_only_freed(model)
  require keeps_unreached(after.model(), model, [target])
  require model.entering(model.leader(target)).size == 0 or after.model() == model

  claim runs.is_valid(after.model())
    and order.is_valid(after.model())
    and after.model().follows(model)
  claim has_released(after.model(), model, target)

  runs_last(runs, model, after.model())
  order_lasts(order, model, after.model())
  reached_objects_survive(model, after.model())
  if model.entering(model.leader(target)).size == 0 {
    unreferenced_group_dies(model, after.model(), after.counts(), model.leader(target))
  }
}

proof fn values_outlast_release<T>(before: Model, after: Model, earlier: [T?], values: [T?]) {
  require before.is_sound(), after.is_sound(), after.has_only_freed(before)
  require has_values(before.slots, earlier), has_dropped_values(values, earlier, after, before)

  claim has_values(after.slots, values)
}

proof fn values_outlast_freeze<T>(before: Model, after: Model, start: u32, values: [T?]) {
  require after.has_frozen(before, start), has_values(before.slots, values)

  claim has_values(after.slots, values)
}

proof fn frozen_and_released(before: Model, frozen: Model, after: Model, start: u32) {
  spec retained = before.with_root(start)
  spec size = before.slots.size

  require before.is_sound(), frozen.has_frozen(retained, start), frozen.is_sound()
  require has_released(after, frozen.without_root(start), start), after.is_sound()

  claim after.follows(before) and is_permutation(after.roots, before.roots)
  claim keeps_survivors(after, before) and keeps_all_reached(after, before)
  claim reached_count(retained, start, size) == reached_count(before, start, size)
  claim every object in 0..size {
    after.is_frozen(object)
      == (after.is_alive(object) and (before.is_frozen(object) or before.reaches(start, object)))
  }

  prove after.has_only_freed(frozen.without_root(start))
  paths_kept(before, retained)
  reached_objects_survive(before, after)
}

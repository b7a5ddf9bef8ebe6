// Objects that are built together usually have consecutive slots, and if they're frozen together
// they're usually released together. A freeze notes such a "run" of slots here, so that a release
// can free it in order, without following its fields from one group to the next.

part proofs/run_sums

import ./field_pool { empty_field }
import ./graph { Graph, large_count, row_is_padded }
import ./header { Header, pooled, row_size, unpack }
import ./proofs/model { Model, Reference, Slot, count_by_targets, same_items, those }
import ./proofs/padding { padding_changes_nothing, padding_keeps_paths }
import ./proofs/reach { frozen_paths_last }

// A shorter run isn't worth looking up.
pub const min_run_size = 64

// One freeze froze exactly the objects in first..end, and they're all reached from its top group.
// So they all stay alive for as long as that group does.
pub data Run {
  first: u32,
  end: u32,
  // How many of their fields lie inside a group, and so are in no count.
  uncounted_fields: Int,
}

type Entry { top_leader: u32, generation: u32, run: Run }

// An entry is only a shortcut, so it can be lost, and it may outlive its run. Nearby leaders share
// a key, which keeps the table small without anything having to clean it.
pub type Runs { entries: Map<u32, Entry> }

pub fn Runs.new() -> Runs {
  claim every model: Model { result.is_valid(model) }

  Runs { entries: Map() }
}

pub fn Runs.add(edit self, graph: Graph, top: u32, run: Run) {
  spec model = graph.model()

  claim if (old self).is_valid(model) and run.is_true(model, model.leader(top)) { @is_valid(model) }

  top_leader = graph.leader(top)
  generation = graph.headers[top_leader].generation()
  @entries[top_leader / min_run_size] = Entry { top_leader, generation, run }
}

// Forgets the runs that have been freed, and gives back their memory.
pub fn Runs.shrink(edit self, graph: Graph) {
  claim if (old self).is_valid(graph.model()) { @is_valid(graph.model()) }
  claim @are_current(graph.model())

  @entries.retain((_, entry) => {
    header = graph.headers[entry.top_leader]
    not header.is_vacant() and header.generation() == entry.generation
  })

  @entries.shrink_to_fit()
}

// Returns the run whose top group has this live object, if there is one.
pub fn Runs.find(self, graph: Graph, index: u32) -> Run? {
  spec model = graph.model()

  claim if @is_valid(model) and model.is_sound() and model.is_alive(index) and result is some(run) {
    run.is_true(model, model.leader(index))
  }

  if not graph.headers[index].is_frozen() { return none }

  leader = graph.leader(index)
  entry = try @entries.get(leader / min_run_size)
  is_current = entry.top_leader == leader and entry.generation == graph.headers[leader].generation()
  if is_current { entry.run } else { none }
}

// Whether just one reference enters the run from outside it. If so, this adds the targets of the
// fields that leave it to `exits`.
pub fn Run.has_one_reference(self, graph: Graph, edit exits: List<u32>) -> Bool {
  spec model = graph.model()
  spec is_ready = graph.storage().is_valid()
    and every index in Int(@first)..@end { model.has_contents(index) }

  claim if is_ready {
    if result {
      @sum(model, graph.stored_counts()) == 1 and exits == old exits + @leaving(@targets(model))
    } else {
      exits == old exits
    }
  }

  // With this many, some header may not have its true count.
  counted = sum_of_counts(graph.headers[@first..@end])
  if counted >= large_count { return false }
  proof small_total_is_true(graph, @first, @end)

  old_size = exits.size
  var inner_fields = 0
  for index in @first..@end {
    spec done = model.targets_of_range(@first, index)

    invariant if is_ready {
      inner_fields == @staying(done) and exits == old exits + @leaving(done)
    }

    inner_fields += @sort_fields(graph, index, edit exits)
  }

  if counted + @uncounted_fields - inner_fields == 1 { return true }
  exits.truncate(old_size)
  false
}

// Returns how many of an object's fields stay inside the run, and adds those that leave to `exits`.
inline fn Run.sort_fields(self, graph: Graph, index: u32, edit exits: List<u32>) -> Int {
  spec fields = graph.model().fields(index)

  claim if graph.can_read(index) {
    result == @staying(fields) and exits == old exits + @leaving(fields)
  }

  var inner_fields = 0
  if graph.headers[index].size() == pooled {
    for target in graph.fields(index) { inner_fields += @sort_field(target, edit exits) }
  } else {
    for number in 0..row_size {
      spec done = graph.rows[index][..number]

      invariant inner_fields == @staying(done) and exits == old exits + @leaving(done)

      inner_fields += @sort_field(graph.rows[index][number], edit exits)
    }

    proof row_is_padded(graph, index)
  }

  inner_fields
}

inline fn Run.sort_field(self, target: u32, edit exits: List<u32>) -> Int {
  if @first <= target < @end { return 1 }
  if target != empty_field { exits.push(target) }
  0
}

simd fn sum_of_counts(headers: [Header]) -> Int {
  claim result == total_in_headers(headers)

  var sum = 0
  for header in headers {
    count = header.link
    sum += if header.is_linked() { 0 } else { count }
  }

  sum
}

// The claims above are worded in these terms.

// Each entry is true for as long as its top leader is alive.
pub spec fn Runs.is_valid(self, model: Model) -> Bool {
  opaque

  every _, entry in @entries {
    entry.generation <= model.slot(entry.top_leader).generation
      and if entry.is_current(model) { entry.run.is_true(model, entry.top_leader) }
  }
}

pub spec fn Runs.are_current(self, model: Model) -> Bool {
  every _, entry in @entries { entry.is_current(model) }
}

spec fn Entry.is_current(self, model: Model) -> Bool {
  model.is_alive(@top_leader) and model.slot(@top_leader).generation == @generation
}

// The run is made of whole frozen groups, which `top` reaches.
pub spec fn Run.is_true(self, model: Model, top: Int) -> Bool {
  opaque

  @has(top)
    and @end <= model.slots.size
    and (every object in Int(@first)..@end {
      model.is_frozen(object) and model.reaches(top, object)
    })
    and (every object in 0..model.slots.size {
      if model.is_alive(object) { @has(object) == @has(model.leader(object)) }
    })
    and @uncounted_fields == @fields_inside_groups(model).size
}

pub spec fn Run.has(self, object: Int) -> Bool { @first <= object < @end }

pub spec fn Run.fields_inside_groups(self, model: Model) -> [Reference] {
  those(model.references(), it => @has(it.source) and model.is_inside_group(it))
}

pub spec fn Run.targets(self, model: Model) -> [u32] { model.targets_of_range(@first, @end) }

spec fn Run.staying(self, targets: [u32]) -> Int { targets.count(target => @has(target)) }

pub spec fn Run.leaving(self, targets: [u32]) -> [u32] {
  targets.filter(target => not @has(target) and target != empty_field)
}

// The sum that has_one_reference goes by. `nothing_else_enters` says what it means.
pub spec fn Run.sum(self, model: Model, counts: [Int]) -> Int {
  total_count(model.slots, counts, @first, @end) + @uncounted_fields - @staying(@targets(model))
}

pub spec fn Run.is_unreferenced(self, model: Model) -> Bool {
  every it: Reference {
    if model.has(it) and @has(it.target) { @has(it.source) }
  }
}

// Objects that are built together usually have consecutive slots, and if they're frozen together
// they're usually released together. A freeze notes such a "run" of slots here, so that a release
// can free it in order, without following its fields from one group to the next.

import ./field_pool { empty_field }
import ./graph { Graph, large_count }
import ./header { Header, pooled, row_size }

// A shorter run isn't worth looking up.
pub const min_run_size = 64

// One freeze froze exactly the objects in first..end, and they're all reached from its top group.
// So they all stay alive for as long as that group does.
pub data Run {
  first: u32,
  end: u32,
  // How many of their fields lie inside a group, and so are in no count.
  uncounted_fields: Int,
}

type Entry { top_leader: u32, generation: u32, run: Run }

// An entry is only a shortcut, so it can be lost, and it may outlive its run. Nearby leaders share
// a key, which keeps the table small without anything having to clean it.
pub type Runs { entries: Map<u32, Entry> }

pub fn Runs.new() -> Runs { Runs { entries: Map() } }

pub fn Runs.add(edit self, graph: Graph, top: u32, run: Run) {
  top_leader = graph.leader(top)
  generation = graph.headers[top_leader].generation()
  @entries[top_leader / min_run_size] = Entry { top_leader, generation, run }
}

// Returns the run whose top group has this live object, if there is one.
pub fn Runs.find(self, graph: Graph, index: u32) -> Run? {
  if not graph.headers[index].is_frozen() { return none }

  leader = graph.leader(index)
  entry = try @entries.get(leader / min_run_size)
  is_current = entry.top_leader == leader and entry.generation == graph.headers[leader].generation()
  if is_current { entry.run } else { none }
}

// Whether just one reference enters the run from outside it. If so, this adds the targets of the
// fields that leave it to `exits`.
pub fn Run.has_one_reference(self, graph: Graph, edit exits: List<u32>) -> Bool {
  // With this many, some header may not have its true count.
  counted = sum_of_counts(graph.headers[@first..@end])
  if counted >= large_count { return false }

  old_size = exits.size
  var inner_fields = 0
  for index in @first..@end {
    if graph.headers[index].size() == pooled {
      for target in graph.fields(index) { inner_fields += @sort_field(target, edit exits) }
    } else {
      for number in 0..row_size {
        inner_fields += @sort_field(graph.rows[index][number], edit exits)
      }
    }
  }

  if counted + @uncounted_fields - inner_fields == 1 { return true }
  exits.truncate(old_size)
  false
}

// Returns 1 for a field that stays inside the run, and adds one that leaves it to `exits`.
inline fn Run.sort_field(self, target: u32, edit exits: List<u32>) -> Int {
  if @first <= target < @end { return 1 }
  if target != empty_field { exits.push(target) }
  0
}

simd fn sum_of_counts(headers: [Header]) -> Int {
  var sum = 0
  for header in headers {
    count = header.link
    sum += if header.is_linked() { 0 } else { count }
  }

  sum
}

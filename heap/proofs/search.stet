// The freezer's search, without its stacks or union-find, and why each of its steps is right.

part search_steps, search_end

import ../field_pool { empty_field }
import ../runs { Run }
import ./lists { added, is_distinct, updated }
import ./model { Model, Reference, Slot, program, same_items, those }
import ./reach { paths_kept, paths_stay_in, reaches_further, reaches_itself, reaches_through }

// In place of a depth.
pub const unvisited = -1
pub const sealed = -2

// An object's depth is its group's position among those that are open.
pub spec data Node { depth: Int = unvisited, leader: Int = -1 }

// What the search started from, and how much it has done.
pub spec data Tally {
  before: Model,
  start: u32,
  visited: List<u32> = [],
  cycle_count: Int = 0,
  group_count: Int = 0,
}

pub spec data Search {
  tally: Tally,
  nodes: List<Node>,
  counts: List<Int>,
  // A union-find link always leads to a higher rank, so the links form no cycles.
  ranks: List<Int>,
  followed: List<Reference> = [],
  // The reference by which the search entered each open group. The first is a root.
  entries: List<Reference> = [],
}

pub spec fn Search.node(self, object: Int) -> Node { @nodes.get(object) else Node {} }
pub spec fn Search.depth(self, object: Int) -> Int { @node(object).depth }
pub spec fn Search.leader(self, object: Int) -> Int { @node(object).leader }
pub spec fn Search.count(self, object: Int) -> Int { @counts.get(@leader(object)) else 0 }
pub spec fn Search.rank(self, object: Int) -> Int { @ranks.get(object) else 0 }
pub spec fn Search.is_open(self, object: Int) -> Bool { @depth(object) >= 0 }
pub spec fn Search.is_sealed(self, object: Int) -> Bool { @depth(object) == sealed }
pub spec fn Search.newest(self) -> Int { @entries.size - 1 }
pub spec fn Search.has_followed(self, field: Reference) -> Bool { @followed.count_of(field) > 0 }

pub spec fn Search.has_visited(self, object: Int) -> Bool {
  @tally.before.is_mutable(object) and @depth(object) != unvisited
}

pub spec fn Search.is_valid(self) -> Bool {
  @has_labels() and @has_paths() and @has_closed_cycles() and @has_counts()
}

// Each live object is in one group, and each open group has its own depth.
pub spec fn Search.has_labels(self) -> Bool {
  opaque

  before = @tally.before
  before.is_sound()
    and @nodes.size == @counts.size == before.slots.size
    and (every object, node in @nodes {
      sealed <= node.depth <= @newest()
        and (@has_visited(object) or node == first_node(before.slots[object]))
        and if before.is_alive(object) {
          before.is_alive(node.leader)
            and @node(node.leader) == node
            and @has_visited(node.leader) == @has_visited(object)
        }
    })
    and (every node in @nodes {
      if node.depth >= 0 { node.leader == @leader(@entries[node.depth].target) }
    })
    and (every depth, entry in @entries {
      @has_followed(entry) and @depth(entry.target) == depth and @depth(entry.source) == depth - 1
    })
    and (every field: Reference {
      if @has_followed(field) {
        before.has(field) and (field.source == program or @has_visited(field.source))
      }
    })
    and is_distinct(@tally.visited)
    and (every object: u32 { @tally.visited.has(object) == @has_visited(object) })
    and (@tally.visited.size == 0 or @has_visited(@tally.start))
}

// An open object reaches its own group and all the later ones, and a sealed group is exact.
spec fn Search.has_paths(self) -> Bool {
  opaque

  before = @tally.before
  (every object in 0..@nodes.size {
    if @has_visited(object) { before.reaches(@tally.start, object) }
  })
    and (every a in 0..@nodes.size {
      every b in 0..@nodes.size {
        if 0 <= @depth(a) <= @depth(b) { before.reaches(a, b) }
      }
    })
    and (every a in 0..@nodes.size {
      every b in 0..@nodes.size {
        if @is_sealed(a) and @is_sealed(b) {
          (@leader(a) == @leader(b)) == (before.reaches(a, b) and before.reaches(b, a))
        }
      }
    })
    and every object in 0..@nodes.size {
      every target in before.fields(object) {
        if @is_sealed(object) and target != empty_field { @is_sealed(target) }
      }
    }
}

// A field that's been followed from an open group leads to a sealed one, stays inside, or is the
// next one's entry. A group is only sealed once all of its fields have been followed.
spec fn Search.has_closed_cycles(self) -> Bool {
  opaque

  every field: Reference {
    depth = @depth(field.target)
    if @has_followed(field) and @is_open(field.source) {
      depth == sealed
        or depth == @depth(field.source)
        or (0 <= depth < @entries.size and @entries[depth] == field)
    } else if @is_sealed(field.source) and @has_visited(field.source) and @tally.before.has(field) {
      @has_followed(field) or field.target == empty_field
    }
  }
}

// A count has all of a group's references, but those that have been found to lie inside it.
spec fn Search.has_counts(self) -> Bool {
  opaque

  (every leader, count in @counts {
    if @tally.before.is_alive(leader) and @leader(leader) == leader {
      count == @counted(leader).size and (count > 0 or @is_open(leader))
    }
  })
    and @found_inside().size
      == @tally.cycle_count + @tally.visited.size - @tally.group_count - @entries.size
}

spec fn Search.is_found_inside(self, field: Reference) -> Bool {
  @has_followed(field)
    and field.source != program
    and @leader(field.source) == @leader(field.target)
}

spec fn Search.found_inside(self) -> [Reference] {
  opaque

  claim every it: Reference {
    result.count_of(it) == Int(@tally.before.has(it) and @is_found_inside(it))
  }

  those(@tally.before.references(), it => @is_found_inside(it))
}

spec fn Search.is_counted(self, it: Reference, leader: Int) -> Bool {
  @leader(it.target) == leader
    and not @tally.before.is_inside_group(it)
    and not @is_found_inside(it)
}

spec fn Search.counted(self, leader: Int) -> [Reference] {
  opaque

  claim every it: Reference {
    result.count_of(it) == Int(@tally.before.has(it) and @is_counted(it, leader))
  }

  those(@tally.before.references(), it => @is_counted(it, leader))
}

pub spec fn first_node(slot: Slot) -> Node {
  if not slot.is_alive { return Node {} }
  Node { depth: if slot.is_frozen { sealed } else { unvisited }, leader: slot.leader }
}

pub spec fn Search.new(before: Model, counts: [Int], start: u32) -> Search {
  nodes = before.slots.map(slot => first_node(slot))
  Search { tally: Tally { before, start }, nodes, counts, ranks: nodes.map(_ => 0) }
}

pub proof fn search_begun(before: Model, counts: [Int], start: u32) {
  spec search = Search.new(before, counts, start)

  require before.is_sound(), before.is_counted(counts, [])

  claim search.is_valid()

  same_items(search.found_inside(), [])
  prove every leader in 0..counts.size {
    search.counted(leader).size == before.entering(leader).size
  } by {
    same_items(search.counted(leader), before.entering(leader))
  }
}

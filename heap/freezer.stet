// Freezes all that an object reaches, in one depth-first search.
//
// Each object that the search visits starts a group of its own. A group is "open" while the search
// is still inside it, so each open group reaches the next one that was opened. A field that leads
// back to an open group therefore completes a cycle, and union-find merges that group with all the
// later ones. When all of a group's fields have been followed, it can't grow and is sealed.
//
// The search needs no path, only a stack of targets, since an open group acts as one object whose
// fields can be followed in any order.
//
// A group's count is the sum of the counts that its members had, less one for each field that turns
// out to lie inside it. A field that leads to a frozen group was counted there when it was written,
// so the search doesn't follow it.

import ./field_pool { empty_field }
import ./graph { Graph }
import ./header { Header, pooled, row_size }
import ./runs { Run, Runs, min_run_size }

// How many of an object's pooled fields are stacked at a time.
const refill_size = 64

// Past this many objects, a freeze is likely to miss the cache, and loads its targets ahead of
// time. A smaller one would spend more on that than it saved.
const large_freeze = 1024

// Its members are those from first_member up to the next open group's, and likewise its targets.
type OpenGroup { leader: u32, first_member: u32, first_target: Int, count: Int }

// The fields at next..end in the pool belong to a member, and have yet to be stacked.
type PooledFields { member: u32, next: u32, end: u32 }

// The stacks are kept between calls, so that a small freeze needn't allocate.
pub type Freezer {
  // Room for the stack of targets that have yet to be followed.
  targets: List<u32>,
  // The open groups, apart from the newest.
  groups: List<OpenGroup>,
  pooled_fields: List<PooledFields>,
}

pub fn Freezer.new() -> Freezer { Freezer { targets: [], groups: [], pooled_fields: [] } }

// Freezes a mutable object and all that it reaches. Returns how many objects that froze.
// The open groups' members are kept at the end of the vacant list, which will need that room to
// free them anyway.
pub fn Freezer.freeze(edit self, edit graph: Graph, edit runs: Runs, start: u32) -> Int {
  graph.count_deferred()
  var group = open_group(edit graph, start, 0), frozen_count = 1
  var top = @stack_fields(graph, group, is_large: false)
  var lowest = start, highest = start, cycle_count = 0, group_count = 0
  loop {
    while top > group.first_target {
      top -= 1
      target = @targets[top]
      header = graph.headers.get(target) else {
        if target == empty_field { continue }
        panic("a field keeps its target alive")
      }

      if header.is_frozen() { continue }

      if header.is_linked() {
        @close_cycle(edit graph, edit group, target)
        cycle_count += 1
      } else {
        @groups.push(group)
        group = open_group(edit graph, target, top)
        top = @stack_fields(graph, group, frozen_count > large_freeze)
        (lowest, highest) = (min(lowest, target), max(highest, target))
        frozen_count += 1
      }
    }

    if @pooled_fields.last() is some(fields) and fields.member >= group.first_member {
      top = @refill(graph, top)
    } else {
      seal_group(edit graph, group)
      group_count += 1
      group = @groups.pop() else break
    }
  }

  if frozen_count >= min_run_size and highest - lowest + 1 == frozen_count {
    // One field was found to lie inside a group for each cycle, and one for each union.
    uncounted_fields = cycle_count + frozen_count - group_count
    runs.add(graph, start, Run { first: lowest, end: highest + 1, uncounted_fields })
  }

  frozen_count
}

inline fn open_group(edit graph: Graph, index: u32, first_target: Int) -> OpenGroup {
  count = graph.count(index)
  graph.headers[index].start_freezing(index)
  first_member = u32(graph.vacant.size)
  graph.vacant.push(index)
  OpenGroup { leader: index, first_member, first_target, count }
}

// Stacks the targets of a group that has just been opened, and returns the stack's new top.
inline fn Freezer.stack_fields(edit self, graph: Graph, group: OpenGroup, is_large: Bool) -> Int {
  var top = group.first_target
  size = graph.headers[group.leader].size()
  if size == pooled {
    block = graph.block(group.leader)
    @pooled_fields.push(PooledFields {
      member: group.first_member,
      next: block.start,
      end: block.end(),
    })

    return top
  }

  if top > @targets.size - row_size { @targets.grow_by(refill_size, 0) }

  if not is_large {
    @targets[top..top + row_size].copy_from(graph.rows[group.leader])
    return top + size
  }

  // The first field goes on top, as it most often leads to an object in a nearby slot.
  for number in reverse 0..row_size { top = @stack(graph, graph.rows[group.leader][number], top) }
  top
}

// Stacks some more of the newest pooled fields, and returns the stack's new top.
fn Freezer.refill(edit self, graph: Graph, old_top: Int) -> Int {
  fields = @pooled_fields.pop() else panic("the caller found some")
  end = fields.next + min(fields.end - fields.next, refill_size)
  if end < fields.end { @pooled_fields.push(PooledFields { ..fields, next: end }) }

  var top = old_top
  @targets.grow_to(top + refill_size, 0)
  for target in reverse graph.pool.words[fields.next..end] { top = @stack(graph, target, top) }
  top
}

inline fn Freezer.stack(edit self, graph: Graph, target: u32, top: Int) -> Int {
  if target == empty_field { return top }

  graph.headers.prefetch(target)
  graph.rows.prefetch(target)
  @targets[top] = target
  top + 1
}

// Handles a field that leads from the newest open group to an object in an open group.
inline fn Freezer.close_cycle(edit self, edit graph: Graph, edit newest: OpenGroup, target: u32) {
  leader = find_leader(edit graph.headers, target)
  var is_closed = newest.leader == leader
  while not is_closed {
    older = @groups.pop() else panic("the target's group is open")
    is_closed = older.leader == leader
    newest = unite(edit graph.headers, older, newest, graph.vacant.size)
  }

  newest.count -= 1
}

// Merges the newest open group with the one before it. The larger one's leader leads both.
fn unite(
  edit headers: [Header],
  older: OpenGroup,
  newer: OpenGroup,
  member_count: Size,
) -> OpenGroup {
  is_older_larger = newer.first_member - older.first_member >= member_count - newer.first_member
  leader = if is_older_larger { older.leader } else { newer.leader }
  follower = if is_older_larger { newer.leader } else { older.leader }
  headers[follower].link = leader

  // The field that took the search from the older group to the newer is now inside.
  OpenGroup { ..older, leader, count: older.count + newer.count - 1 }
}

// Follows an open object's links to its leader, halving the path on the way.
fn find_leader(edit headers: [Header], index: u32) -> u32 {
  var at = index
  loop {
    parent = headers[at].link
    grandparent = headers[parent].link
    if grandparent == parent { return parent }
    headers[at].link = grandparent
    at = grandparent
  }
}

// Points each member straight at the leader, so that finding its count never takes a search again.
inline fn seal_group(edit graph: Graph, group: OpenGroup) {
  for index in graph.vacant[group.first_member..] {
    graph.headers[index].freeze_as_follower(group.leader)
  }

  graph.vacant.truncate(group.first_member)
  graph.headers[group.leader].freeze_as_leader()
  graph.set_count(group.leader, group.count)
}

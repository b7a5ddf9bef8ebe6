// Freezes all that an object reaches, in one depth-first search.
//
// Each object that the search visits starts a group of its own. A group is "open" while the search
// is still inside it, so each open group reaches the next one that was opened. A field that leads
// back to an open group therefore completes a cycle, and union-find merges that group with all the
// later ones. When the search leaves a group's first object, the group can't grow and is sealed.
//
// A group's count is the sum of the counts that its members had, less one for each field that turns
// out to lie inside it. A field that leads to a frozen group was counted there when it was written,
// so the search doesn't follow it.

import ./field_pool { empty_field }
import ./graph { Graph }
import ./header { Header }

// An object on the search's path. Its fields from next on are still to be followed.
type Frame { index: u32, next: u32, member: u32 }

// Its members are those from first_member up to the next open group's.
type OpenGroup { leader: u32, first_member: u32, count: Int }

// The stacks are empty between calls. They're kept so that a small freeze needn't allocate.
pub type Freezer {
  path: List<Frame>,
  groups: List<OpenGroup>,
  // The objects of the open groups, in the order that they were visited.
  members: List<u32>,
}

pub fn Freezer.new() -> Freezer { Freezer { path: [], groups: [], members: [] } }

// Freezes a mutable object and all that it reaches. Returns how many objects that froze.
pub fn Freezer.freeze(edit self, edit graph: Graph, start: u32) -> Int {
  graph.count_deferred()
  var frame = @open_group(edit graph, start), frozen_count = 1
  loop {
    while graph.fields(frame.index).get(frame.next) is some(target) {
      frame.next += 1
      if target == empty_field { continue }

      if graph.headers[target].is_frozen() { continue }

      if not graph.headers[target].is_linked() {
        @path.push(frame)
        frame = @open_group(edit graph, target)
        frozen_count += 1
      } else {
        @close_cycle(edit graph.headers, find_leader(edit graph.headers, target))
      }
    }

    if @groups[@groups.size - 1].first_member == frame.member { @seal_group(edit graph) }
    frame = @path.pop() else return frozen_count
  }
}

inline fn Freezer.open_group(edit self, edit graph: Graph, index: u32) -> Frame {
  member = u32(@members.size)
  @members.push(index)
  @groups.push(OpenGroup { leader: index, first_member: member, count: graph.count(index) })
  graph.headers[index].start_freezing(index)
  graph.prefetch_targets(index)
  Frame { index, next: 0, member }
}

// Handles a field that leads from the newest open group to the open group with this leader.
fn Freezer.close_cycle(edit self, edit headers: [Header], target_leader: u32) {
  var at = @groups.size - 1
  var merged = @groups[at]
  while @groups[at].leader != target_leader {
    at -= 1
    merged = unite(edit headers, @groups[at], merged, @members.size)
  }

  merged.count -= 1
  @groups[at] = merged
  @groups.truncate(at + 1)
}

// Merges the newest open group with the one before it. The larger one's leader leads both.
fn unite(
  edit headers: [Header],
  older: OpenGroup,
  newer: OpenGroup,
  member_count: Size,
) -> OpenGroup {
  is_older_larger = newer.first_member - older.first_member >= member_count - newer.first_member
  leader = if is_older_larger { older.leader } else { newer.leader }
  follower = if is_older_larger { newer.leader } else { older.leader }
  headers[follower].link = leader

  // The field that took the search from the older group to the newer is now inside.
  OpenGroup { leader, first_member: older.first_member, count: older.count + newer.count - 1 }
}

// Follows an open object's links to its leader, halving the path on the way.
fn find_leader(edit headers: [Header], index: u32) -> u32 {
  var at = index
  loop {
    parent = headers[at].link
    grandparent = headers[parent].link
    if grandparent == parent { return parent }
    headers[at].link = grandparent
    at = grandparent
  }
}

// Points each member straight at the leader, so that finding its count never takes a search again.
fn Freezer.seal_group(edit self, edit graph: Graph) {
  group = @groups.pop() else panic("the search is inside an open group")
  for index in @members[group.first_member..] {
    graph.headers[index].freeze_as_follower(group.leader)
  }

  graph.headers[group.leader].freeze_as_leader()
  graph.set_count(group.leader, group.count)
  @members.truncate(group.first_member)
}

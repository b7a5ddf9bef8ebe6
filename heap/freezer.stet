// Freezes all that an object reaches, in one depth-first search.
//
// Each object that the search visits starts a group of its own. A group is "open" while the search
// is still inside it, so each open group reaches the next one that was opened. A field that leads
// back to an open group therefore completes a cycle, and union-find merges that group with all the
// later ones. When the search leaves a group's first object, the group can't grow and is sealed.
//
// A group's count is the sum of the counts that its members had, less one for each field that turns
// out to lie inside it. A field that leads to a frozen group was counted there when it was written,
// so the search doesn't follow it.

import ./field_pool { empty_field }
import ./graph { Header, prefetch_targets }

// An object on the search's path. Its fields at next..end in the pool are still to be followed.
type Frame { next: u32, end: u32, member: u32 }

// Its members are those from first_member up to the next open group's.
type OpenGroup { leader: u32, first_member: u32, count: Int }

// The stacks are empty between calls. They're kept so that a small freeze needn't allocate.
pub type Freezer {
  path: List<Frame>,
  groups: List<OpenGroup>,
  // The objects of the open groups, in the order that they were visited.
  members: List<u32>,
}

pub fn Freezer.new() -> Freezer { Freezer { path: [], groups: [], members: [] } }

// Freezes a mutable object and all that it reaches. Returns how many objects that froze.
pub fn Freezer.freeze(edit self, edit headers: [Header], fields: [u32], start: u32) -> Int {
  var frame = @open_group(edit headers, fields, start), frozen_count = 1
  loop {
    while frame.next < frame.end {
      target = fields[frame.next]
      frame.next += 1
      if target == empty_field { continue }

      match headers[target].state {
        :mutable => {
          @path.push(frame)
          frame = @open_group(edit headers, fields, target)
          frozen_count += 1
        }
        :freezing => @close_cycle(edit headers, find_leader(edit headers, target))
        :frozen => {}
        :vacant => panic("a field keeps its target alive")
      }
    }

    if @groups[@groups.size - 1].first_member == frame.member { @seal_group(edit headers) }
    frame = @path.pop() else return frozen_count
  }
}

fn Freezer.open_group(edit self, edit headers: [Header], fields: [u32], index: u32) -> Frame {
  edit header = headers[index]
  header.state = :freezing
  member = u32(@members.size)
  @members.push(index)
  @groups.push(OpenGroup { leader: index, first_member: member, count: header.count })

  block = header.block
  prefetch_targets(headers, fields, block)
  Frame { next: block.start, end: block.end(), member }
}

// Handles a field that leads from the newest open group to the open group with this leader.
fn Freezer.close_cycle(edit self, edit headers: [Header], target_leader: u32) {
  var at = @groups.size - 1
  var merged = @groups[at]
  while @groups[at].leader != target_leader {
    at -= 1
    merged = unite(edit headers, @groups[at], merged, @members.size)
  }

  merged.count -= 1
  @groups[at] = merged
  @groups.truncate(at + 1)
}

// Merges the newest open group with the one before it. The larger one's leader leads both.
fn unite(
  edit headers: [Header],
  older: OpenGroup,
  newer: OpenGroup,
  member_count: Size,
) -> OpenGroup {
  is_older_larger = newer.first_member - older.first_member >= member_count - newer.first_member
  leader = if is_older_larger { older.leader } else { newer.leader }
  follower = if is_older_larger { newer.leader } else { older.leader }
  headers[follower].leader = leader

  // The field that took the search from the older group to the newer is now inside.
  OpenGroup { leader, first_member: older.first_member, count: older.count + newer.count - 1 }
}

// Follows an open object's links to its leader, halving the path on the way.
fn find_leader(edit headers: [Header], index: u32) -> u32 {
  var at = index
  loop {
    parent = headers[at].leader
    grandparent = headers[parent].leader
    if grandparent == parent { return parent }
    headers[at].leader = grandparent
    at = grandparent
  }
}

// Points each member straight at the leader, so that finding its count never takes a search again.
fn Freezer.seal_group(edit self, edit headers: [Header]) {
  group = @groups.pop() else panic("the search is inside an open group")
  headers[group.leader].count = group.count
  for index in @members[group.first_member..] {
    headers[index].leader = group.leader
    headers[index].state = :frozen
  }

  @members.truncate(group.first_member)
}

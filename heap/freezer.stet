// Freezes all that an object reaches, in one depth-first search.
//
// Each object that the search visits starts a group of its own. A group is "open" while the search
// is still inside it, so each open group reaches the next one that was opened. A field that leads
// back to an open group therefore completes a cycle, and union-find merges that group with all the
// later ones. When all of a group's fields have been followed, it can't grow and is sealed.
//
// The search needs no path, only a stack of targets, since an open group acts as one object whose
// fields can be followed in any order.
//
// A group's count is the sum of the counts that its members had, less one for each field that turns
// out to lie inside it. A field that leads to a frozen group was counted there when it was written,
// so the search doesn't follow it.

part proofs/stacks, proofs/stack_steps, proofs/union_find

import ./field_pool { empty_field }
import ./freeze_order { FreezeOrder, order_extended }
import ./freeze_totals { Totals }
import ./graph { Graph, can_reuse, fields_are_pooled }
import ./header { Header, Stamp, pooled, row_size, unpack }
import ./proofs/agenda {
  Agenda, Rest, agenda_outlasts_union, field_popped, fields_last_first, fields_listed,
  group_finished, have_targets, last_first,
}
import ./proofs/lists { added, updated }
import ./proofs/model { Model, Reference, Slot, numbered, program }
import ./proofs/search {
  Node, Search, Tally, cycle_closed, group_opened, group_sealed, groups_united, run_found, sealed,
  sealed_group_met, search_begun, search_ended,
}
import ./runs { Runs, runs_last }

// How many of an object's pooled fields are stacked at a time.
const refill_size = 64

// Past this many objects, a freeze is likely to miss the cache, and loads its targets ahead of
// time. A smaller one would spend more on that than it saved.
const large_freeze = 1024

// Its members are those from first_member up to the next open group's, and likewise its targets.
type OpenGroup { leader: u32, first_member: u32, first_target: Int, count: Int }

// The fields at next..end in the pool belong to a member, and have yet to be stacked.
type PooledFields { member: u32, next: u32, end: u32 }

// The stacks are kept between calls, so that a small freeze needn't allocate.
pub type Freezer {
  // Room for the stack of targets that have yet to be followed.
  targets: List<u32>,
  // The open groups, apart from the newest.
  groups: List<OpenGroup>,
  pooled_fields: List<PooledFields>,
  // What the stacks stand for. Only proofs read these.
  search: ProofOnly<Search> =
    proof_only(Search.new(Model { slots: [], contents: [], roots: [] }, [], 0)),
  agenda: ProofOnly<Agenda> = proof_only(Agenda {}),
  vacant_before: ProofOnly<List<u32>> = proof_only([]),
}

pub fn Freezer.new() -> Freezer {
  claim result.is_idle()

  Freezer { targets: [], groups: [], pooled_fields: [] }
}

pub spec fn Freezer.is_idle(self) -> Bool { @groups.size == 0 and @pooled_fields.size == 0 }

// Freezes a mutable object and all that it reaches. Returns how many objects that froze.
pub fn Freezer.freeze(
  edit self,
  edit graph: Graph,
  edit runs: Runs,
  edit order: FreezeOrder,
  start: u32,
) -> Int {
  spec before = (old graph).model()
  spec is_ready = (old self).is_idle()
    and (old graph).is_valid([])
    and (old runs).is_valid(before)
    and before.is_mutable(start)
    and before.roots.has(start)

  claim if is_ready {
    @is_idle() and graph.is_valid([]) and runs.is_valid(graph.model())
  }

  claim if is_ready and (old order).is_valid(before) { order.is_valid(graph.model()) }
  claim if is_ready { graph.model().has_frozen(before, start) }
  claim if is_ready {
    result == graph.model().frozen_count() - before.frozen_count()
  }

  graph.count_deferred()
  order.begin_freeze()
  totals = @search_from(edit graph, edit order, start)

  // Only mutable objects have changed, so the earlier runs and freezes' numbers are still true.
  proof if is_ready {
    freezer_finished(self, graph)
    runs_last(runs, before, graph.model())
    if (old order).is_valid(before) {
      order_extended(old order, order, before, graph.model(), @search.tally.visited)
    }
  }

  if totals.run() is some(run) {
    proof if is_ready { run_found(@search, graph.model(), run) }
    runs.add(graph, start, run)
  }

  totals.frozen_count
}

// Follows every field that leads on from start, and returns once it has sealed start's own group.
// The open groups' members are kept at the end of the vacant list, which will need that room to
// free them anyway.
inline fn Freezer.search_from(
  edit self,
  edit graph: Graph,
  edit order: FreezeOrder,
  start: u32,
) -> Totals {
  spec before = (old graph).model()
  spec is_ready = (old self).can_begin(old graph, start)

  claim if is_ready {
    @is_at(graph, [], @agenda.stacked.size) and @has_begun_at(before, start)
  }

  claim @groups.size == 0 and @vacant_before == old graph.vacant
  claim result.agree_with(@search.tally) and order.has_numbered(old order, @search.tally.visited)

  order.add(start)
  @begin(graph, start)
  var group = @open_group(edit graph, start, 0)
  var top = @stack_fields(graph, group, is_large: false)

  // These are only gathered at the end, since counting in a record made the loop a little slower.
  var frozen_count = 1, lowest = start, highest = start, cycle_count = 0, group_count = 0
  loop {
    spec totals = Totals { frozen_count, lowest, highest, cycle_count, group_count }

    // The stacks stand for a search from start, and the totals and the numbers keep up with it.
    invariant if is_ready {
      @is_at(graph, @groups + [group], top) and @has_begun_at(before, start)
    }

    invariant totals.agree_with(@search.tally)
      and order.has_numbered(old order, @search.tally.visited)

    while top > group.first_target {
      invariant if is_ready { @is_at(graph, @groups + [group], top) }

      top -= 1
      target = @targets[top]
      header = graph.headers.get(target) else {
        if target != empty_field { panic("a field keeps its target alive") }
        @pass_over(graph, group, target)
        continue
      }

      if header.is_frozen() {
        @pass_over(graph, group, target)
      } else if header.is_linked() {
        @close_cycle(edit graph, edit group, target)
        cycle_count += 1
      } else {
        proof if is_ready { field_reached(self, graph, group, target) }
        order.add(target)
        @groups.push(group)
        group = @open_group(edit graph, target, top)
        top = @stack_fields(graph, group, frozen_count > large_freeze)
        (lowest, highest) = (min(lowest, target), max(highest, target))
        frozen_count += 1
      }
    }

    if @has_pooled_fields_in(group) {
      top = @refill(graph, top, proof_only(group))
    } else {
      @seal_group(edit graph, group)
      group_count += 1
      group = @groups.pop() else break
    }
  }

  Totals { frozen_count, lowest, highest, cycle_count, group_count }
}

inline fn Freezer.has_pooled_fields_in(self, newest: OpenGroup) -> Bool {
  @pooled_fields.last() is some(fields) and fields.member >= newest.first_member
}

inline fn Freezer.open_group(
  edit self,
  edit graph: Graph,
  index: u32,
  first_target: Int,
) -> OpenGroup {
  spec entry = (old self).next_field()
  spec is_ready = (old self).can_open(old graph, index, first_target)

  claim @search.tally == Tally { ..old @search.tally, visited: old @search.tally.visited + [index] }
  claim if is_ready { @has_opened(graph, result) }

  proof if is_ready {
    group_opened(@search, entry, index)
    fields_listed(@agenda, @search, entry, index)
  }

  @search = proof_only(@search.after_opening(entry, index))
  @agenda = proof_only(@agenda.after_opening(index))

  count = graph.count(index)
  graph.headers[index].start_freezing(index)
  first_member = u32(graph.vacant.size)
  graph.vacant.push(index)
  group = OpenGroup { leader: index, first_member, first_target, count }
  prove identical(graph.storage(), (old graph).storage())
  prove if is_ready {
    has_headers(@search, graph.model().slots, graph.stored_counts())
  }

  proof if is_ready { group_stacked(old self, old graph, group) }
  group
}

// Stacks the targets of a group that has just been opened, and returns the stack's new top.
inline fn Freezer.stack_fields(edit self, graph: Graph, group: OpenGroup, is_large: Bool) -> Int {
  spec is_ready = (old self).has_opened(graph, group)
  spec before = old @search.tally.before

  claim if is_ready { @is_at(graph, @groups + [group], result) }

  if graph.headers[group.leader].size() == pooled {
    proof fields_are_pooled(graph, group.leader)
    block = graph.block(group.leader)
    @pooled_fields.push(PooledFields {
      member: group.first_member,
      next: block.start,
      end: block.end(),
    })

    return group.first_target
  }

  top = stack_row(edit @targets, group.first_target, graph, group.leader, is_large)

  spec targets = before.fields(group.leader)
  spec fields = if is_large {
    fields_last_first(Rest { source: group.leader, number: 0 }, targets)
  } else {
    numbered(group.leader, targets)
  }

  @agenda = proof_only(@agenda.after_stacking(before, fields, targets.size))
  proof if is_ready {
    targets_stacked(old self, self, graph, @groups + [group], fields, targets.size)
  }

  top
}

inline fn stack_row(
  edit targets: List<u32>,
  old_top: Int,
  graph: Graph,
  index: u32,
  is_large: Bool,
) -> Int {
  spec fields = graph.model().fields(index)

  proved require index < graph.headers.size and graph.headers[index].size() != pooled
  claim if graph.can_read(index) {
    has_stacked(
      targets,
      result,
      old targets,
      old_top,
      if is_large { last_first(fields) } else { fields },
    )
  }

  if old_top > targets.size - row_size { targets.grow_by(refill_size, 0) }

  if not is_large {
    targets[old_top..old_top + row_size].copy_from(graph.rows[index])
    return old_top + graph.headers[index].size()
  }

  // The first field goes on top, as it most often leads to an object in a nearby slot.
  var top = old_top
  for number in reverse 0..row_size {
    invariant if graph.can_read(index) {
      has_stacked(
        targets,
        top,
        old targets,
        old_top,
        last_first(fields[min(number, fields.size)..]),
      )
    }

    top = stack(edit targets, top, graph, graph.rows[index][number])
  }

  top
}

// Stacks some more of the newest pooled fields, and returns the stack's new top.
fn Freezer.refill(edit self, graph: Graph, old_top: Int, newest: ProofOnly<OpenGroup>) -> Int {
  spec is_ready = (old self).is_at(graph, old @groups + [newest], old_top)
    and (old self).has_pooled_fields_in(newest)

  claim if is_ready { @is_at(graph, @groups + [newest], result) }

  fields = @pooled_fields.pop() else panic("the caller found some")
  end = fields.next + min(fields.end - fields.next, refill_size)
  if end < fields.end { @pooled_fields.push(PooledFields { ..fields, next: end }) }

  words = graph.pool.words[fields.next..end]
  top = stack_words(edit @targets, old_top, graph, words)

  spec rest = @agenda.rests.last() else Rest { source: 0, number: 0 }
  spec stacked = fields_last_first(rest, words)
  @agenda =
    proof_only(@agenda.after_stacking(@search.tally.before, stacked, rest.number + words.size))
  proof if is_ready {
    rest_reached(old self, graph, newest, old_top)
    targets_stacked(old self, self, graph, @groups + [newest], stacked, rest.number + words.size)
  }

  top
}

inline fn stack_words(edit targets: List<u32>, old_top: Int, graph: Graph, words: [u32]) -> Int {
  claim has_stacked(targets, result, old targets, old_top, last_first(words))

  var top = old_top
  targets.grow_to(top + refill_size, 0)
  for target in reverse words { top = stack(edit targets, top, graph, target) }

  top
}

inline fn stack(edit targets: [u32], top: Int, graph: Graph, target: u32) -> Int {
  if target == empty_field { return top }

  graph.headers.prefetch(target)
  graph.rows.prefetch(target)
  targets[top] = target
  top + 1
}

// Handles a field that leads from the newest open group to an object in an open group.
inline fn Freezer.close_cycle(edit self, edit graph: Graph, edit newest: OpenGroup, target: u32) {
  spec slot = (old graph).model().slot(target)
  spec is_ready =
    (old self).is_following(old graph, old newest, target) and slot.is_linked and not slot.is_frozen

  claim @search.tally
    == Tally { ..old @search.tally, cycle_count: old @search.tally.cycle_count + 1 }
  claim if is_ready {
    @is_at(graph, @groups + [newest], old @agenda.stacked.size - 1)
  }

  proof if is_ready { field_reached(self, graph, newest, target) }
  leader = find_leader(edit graph, target, @search)
  var is_closed = newest.leader == leader
  while not is_closed {
    invariant if is_ready {
      @is_following(graph, newest, target) and @search.is_open(target)
    }

    invariant if is_ready {
      if is_closed {
        @search.leader(target) == newest.leader
      } else {
        @search.leader(target) == leader and leader != newest.leader
      }
    }

    is_closed = @merge_newest(edit graph, edit newest, proof_only(target)) == leader
  }

  spec merged = newest
  newest.count -= 1
  proof if is_ready {
    field_reached(self, graph, merged, target)
    field_popped(@agenda, @search, @next_field())
    cycle_closed(@search, @next_field())
    target_popped(self, @search.after_cycle(@next_field()), graph, merged, newest, target)
  }

  @search = proof_only(@search.after_cycle(@next_field()))
  @agenda = proof_only(@agenda.after_popping())
}

// Merges the newest open group with the one before it, and returns the leader that this one had.
inline fn Freezer.merge_newest(
  edit self,
  edit graph: Graph,
  edit newest: OpenGroup,
  target: ProofOnly<u32>,
) -> u32 {
  spec leader = (old @search).leader(target)
  spec is_ready = (old self).is_following(old graph, old newest, target)
    and (old @search).is_open(target)
    and leader != old newest.leader

  claim @search.tally == old @search.tally
  claim if is_ready {
    @is_following(graph, newest, target) and @search.is_open(target)
  }

  claim if is_ready {
    @search.leader(target) == if leader == result { Int(newest.leader) } else { leader }
  }

  proof if is_ready { field_reached(self, graph, newest, target) }
  older = @groups.pop() else panic("the target's group is open")
  newest = unite(edit graph.headers, older, newest, graph.vacant.size)
  proof if is_ready {
    stacks_united(@search, @groups, older, old newest, newest, old self, graph.vacant)
    headers_united(@search, old graph, graph, older.leader, old newest.leader, newest.leader)
    groups_united(@search, @next_field(), newest.leader)
    agenda_outlasts_union(@agenda, @search, newest.leader)
  }

  @search = proof_only(@search.after_union(newest.leader))
  prove identical(graph.storage(), (old graph).storage())
  older.leader
}

// The larger group's leader leads both.
fn unite(
  edit headers: [Header],
  older: OpenGroup,
  newer: OpenGroup,
  member_count: Size,
) -> OpenGroup {
  is_older_larger = newer.first_member - older.first_member >= member_count - newer.first_member
  leader = if is_older_larger { older.leader } else { newer.leader }
  follower = if is_older_larger { newer.leader } else { older.leader }
  headers[follower].link = leader

  // The field that took the search from the older group to the newer is now inside.
  OpenGroup { ..older, leader, count: older.count + newer.count - 1 }
}

// Follows an open object's links to its leader, halving the path on the way.
inline fn find_leader(edit graph: Graph, index: u32, search: ProofOnly<Search>) -> u32 {
  spec is_ready = has_headers(search, (old graph).model().slots, (old graph).stored_counts())
    and search.is_open(index)

  claim identical(graph.storage(), (old graph).storage())
  claim if is_ready {
    result == search.leader(index)
      and has_headers(search, graph.model().slots, graph.stored_counts())
  }

  var at = index
  loop {
    invariant if is_ready {
      search.node(at) == search.node(index)
        and has_headers(search, graph.model().slots, graph.stored_counts())
    }

    parent = graph.headers[at].link
    grandparent = graph.headers[parent].link
    if grandparent == parent { return parent }
    spec earlier = graph
    graph.headers[at].link = grandparent
    proof if is_ready { path_halved(search, earlier, graph, at, parent, grandparent) }
    at = grandparent
  }
}

// Points each member straight at the leader, so that finding its count never takes a search again.
inline fn Freezer.seal_group(edit self, edit graph: Graph, group: OpenGroup) {
  spec top = old @agenda.stacked.size
  spec is_ready = (old self).is_at(old graph, old @groups + [group], top)
    and top <= group.first_target
    and not (old self).has_pooled_fields_in(group)

  claim @search.tally
    == Tally { ..old @search.tally, group_count: old @search.tally.group_count + 1 }
  claim if is_ready { @is_at(graph, @groups, top) }

  proof if is_ready { newest_finished(self, graph, group) }
  freeze_members(edit graph, group)
  graph.vacant.truncate(group.first_member)
  graph.headers[group.leader].freeze_as_leader()
  prove identical(graph.storage(), (old graph).storage())
  graph.set_count(group.leader, group.count)
  proof if is_ready { headers_sealed(@search, old graph, graph, group.leader) }
  @search = proof_only(@search.after_sealing())
}

inline fn freeze_members(edit graph: Graph, group: OpenGroup) {
  claim group.first_member <= graph.vacant.size
    and are_followers(
      graph.headers,
      old graph.headers,
      graph.vacant[group.first_member..],
      group.leader,
    )

  members = graph.vacant[group.first_member..]
  for index in members { graph.headers[index].freeze_as_follower(group.leader) }
}

// How the freezer's stacks and the graph's headers represent a Search and its Agenda.

part of freezer

// `groups` has all the open groups, including the newest.
spec fn Freezer.is_searching(self, graph: Graph, groups: [OpenGroup]) -> Bool {
  @search.is_valid()
    and @agenda.is_valid(@search)
    and has_fields_of(graph, @search.tally.before)
    and has_headers(@search, graph.model().slots, graph.stored_counts())
    and has_groups(@search, groups)
    and has_members(@search, groups, graph.vacant, @vacant_before)
    and has_targets(@search, groups, @agenda.stacked, @targets)
    and has_pooled_fields(
      @search.tally.before, @agenda.rests, @pooled_fields, graph.pool.words, graph.vacant,
    )
}

// The same, between one step and the next.
spec fn Freezer.is_at(self, graph: Graph, groups: [OpenGroup], top: Int) -> Bool {
  @is_searching(graph, groups)
    and top == @agenda.stacked.size
    and @pooled_fields.size == @agenda.rests.size
}

// The newest group has a field on top of the stack, which has this target.
spec fn Freezer.is_following(self, graph: Graph, newest: OpenGroup, target: u32) -> Bool {
  @is_at(graph, @groups + [newest], @agenda.stacked.size)
    and @agenda.stacked.size > newest.first_target
    and @targets.get(@agenda.stacked.size - 1) == target
}

// The field on top of the stack, or at first the root by which the search enters.
spec fn Freezer.next_field(self) -> Reference {
  @agenda.stacked.last() else Reference { source: program, number: 0, target: @search.tally.start }
}

spec fn has_fields_of(graph: Graph, before: Model) -> Bool {
  graph.storage().is_valid()
    and graph.contents == before.contents
    and graph.roots == before.roots
    and graph.deferred_count == 0
}

// An open object's link leads to another in its group, or to itself if it's the leader.
spec fn has_headers(search: Search, slots: [Slot], counts: [Int]) -> Bool {
  opaque

  slots.size == counts.size == search.nodes.size == search.ranks.size
    and every object, slot in slots {
      if search.is_open(object) {
        slot == Slot { ..search.tally.before.slot(object), is_linked: true, leader: slot.leader }
          and search.node(slot.leader) == search.node(object)
          and if search.leader(object) == object {
            slot.leader == object
          } else {
            search.rank(object) < search.rank(slot.leader)
          }
      } else {
        slot == search.slot(object)
          and (search.leader(object) != object or counts[object] == search.count(object))
      }
    }
}

spec fn has_groups(search: Search, groups: [OpenGroup]) -> Bool {
  opaque

  groups.size == search.entries.size
    and (every depth, group in groups {
      search.node(group.leader) == Node { depth, leader: group.leader }
        and group.count == search.count(group.leader)
    })
    and every later in 0..groups.size {
      every depth in 0..later {
        groups[depth].first_member <= groups[later].first_member
          and groups[depth].first_target <= groups[later].first_target
      }
    }
}

// The open objects follow the slots that were vacant, in the order of their groups.
spec fn has_members(
  search: Search,
  groups: [OpenGroup],
  vacant: [u32],
  vacant_before: [u32],
) -> Bool {
  opaque

  first = vacant_before.size
  first <= vacant.size
    and (every at, index in vacant {
      if at < first {
        index == vacant_before[at] and not search.tally.before.is_alive(index)
      } else {
        search.is_open(index)
      }
    })
    and (every object in 0..search.nodes.size {
      if search.is_open(object) {
        any at in first..vacant.size { vacant[at] == object }
      }
    })
    and every depth, group in groups {
      first <= group.first_member <= vacant.size and every at in first..vacant.size {
        (search.depth(vacant[at]) >= depth) == (at >= group.first_member)
      }
    }
}

// The stacked fields are in the order of their groups too.
spec fn has_targets(
  search: Search,
  groups: [OpenGroup],
  stacked: [Reference],
  targets: [u32],
) -> Bool {
  opaque

  stacked.size <= targets.size
    and (every at, field in stacked { field.target == targets[at] })
    and every depth, group in groups {
      0 <= group.first_target <= stacked.size and every at, field in stacked {
        (search.depth(field.source) >= depth) == (at >= group.first_target)
      }
    }
}

spec fn has_pooled_fields(
  before: Model,
  rests: [Rest],
  pooled_fields: [PooledFields],
  words: [u32],
  vacant: [u32],
) -> Bool {
  opaque

  pooled_fields.size <= rests.size and every at, fields in pooled_fields {
    fields.member < vacant.size
      and vacant[fields.member] == rests[at].source
      and fields.hold(words, before.fields(rests[at].source), rests[at].number)
      and every earlier in 0..at { pooled_fields[earlier].member <= fields.member }
  }
}

spec fn PooledFields.hold(self, words: [u32], fields: [u32], number: Int) -> Bool {
  opaque

  @next <= @end <= words.size
    and 0 <= number <= fields.size
    and words[@next..@end] == fields[number..]
}

spec fn Freezer.can_begin(self, graph: Graph, start: u32) -> Bool {
  @is_idle()
    and graph.is_valid([])
    and graph.deferred_count == 0
    and graph.model().is_mutable(start)
    and graph.roots.has(start)
}

spec fn Freezer.has_begun_at(self, before: Model, start: u32) -> Bool {
  @search.tally.before == before and @search.tally.start == start
}

spec fn Freezer.can_open(self, graph: Graph, index: u32, top: Int) -> Bool {
  @is_at(graph, @groups, @agenda.stacked.size)
    and @search.can_open(@next_field(), index)
    and if @groups.last() is some(newest) {
      newest.first_target <= top == @agenda.stacked.size - 1
    } else {
      top == @agenda.stacked.size == 0
    }
}

// The group has just been opened, and none of its fields has been stacked.
spec fn Freezer.has_opened(self, graph: Graph, group: OpenGroup) -> Bool {
  @is_searching(graph, @groups + [group])
    and @agenda.stacked.size == group.first_target
    and @agenda.rests.size == @pooled_fields.size + 1
    and @agenda.rests.last() == Rest { source: group.leader, number: 0 }
    and @search.depth(group.leader) == @search.newest()
    and graph.model().has_contents(group.leader)
    and graph.vacant.size == group.first_member + 1
    and graph.vacant.last() == group.leader
}

spec fn has_stacked(
  targets: [u32],
  top: Int,
  old_targets: [u32],
  old_top: Int,
  pushed: [u32],
) -> Bool {
  if 0 <= old_top <= old_targets.size {
    top == old_top + pushed.size <= targets.size
      and targets[..old_top] == old_targets[..old_top]
      and targets[old_top..top] == pushed
  }
}

// The only change is that these members have been frozen, and linked to `leader`.
spec fn are_followers(headers: [Header], before: [Header], members: [u32], leader: u32) -> Bool {
  headers.size == before.size and every index, header in headers {
    if any member in members { member == index } {
      header.link == leader
        and unpack(header.stamp) == Stamp { ..unpack(before[index].stamp), is_frozen: true }
    } else {
      header == before[index]
    }
  }
}

// This and the next only change what proofs read, so they compile to nothing.
inline fn Freezer.begin(edit self, graph: Graph, start: u32) {
  claim @search.tally == Tally { before: graph.model(), start } and @vacant_before == graph.vacant
  claim if (old self).can_begin(graph, start) { @can_open(graph, start, 0) }

  proof if graph.is_valid([]) { search_begun(graph.model(), graph.counts(), start) }
  @search = proof_only(Search.new(graph.model(), graph.counts(), start))
  @agenda = proof_only(Agenda {})
  @vacant_before = proof_only(graph.vacant)
}

// Notes that a field is empty, or leads to a frozen object.
inline fn Freezer.pass_over(edit self, graph: Graph, newest: OpenGroup, target: u32) {
  spec field = (old self).next_field()
  spec is_ready = (old self).is_following(graph, newest, target)
    and (target == empty_field or graph.model().slot(target).is_frozen)

  claim @search.tally == old @search.tally
  claim if is_ready {
    @is_at(graph, @groups + [newest], old @agenda.stacked.size - 1)
  }

  proof if is_ready {
    field_reached(self, graph, newest, target)
    field_popped(@agenda, @search, field)
    if target != empty_field { sealed_group_met(@search, field) }
  }

  @search = proof_only(if target == empty_field { @search } else { @search.after_following(field) })
  @agenda = proof_only(@agenda.after_popping())
  proof if is_ready {
    target_popped(old self, @search, graph, newest, newest, target)
  }
}

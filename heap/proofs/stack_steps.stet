// Why each step keeps the freezer's stacks in line with its Search.

part of freezer

proof fn field_reached(freezer: Freezer, graph: Graph, newest: OpenGroup, target: u32) {
  spec search = freezer.search
  spec field = freezer.next_field()
  spec slot = graph.model().slot(target)

  require freezer.is_following(graph, newest, target)

  claim freezer.agenda.stacked.last() == field and field.target == target
  claim search.depth(field.source) == search.newest() == freezer.groups.size
  claim if target != empty_field {
    search.can_follow(field)
      and search.is_sealed(target) == slot.is_frozen
      and search.is_open(target) == (slot.is_linked and not slot.is_frozen)
      and sealed <= search.depth(target) <= search.newest()
  }

  claim (target == empty_field) == (target >= graph.headers.size)

  field_popped(freezer.agenda, search, field)
  prove target == empty_field or search.tally.before.is_alive(target)
}

// The freezer has stacked `fields`, which come from its newest rest.
proof fn targets_stacked(
  before: Freezer,
  after: Freezer,
  graph: Graph,
  groups: [OpenGroup],
  fields: [Reference],
  end: Int,
) {
  spec search = before.search
  spec top = before.agenda.stacked.size

  require before.is_searching(graph, groups),
    before.agenda.can_stack(search.tally.before, fields, end)
  require before.agenda.rests.last() is some(rest) and search.depth(rest.source) == search.newest()
  require after.agenda == before.agenda.after_stacking(search.tally.before, fields, end)
  require top <= before.targets.size, top + fields.size <= after.targets.size
  require after.targets[..top] == before.targets[..top],
    have_targets(fields, after.targets[top..top + fields.size])

  claim after.agenda.is_valid(search)
    and has_targets(search, groups, after.agenda.stacked, after.targets)
}

// Popping a target changes no more than the newest group's count.
proof fn target_popped(
  freezer: Freezer,
  next: Search,
  graph: Graph,
  was: OpenGroup,
  newest: OpenGroup,
  target: u32,
) {
  spec search = freezer.search
  spec groups = freezer.groups + [newest]

  require freezer.is_following(graph, was, target),
    newest == OpenGroup { ..was, count: newest.count }
  require next.ranks == search.ranks,
    next.nodes == search.nodes,
    next.entries == search.entries,
    next.tally.before == search.tally.before
  require next.counts == added(search.counts, was.leader, newest.count - was.count)

  claim has_headers(next, graph.model().slots, graph.stored_counts())
  claim has_groups(next, groups)
  claim has_members(next, groups, graph.vacant, freezer.vacant_before)
  claim has_targets(next, groups, freezer.agenda.after_popping().stacked, freezer.targets)
}

proof fn rest_reached(freezer: Freezer, graph: Graph, newest: OpenGroup, top: Int) {
  require freezer.is_at(graph, freezer.groups + [newest], top), freezer.has_pooled_fields_in(newest)

  claim freezer.agenda.rests.last() is some(rest)
    and freezer.search.depth(rest.source) == freezer.search.newest() >= 0
}

proof fn newest_finished(freezer: Freezer, graph: Graph, newest: OpenGroup) {
  spec search = freezer.search
  spec next = search.after_sealing()
  spec vacant = graph.vacant[..min(newest.first_member, graph.vacant.size)]

  require freezer.is_at(graph, freezer.groups + [newest], freezer.agenda.stacked.size)
  require freezer.agenda.stacked.size <= newest.first_target,
    not freezer.has_pooled_fields_in(newest)

  claim next.is_valid() and freezer.agenda.is_valid(next)
  claim has_groups(next, freezer.groups)
  claim has_members(next, freezer.groups, vacant, freezer.vacant_before)
  claim has_targets(next, freezer.groups, freezer.agenda.stacked, freezer.targets)
  claim has_pooled_fields(
    next.tally.before, freezer.agenda.rests, freezer.pooled_fields, graph.pool.words, vacant,
  )
  claim search.node(newest.leader) == Node { depth: search.newest(), leader: newest.leader }
    and newest.count == search.count(newest.leader)
    and search.newest() >= 0
  claim every object in 0..search.nodes.size {
    (search.depth(object) == search.newest())
      == any member in graph.vacant[vacant.size..] { member == object }
  }

  groups = freezer.groups + [newest]
  prove groups[freezer.groups.size] == newest and search.newest() == freezer.groups.size
  prove every depth, group in freezer.groups { groups[depth] == group }
  group_finished(freezer.agenda, search)
  group_sealed(search)
}

proof fn freezer_finished(freezer: Freezer, graph: Graph) {
  spec tally = freezer.search.tally
  spec after = graph.model()

  require freezer.is_at(graph, [], freezer.agenda.stacked.size),
    tally.visited.size > 0,
    can_reuse(freezer.vacant_before, tally.before.slots)

  claim freezer.pooled_fields.size == 0
    and graph.is_valid([])
    and freezer.search.has_ended_in(after)
  claim after.has_frozen(tally.before, tally.start) and after.follows(tally.before)
  claim after.frozen_count() == tally.before.frozen_count() + tally.visited.size

  prove freezer.search.entries.size == 0 and freezer.agenda.rests.last() is none
  prove graph.vacant.get(freezer.vacant_before.size) is none
  search_ended(freezer.search, after, graph.stored_counts())
}

proof fn group_stacked(freezer: Freezer, graph: Graph, group: OpenGroup) {
  spec search = freezer.search
  spec index = group.leader
  spec next = search.after_opening(freezer.next_field(), index)
  spec groups = freezer.groups + [group]

  require freezer.can_open(graph, index, group.first_target)
  require group.first_member == graph.vacant.size, graph.stored_counts().get(index) == group.count

  claim has_groups(next, groups)
  claim has_members(next, groups, graph.vacant + [index], freezer.vacant_before)
  claim has_targets(next, groups, freezer.agenda.after_popping().stacked, freezer.targets)

  group_opened(search, freezer.next_field(), index)
  prove freezer.groups.size == search.entries.size and next.depth(index) == search.entries.size
  prove every object in 0..search.nodes.size {
    search.depth(object) < search.entries.size
      and (object == index or next.depth(object) == search.depth(object))
  }

  prove every field in freezer.agenda.stacked { search.is_open(field.source) }
}

proof fn stacks_united(
  search: Search,
  others: [OpenGroup],
  older: OpenGroup,
  newer: OpenGroup,
  union: OpenGroup,
  freezer: Freezer,
  vacant: [u32],
) {
  spec next = search.after_union(union.leader)
  spec groups = others + [older, newer]

  require search.has_labels(), has_groups(search, groups)
  require has_members(search, groups, vacant, freezer.vacant_before)
  require has_targets(search, groups, freezer.agenda.stacked, freezer.targets)
  require union == OpenGroup { ..older, leader: union.leader, count: union.count }
  require union.count == older.count + newer.count - 1
  require union.leader == older.leader or union.leader == newer.leader

  claim are_newest(search, older.leader, newer.leader)
  claim has_groups(next, others + [union])
  claim has_members(next, others + [union], vacant, freezer.vacant_before)
  claim has_targets(next, others + [union], freezer.agenda.stacked, freezer.targets)

  prove search.newest() == others.size + 1 and are_newest(search, older.leader, newer.leader)
  nodes_united(search, older.leader, newer.leader, union.leader)
}

// Why a run's entry stays true, and why its sum shows that nothing else refers into it.

part of runs

pub proof fn runs_last(runs: Runs, before: Model, after: Model) {
  require runs.is_valid(before), before.is_sound(), after.is_sound(), after.follows(before)

  claim runs.is_valid(after)

  prove every _, entry in runs.entries {
    if entry.is_current(after) { entry.run.is_true(after, entry.top_leader) }
  } by {
    run_lasts(entry.run, entry.top_leader, before, after)
  }
}

pub proof fn runs_outlast_shrink(runs: Runs, before: Model, after: Model) {
  require runs.is_valid(before), runs.are_current(before)
  require before.is_sound(), before.is_padding_of(after)

  claim runs.is_valid(after)

  prove every _, entry in runs.entries { entry.run.is_true(after, entry.top_leader) } by {
    run_outlasts_shrink(entry.run, entry.top_leader, before, after)
  }
}

proof fn run_outlasts_shrink(run: Run, top: Int, before: Model, after: Model) {
  require run.is_true(before, top), before.is_sound(), before.is_padding_of(after)

  claim run.is_true(after, top)

  padding_keeps_paths(after, before)
  padding_changes_nothing(after, before)
  prove before.is_frozen(Int(run.end) - 1)
  same_items(run.fields_inside_groups(after), run.fields_inside_groups(before))
}

proof fn run_lasts(run: Run, top: Int, before: Model, after: Model) {
  require before.is_sound(), after.is_sound(), after.follows(before)
  require run.is_true(before, top), after.is_alive(top)

  claim run.is_true(after, top)

  prove every object in Int(run.first)..run.end {
    after.is_frozen(object) and after.reaches(top, object)
  } by {
    frozen_paths_last(before, after, top, object)
  }

  prove every object in 0..after.slots.size {
    if after.is_alive(object) and run.has(after.leader(object)) { run.has(object) }
  } by {
    frozen_paths_last(before, after, after.leader(object), object)
  }

  same_items(run.fields_inside_groups(after), run.fields_inside_groups(before))
}

// The counts of the leaders in first..end.
pub spec fn total_count(slots: [Slot], counts: [Int], first: Int, end: Int) -> Int {
  decreases end - first

  if not 0 <= first < end <= slots.size == counts.size { return 0 }
  total_count(slots, counts, first, end - 1)
    + if slots[end - 1].is_linked { 0 } else { counts[end - 1] }
}

spec fn total_in_headers(headers: [Header]) -> Int {
  claim result >= 0

  last = headers.last() else return 0
  total_in_headers(headers[..headers.size - 1])
    + if unpack(last.stamp).is_linked { 0 } else { last.link }
}

// If the headers' counts add up to a small number, none of them stands for a large one.
proof fn small_total_is_true(graph: Graph, first: Int, end: Int) {
  require 0 <= first <= end <= graph.headers.size
  decreases end - first

  claim if total_in_headers(graph.headers[first..end]) < large_count {
    total_in_headers(graph.headers[first..end])
      == total_count(graph.model().slots, graph.stored_counts(), first, end)
  }

  if first < end { small_total_is_true(graph, first, end - 1) }
}

spec fn entering_range(model: Model, first: Int, end: Int) -> [Reference] {
  those(
    model.references(),
    it => first <= model.leader(it.target) < end and not model.is_inside_group(it),
  )
}

proof fn total_is_entering(model: Model, counts: [Int], start: u32, first: Int, end: Int) {
  require model.is_sound(), model.is_counted(counts, [start]), 0 <= first <= end <= model.slots.size
  require every object in first..end { model.is_alive(object) }
  decreases end - first

  claim total_count(model.slots, counts, first, end)
    == entering_range(model, first, end).size + Int(first <= model.leader(start) < end)

  if first < end {
    total_is_entering(model, counts, start, first, end - 1)
    last: [Reference] = if model.is_leader(end - 1) { model.entering(end - 1) } else { [] }
    same_items(entering_range(model, first, end), entering_range(model, first, end - 1) + last)
  }
}

// The one reference that the sum finds is the one that's being released.
pub proof fn nothing_else_enters(run: Run, model: Model, counts: [Int], start: u32) {
  require model.is_sound(),
    model.is_counted(counts, [start]),
    run.is_true(model, model.leader(start))

  claim (run.sum(model, counts) == 1) == run.is_unreferenced(model)

  fields = model.fields_of_range(run.first, run.end)
  inner = those(fields, it => run.has(it.target))
  outer = those(model.references(), it => run.has(it.target) and not run.has(it.source))
  total_is_entering(model, counts, start, run.first, run.end)
  same_items(
    entering_range(model, run.first, run.end) + run.fields_inside_groups(model),
    inner + outer,
  )
  count_by_targets(fields, run.targets(model), it => run.has(it.target), target => run.has(target))
  prove run.sum(model, counts) == 1 + outer.size
  prove outer.size == 0 or outer.count_of(outer[0]) > 0
  prove every it: Reference {
    if model.has(it) and run.has(it.target) and not run.has(it.source) { outer.count_of(it) > 0 }
  }
}

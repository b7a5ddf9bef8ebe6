// Lists a model's references, so that they can be counted.

part of model

pub spec fn Model.references(self) -> [Reference] {
  opaque

  claim every it: Reference { result.count_of(it) == Int(@has(it)) }

  @fields_of_range(0, @contents.size) + @roots_below(@slots.size)
}

// The fields of the objects in first..end.
pub spec fn Model.fields_of_range(self, first: Int, end: Int) -> [Reference] {
  opaque

  require first >= 0
  decreases end - first
  claim every it: Reference {
    result.count_of(it) == Int(@has(it) and first <= it.source < end)
  }

  if end <= first { return [] }
  @fields_of_range(first, end - 1) + numbered(end - 1, @fields(end - 1))
}

// What those fields hold, in the same order.
pub spec fn Model.targets_of_range(self, first: Int, end: Int) -> [u32] {
  require first >= 0
  decreases end - first
  claim result.size == @fields_of_range(first, end).size
  claim every at, field in @fields_of_range(first, end) { field.target == result[at] }

  if end <= first { [] } else { @targets_of_range(first, end - 1) + @fields(end - 1) }
}

pub spec fn numbered(source: Int, fields: [u32]) -> [Reference] {
  opaque

  claim result.size == fields.size and every at, field in result { field.target == fields[at] }
  claim every it: Reference {
    result.count_of(it) == Int(
      it.source == source and 0 <= it.number < fields.size and fields[it.number] == it.target
    )
  }

  target = fields.last() else return []
  number = fields.size - 1
  numbered(source, fields[..number]) + [Reference { source, number, target }]
}

spec fn Model.roots_below(self, end: Int) -> [Reference] {
  opaque

  decreases end
  claim every it: Reference {
    result.count_of(it) == Int(
      it.source == program and 0 <= it.target < end and 0 <= it.number < @root_count(it.target)
    )
  }

  if end <= 0 {
    []
  } else {
    @roots_below(end - 1) + roots_to(end - 1, @root_count(end - 1))
  }
}

spec fn roots_to(target: Int, count: Int) -> [Reference] {
  opaque

  decreases count
  claim every it: Reference {
    result.count_of(it)
      == Int(it.source == program and it.target == target and 0 <= it.number < count)
  }

  if count <= 0 { return [] }
  roots_to(target, count - 1) + [Reference { source: program, number: count - 1, target }]
}

// Two lists that have each item equally often are equally long.
pub proof fn same_items(a: [Reference], b: [Reference]) {
  require every item: Reference { a.count_of(item) == b.count_of(item) }

  claim a.size == b.size

  prove is_permutation(a, b)
}

// A filter, with the fact about it that same_items needs.
pub spec fn those(items: [Reference], passes: fn(Reference) -> Bool) -> [Reference] {
  opaque

  claim result.size == items.count(passes)
  claim every item: Reference {
    result.count_of(item) == if passes(item) { items.count_of(item) } else { 0 }
  }

  last = items.last() else return []
  those(items[..items.size - 1], passes) + if passes(last) { [last] } else { [] }
}

pub proof fn count_by_targets(
  fields: [Reference],
  targets: [u32],
  f: fn(Reference) -> Bool,
  g: fn(u32) -> Bool,
) {
  require fields.size == targets.size, every at, field in fields { f(field) == g(targets[at]) }

  claim fields.count(f) == targets.count(g)

  if fields.size > 0 {
    count_by_targets(fields[..fields.size - 1], targets[..fields.size - 1], f, g)
  }
}

// The fields that a search has yet to follow, and why it follows each of them once.

import ../field_pool { empty_field }
import ./model { Model, Reference }
import ./search { Search, group_opened }

// An object's fields from this number on haven't been stacked.
pub spec data Rest { source: Int, number: Int }

pub spec data Agenda { stacked: List<Reference> = [], rests: List<Rest> = [] }

pub spec fn Agenda.is_valid(self, search: Search) -> Bool {
  opaque

  before = search.tally.before
  (every field in @stacked { before.has(field) and search.is_open(field.source) })
    and (every rest in @rests {
      search.is_open(rest.source) and 0 <= rest.number <= before.fields(rest.source).size
    })
    and every field: Reference {
      if before.has(field) and search.is_open(field.source) and field.target != empty_field {
        Int(search.has_followed(field)) + @stacked.count_of(field) + times_unstacked(@rests, field)
          == 1
      }
    }
}

spec fn times_unstacked(rests: [Rest], field: Reference) -> Int {
  rests.count(rest => rest.source == field.source and rest.number <= field.number)
}

pub spec fn Agenda.after_popping(self) -> Agenda {
  Agenda { ..self, stacked: @stacked[..max(@stacked.size - 1, 0)] }
}

pub proof fn field_popped(agenda: Agenda, search: Search, field: Reference) {
  spec next = agenda.after_popping()

  require agenda.is_valid(search),
    agenda.stacked.last() == field,
    search.depth(field.source) == search.newest()

  claim if field.target == empty_field {
    next.is_valid(search)
  } else {
    search.can_follow(field)
      and next.is_valid(search.after_following(field))
      and next.is_valid(search.after_cycle(field))
  }
}

pub spec fn Agenda.after_opening(self, source: Int) -> Agenda {
  Agenda { ..@after_popping(), rests: @rests + [Rest { source, number: 0 }] }
}

pub proof fn fields_listed(agenda: Agenda, search: Search, entry: Reference, object: u32) {
  require search.is_valid(), agenda.is_valid(search), search.can_open(entry, object)
  require search.entries.size == 0 or agenda.stacked.last() == entry

  claim agenda.after_opening(object).is_valid(search.after_opening(entry, object))

  group_opened(search, entry, object)
  prove search.entries.size > 0 or agenda.stacked.last() is none
  prove every field: Reference {
    if field.source == object {
      not search.has_followed(field)
        and agenda.stacked.count_of(field) == 0
        and times_unstacked(agenda.rests, field) == 0
    }
  }
}

pub proof fn agenda_outlasts_union(agenda: Agenda, search: Search, leader: Int) {
  require agenda.is_valid(search), search.newest() > 0

  claim agenda.is_valid(search.after_union(leader))
}

pub proof fn group_finished(agenda: Agenda, search: Search) {
  require agenda.is_valid(search), search.entries.size > 0
  require every field in agenda.stacked { search.depth(field.source) < search.newest() }
  require every rest in agenda.rests { search.depth(rest.source) < search.newest() }

  claim search.can_seal() and agenda.is_valid(search.after_sealing())
}

// `fields` has the newest rest's fields up to `end`, in any order, and may leave out empty ones.
pub spec fn Agenda.can_stack(self, model: Model, fields: [Reference], end: Int) -> Bool {
  rest = @rests.last() else return false
  rest.number <= end <= model.fields(rest.source).size and every field: Reference {
    fields.count_of(field) == Int(
      model.has(field) and field.source == rest.source and rest.number <= field.number < end
    ) or (field.target == empty_field and fields.count_of(field) == 0)
  }
}

pub spec fn Agenda.after_stacking(self, model: Model, fields: [Reference], end: Int) -> Agenda {
  rest = @rests.last() else return self
  later: [Rest] = if end < model.fields(rest.source).size {
    [Rest { ..rest, number: end }]
  } else {
    []
  }

  Agenda { stacked: @stacked + fields, rests: @rests[..@rests.size - 1] + later }
}

// The targets that aren't empty, in reverse.
pub spec fn last_first(targets: [u32]) -> [u32] {
  first = targets.first() else return []
  last_first(targets[1..]) + if first == empty_field { [] } else { [first] }
}

// The fields that those come from, if the first of `targets` is in the field that `rest` starts at.
pub spec fn fields_last_first(rest: Rest, targets: [u32]) -> [Reference] {
  opaque

  claim have_targets(result, last_first(targets))
  claim every field: Reference {
    at = field.number - rest.number
    result.count_of(field) == Int(
      field.source == rest.source
        and field.target != empty_field
        and 0 <= at < targets.size
        and targets[at] == field.target
    )
  }

  target = targets.first() else return []
  later = fields_last_first(Rest { ..rest, number: rest.number + 1 }, targets[1..])
  if target == empty_field {
    later
  } else {
    later + [Reference { source: rest.source, number: rest.number, target }]
  }
}

pub spec fn have_targets(fields: [Reference], targets: [u32]) -> Bool {
  fields.size == targets.size and every at, field in fields { field.target == targets[at] }
}

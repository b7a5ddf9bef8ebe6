// A slow, plain heap, written from SPEC.md's words. It stores no counts or groups, but works them
// out from the fields whenever it's asked. An object is its position, and those are never reused.

pub data Object {
  value: Int,
  fields: List<Int?>,
  roots: Int = 1,
  is_frozen: Bool = false,
  is_alive: Bool = true,
}

pub data Model { objects: List<Object> = [] }

// Includes start itself.
pub fn Model.reachable_from(self, start: Int) -> Set<Int> {
  var seen = Set.of([start]), pending: List<Int> = [start]
  while pending.pop() is some(object) {
    for field in @objects[object].fields {
      if field is some(target) and seen.add(target) { pending.push(target) }
    }
  }

  seen
}

// The objects that share a count with this one.
pub fn Model.group(self, object: Int) -> List<Int> {
  if not @objects[object].is_frozen { return [object] }
  @reachable_from(object).keys().filter(other => @reachable_from(other).has(object))
}

pub fn Model.reference_count(self, object: Int) -> Int {
  group = @group(object)
  var count = group.sum(member => @objects[member].roots)
  for at, source in @objects {
    is_inside = source.is_frozen and group.has(at)
    if source.is_alive and not is_inside {
      count += source.fields.count(field => field is some(target) and group.has(target))
    }
  }

  count
}

// Returns how many objects weren't frozen before.
pub fn Model.freeze(edit self, start: Int) -> Int {
  newly_frozen = @reachable_from(start).filter(object => not @objects[object].is_frozen)
  for object in newly_frozen { @objects[object].is_frozen = true }
  newly_frozen.size
}

// Adds a draft, and returns the copy of each object that it copied.
pub fn Model.thaw(edit self, top: Int, changing: [Int]) -> Map<Int, Int> {
  var copies = Map<Int, Int>()
  for object in @reachable_from(top) {
    if @reachable_from(object).has_any(Set.of([top] + changing)) {
      copies[object] = @objects.size + copies.size
    }
  }

  for object, _ in copies {
    fields = @objects[object].fields.map(field => field.map(at => copies.get(at) else at))
    @objects.push(Object { value: @objects[object].value, fields, roots: Int(object == top) })
  }

  copies
}

// Frees groups until each that's left has a reference. Returns how many objects that freed.
pub fn Model.free_unreferenced(edit self) -> Int {
  var freed_count = 0
  while @find_unreferenced() is some(object) {
    for member in @group(object) {
      @objects[member].is_alive = false
      freed_count += 1
    }
  }

  freed_count
}

// Takes away one of an object's roots, and frees what it reaches that nothing else needs. Returns
// how many objects that freed.
pub fn Model.discard(edit self, start: Int) -> Int {
  @objects[start].roots -= 1
  var unneeded = @reachable_from(start)
  reached = copy unneeded
  for at, object in @objects {
    if object.is_alive and (object.roots > 0 or not reached.has(at)) {
      unneeded.remove_all(@reachable_from(at))
    }
  }

  for object in unneeded { @objects[object].is_alive = false }
  unneeded.size
}

fn Model.find_unreferenced(self) -> Int? {
  for at, object in @objects {
    if object.is_alive and @reference_count(at) == 0 { return at }
  }

  none
}

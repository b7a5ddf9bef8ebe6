// A plain heap that keeps counts, with nothing done for speed. Unlike the model, it takes linear
// time, so it can check graphs of thousands of objects. It finds groups by Kosaraju's two searches,
// and not as the real heap does. An object is its position, and those are never reused.

pub data PlainObject {
  leader: Int,
  fields: List<Int?>,
  // These two only mean something in a leader.
  count: Int = 1,
  members: List<Int>,
  is_frozen: Bool = false,
  is_alive: Bool = true,
}

pub data PlainHeap { objects: List<PlainObject> = [] }

pub fn PlainHeap.allocate(edit self, field_count: Size) -> Int {
  object = @objects.size
  @objects.push(PlainObject {
    leader: object,
    fields: List.filled(field_count, none),
    members: [object],
  })

  object
}

pub fn PlainHeap.retain(edit self, object: Int) { @objects[@objects[object].leader].count += 1 }

// Returns how many objects that freed.
pub fn PlainHeap.release(edit self, object: Int) -> Int {
  var released: List<Int> = [object], freed_count = 0
  while released.pop() is some(next) {
    leader = @objects[next].leader
    @objects[leader].count -= 1
    if @objects[leader].count > 0 { continue }

    for member in @objects[leader].members.take() {
      @objects[member].is_alive = false
      released.append(@targets(member).filter(target => @objects[target].leader != leader))
      freed_count += 1
    }
  }

  freed_count
}

pub fn PlainHeap.add_field(edit self, object: Int, target: Int?) {
  if target is some(other) { @retain(other) }
  @objects[object].fields.push(target)
}

pub fn PlainHeap.set_field(edit self, object: Int, number: Int, target: Int?) {
  if target is some(other) { @retain(other) }
  if replace(edit @objects[object].fields[number], target) is some(other) { _ = @release(other) }
}

// Returns how many objects weren't frozen before.
pub fn PlainHeap.freeze(edit self, start: Int) -> Int {
  @retain(start)
  var finished = List<Int>()
  @freeze_from(start, edit finished)

  var sources = Map.of(finished, object => (object, List<Int>()))
  for object in finished {
    for target in @targets(object) {
      if edit sources.get(target) is some(list) { list.push(object) }
    }
  }

  for leader in reverse finished { @gather_group(leader, edit sources) }
  _ = @release(start)
  finished.size
}

fn PlainHeap.freeze_from(edit self, object: Int, edit finished: List<Int>) {
  if @objects[object].is_frozen { return }

  @objects[object].is_frozen = true
  for target in @targets(object) { @freeze_from(target, edit finished) }
  finished.push(object)
}

// Groups leader with all that reach it. `sources` has an entry for each object with no group yet.
fn PlainHeap.gather_group(edit self, leader: Int, edit sources: Map<Int, List<Int>>) {
  var members = List<Int>(), pending: List<Int> = [leader]
  while pending.pop() is some(object) {
    pending.append(sources.swap_remove(object) else continue)
    members.push(object)
    @objects[object].leader = leader
  }

  inside =
    members.sum(member => @targets(member).count(target => @objects[target].leader == leader))
  @objects[leader].count = members.sum(member => @objects[member].count) - inside
  @objects[leader].members = members
}

fn PlainHeap.targets(self, object: Int) -> List<Int> {
  @objects[object].fields.filter_map(field => field)
}

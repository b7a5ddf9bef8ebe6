// Counts the references to each group, in its leader's header. graph.stet explains the ones that
// are deferred.

part of graph

pub fn Graph.leader(self, index: u32) -> u32 {
  claim result == @model().leader(index)

  @headers[index].leader(index)
}

pub inline fn Graph.count(self, leader: u32) -> Int {
  claim @stored_counts().get(leader) == result

  count = @headers[leader].link
  if count < large_count { count } else { @large_count_of(leader) }
}

pub inline fn Graph.set_count(edit self, leader: u32, count: Int) {
  claim if not (old self).model().slot(leader).is_linked {
    @has_stored(old self, updated((old self).stored_counts(), leader, count))
  }

  if 0 <= count < large_count {
    @headers[leader].link = u32(count)
  } else {
    @set_large_count(leader, count)
  }
}

fn Graph.large_count_of(self, leader: u32) -> Int {
  @large_counts.get(leader) else panic("a large count is recorded as it's set")
}

fn Graph.set_large_count(edit self, leader: u32, count: Int) {
  require count >= large_count

  @headers[leader].link = large_count
  @large_counts[leader] = count
}

fn Graph.add_to_large_count(edit self, leader: u32, change: Int) {
  claim if not (old self).model().slot(leader).is_linked {
    @has_stored(old self, added((old self).stored_counts(), leader, change))
  }

  @set_count(leader, @count(leader) + change)
}

pub inline fn Graph.retain(edit self, index: u32) {
  claim if (old self).is_well_formed() and (old self).model().is_alive(index) {
    @has_counted(old self, index, 1)
  }

  claim if (old self).is_well_formed() and (old self).model().is_alive(index) {
    @has_stored(old self, added((old self).stored_counts(), (old self).model().leader(index), 1))
  }

  leader = @leader(index)
  count = @headers[leader].link
  if count < large_count - 1 {
    @headers[leader].link = count + 1
  } else {
    @add_to_large_count(leader, 1)
  }
}

// A shortcut that checks an id as it retains the object. If it returns false, it has done nothing.
pub inline fn Graph.retain_if_mutable(edit self, index: u32, generation: u32) -> Bool {
  claim result or identical(self, old self)
  claim if result {
    index < old @headers.size and (old @headers[index]).is_mutable_for(generation)
  }

  claim if result and is_generation(generation) and (old self).is_well_formed() {
    @has_counted(old self, index, 1)
  }

  edit header = @headers.get(index) else return false
  if not header.is_mutable_for(generation) or header.link >= large_count - 1 { return false }
  header.link += 1
  true
}

// Retains an object whose header may not be in the cache. It starts to load now, and is changed
// later. Returns false if too many are waiting already.
pub inline fn Graph.retain_later(edit self, index: u32) -> Bool {
  claim result or identical(self, old self)
  claim if result and (old self).is_well_formed() and (old self).model().is_alive(index) {
    @has_counted(old self, index, 1)
  }

  @headers.prefetch(index)
  if @deferred_count >= max_deferred { return false }
  @deferred[@deferred_count] = index
  @deferred_count += 1
  prove @waiting() == (old self).waiting() + [index]
  true
}

// Brings every count up to date.
pub inline fn Graph.count_deferred(edit self) {
  claim @deferred_count == 0
  claim if (old self).is_well_formed() {
    @is_well_formed() and @model() == (old self).model() and @counts() == (old self).counts()
  }

  if @deferred_count > 0 { @retain_deferred() }
}

fn Graph.retain_deferred(edit self) {
  claim @deferred_count == 0
  claim if (old self).is_well_formed() {
    @is_well_formed() and @model() == (old self).model() and @counts() == (old self).counts()
  }

  for at in 0..@deferred_count {
    invariant if (old self).is_well_formed() {
      @has_stored(
        old self,
        with_waiting((old self).stored_counts(), @deferred[..at], @model().slots),
      )
    }

    @retain(@deferred[at])
  }

  @deferred_count = 0
}

// The references that enter an object's group, with those that are deferred.
pub fn Graph.reference_count(self, index: u32) -> Int {
  spec is_ready = @is_well_formed() and @model().is_alive(index)

  claim if is_ready { @counts().get(@model().leader(index)) == result }

  deferred = @deferred[..@deferred_count]
  if not @headers[index].is_frozen() {
    proof if is_ready {
      count_same(
        deferred,
        other => other == index,
        other => is_in_group(other, @model().slots, index),
      )
    }

    return @count(index) + deferred.count(other => other == index)
  }

  leader = @leader(index)
  @count(leader) + deferred.count(other => @leader(other) == leader)
}

// Removes one reference to an object's group, unless it's the only one that has been counted.
pub inline fn Graph.release_if_shared(edit self, index: u32) -> Bool {
  spec before = (old self).model()
  spec counts = (old self).stored_counts()

  claim result == (counts.get(before.leader(index)) is some(stored) and stored > 1)
  claim result or identical(self, old self)
  claim if result and not before.slot(before.leader(index)).is_linked {
    @has_stored(old self, added(counts, before.leader(index), -1))
  }

  claim if result and (old self).is_valid([index]) and before.is_alive(index) {
    @is_valid([]) and @model() == before
  }

  leader = @leader(index)
  count = @headers[leader].link
  if count <= 1 { return false }
  if count < large_count {
    @headers[leader].link = count - 1
  } else {
    @add_to_large_count(leader, -1)
  }

  true
}

// Revising a frozen graph, and giving up on a mutable one.

part of frozengraph

// Gives up a reference as `release` does, and frees mutable cycles too. Of the objects that the
// root reaches, it frees all but those that another root reaches, or a live object that this one
// doesn't. Returns how many it freed. It takes linear time in the mutable objects that the root
// reaches and their fields, and in what it frees.
pub fn GraphHeap.discard(edit self, take root: Root<T>) -> ignorable Size {
  if @has(root.id) and not @is_frozen(root.id) {
    @graph.count_deferred()
    Garbage.find(@graph, root.id.index).break_cycles(edit @graph)
  }

  @release(root)
}

// Why a union, a halved path and a sealed group each keep the headers in line with the Search.

part of freezer

spec fn are_newest(search: Search, older: Int, newer: Int) -> Bool {
  search.newest() > 0
    and search.node(older) == Node { depth: search.newest() - 1, leader: older }
    and search.node(newer) == Node { depth: search.newest(), leader: newer }
}

proof fn nodes_united(search: Search, older: Int, newer: Int, leader: Int) {
  spec next = search.after_union(leader)

  require search.has_labels(), are_newest(search, older, newer)

  claim next.nodes.size == search.nodes.size == search.counts.size
  claim next.counts == updated(search.counts, leader, search.count(older) + search.count(newer) - 1)
  claim next.ranks == updated(search.ranks, leader, max(search.rank(older), search.rank(newer)) + 1)
  claim every object, node in search.nodes {
    is_member = node.leader == older or node.leader == newer
    is_member == (node.depth >= search.newest() - 1)
      and next.nodes[object]
        == if is_member { Node { depth: search.newest() - 1, leader } } else { node }
  }
}

// The only change is to one object's union-find link.
spec fn has_linked(after: Graph, before: Graph, index: u32, parent: u32) -> Bool {
  index < before.headers.size
    and after.headers
      == before.headers.with_item_at(index, Header { ..before.headers[index], link: parent })
    and identical(after.large_counts, before.large_counts)
}

proof fn link_changed(before: Graph, after: Graph, index: u32, parent: u32) {
  spec slots = before.model().slots

  require has_linked(after, before, index, parent), before.model().slot(index).is_linked

  claim after.model().slots == slots.with_item_at(index, Slot { ..slots[index], leader: parent })
  claim every other, count in after.stored_counts() {
    other == index or count == before.stored_counts()[other]
  }
}

proof fn headers_united(
  search: Search,
  before: Graph,
  after: Graph,
  older: u32,
  newer: u32,
  leader: u32,
) {
  spec follower = if leader == older { newer } else { older }
  spec next = search.after_union(leader)

  require search.has_labels(), has_headers(search, before.model().slots, before.stored_counts())
  require are_newest(search, older, newer), leader == older or leader == newer
  require has_linked(after, before, follower, leader)

  claim has_headers(next, after.model().slots, after.stored_counts())
  claim every object, node in search.nodes {
    next.leader(object)
      == if node.leader == older or node.leader == newer { Int(leader) } else { node.leader }
  }

  link_changed(before, after, follower, leader)
  nodes_united(search, older, newer, leader)
}

proof fn path_halved(
  search: Search,
  before: Graph,
  after: Graph,
  index: u32,
  parent: u32,
  grandparent: u32,
) {
  require has_headers(search, before.model().slots, before.stored_counts()), search.is_open(index)
  require has_linked(after, before, index, grandparent), grandparent != parent
  require before.headers[index].link == parent, before.headers.get(parent)?.link == grandparent

  claim has_headers(search, after.model().slots, after.stored_counts())
  claim search.node(grandparent) == search.node(index)
}

proof fn headers_sealed(search: Search, before: Graph, after: Graph, leader: u32) {
  spec next = search.after_sealing()

  require search.has_labels(), has_headers(search, before.model().slots, before.stored_counts())
  require search.newest() >= 0, search.node(leader) == Node { depth: search.newest(), leader }
  require after.headers.size == before.headers.size,
    after.stored_counts().get(leader) == search.count(leader)
  require every object, slot in before.model().slots {
    if search.depth(object) == search.newest() {
      after.model().slots[object]
        == Slot { ..slot, is_frozen: true, is_linked: object != leader, leader }
    } else {
      after.model().slots[object] == slot
        and after.stored_counts()[object] == before.stored_counts()[object]
    }
  }

  claim has_headers(next, after.model().slots, after.stored_counts())
}

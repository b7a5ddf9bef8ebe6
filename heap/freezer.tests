// Union by size and path halving only affect speed, so no other test would notice their loss.

fn forest(leaders: [u32]) -> List<Header> {
  leaders.map(leader => Header { stamp: 0, link: leader })
}

test "the larger group's leader leads a union" {
  (older_size, winner) = each((u32(3), u32(0)), (u32(1), u32(3)))
  var headers = forest([0, winner, winner, 3])
  older = OpenGroup { leader: 0, first_member: 0, first_target: 0, count: 2 }
  newer = OpenGroup { leader: 3, first_member: older_size, first_target: 0, count: 3 }
  expect unite(edit headers, older, newer, 4)
    == OpenGroup { leader: winner, first_member: 0, first_target: 0, count: 4 }
  expect headers.all(header => header.link == winner)
}

test "finding a leader halves the path to it" {
  var graph = Graph {
    headers: forest([0, 0, 1, 2, 3]),
    rows: List.filled(5, [empty_field; row_size]),
  }

  expect find_leader(edit graph, 4, Freezer().search) == 0
  expect graph.headers.map(header => header.link) == [0, 0, 0, 2, 2]
}

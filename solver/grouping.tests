// Node 0 is the source, and node 1 is the sink. Each pair of nodes is joined by so many links.
fn grouping_of(pairs: [(Size, Size)], copies: Int) -> Grouping {
  var roles = List.filled(8, Role.inner), work = Work.new()
  (roles[0], roles[1]) = (:source, :sink)
  links = pairs.flat_map(((from, to)) => List.filled(copies, Link { from, to, capacity: 1 }))
  group(roles, links, edit work)
}

test "large parts that only share a source and a sink each have a group, and small ones share" {
  pairs: List<(Size, Size)> = [(0, 7), (7, 4), (2, 4), (2, 1), (0, 3), (5, 3), (5, 1), (0, 6)]
  expect grouping_of(pairs, 100).ids[2..] == [0, 1, 0, 1, 2, 0]
  expect grouping_of(pairs, 16).ids[2..] == [0, 1, 0, 1, 1, 0]
  expect grouping_of(pairs, 1).ids[2..] == [0, 0, 0, 0, 0, 0]
}

test "direct links have their own group, unless they're few and there's only one other" {
  pipeline: List<(Size, Size)> = [(0, 2), (2, 3), (3, 4), (4, 5), (5, 6), (6, 7), (7, 1)]
  expect grouping_of(pipeline + [(0, 1)], 100).count == 1
  expect grouping_of(pipeline + [(0, 1), (0, 1)], 100)
    == Grouping { count: 2, ids: [1, 1, 0, 0, 0, 0, 0, 0] }
  expect grouping_of(pipeline[..3] + pipeline[4..] + pipeline[4..] + [(0, 1)], 100)
    == Grouping { count: 3, ids: [2, 2, 0, 0, 0, 1, 1, 1] }
}

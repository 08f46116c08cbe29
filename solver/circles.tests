import ./numbered { Edge, Node }

const most = Int.max_value()

// The amounts that are left on these edges, between nodes 0 to 4.
fn drained(ends: [(Size, Size)], take amounts: List<Int>) -> List<Int> {
  edges = ends.map(((from, to)) => Edge { from, to, capacity: none })
  var work = Work.new()
  _ = remove(Graph { nodes: List.filled(5, Node {}), edges }, edit amounts, edit work)
  amounts
}

test "a loop is emptied, and a two-way pipe is left with the difference" {
  expect drained([(0, 1), (1, 1), (1, 2), (2, 1), (2, 3)], [5, 9, 8, 3, 5]) == [5, 0, 5, 0, 5]
}

test "circles that share edges are all emptied, however much they carry" {
  ends: List<(Size, Size)> = [(0, 1), (1, 2), (2, 0), (1, 0), (2, 1)]
  expect drained(ends, [most, most, most - 2, 2, 2]) == [0, 0, 0, 0, 0]
}

test "paths that part and meet again aren't a circle" {
  ends: List<(Size, Size)> = [(0, 1), (0, 2), (1, 3), (2, 3), (3, 4), (4, 0)]
  expect drained(ends, [1, 2, 1, 2, 3, 0]) == [1, 2, 1, 2, 3, 0]
}

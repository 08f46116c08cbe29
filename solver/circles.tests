import ./numbered { Edge, Node }

const most = Int.max_value()

// The edges are between nodes 0 to 4.
fn graph_of(ends: [(Size, Size)]) -> Graph {
  edges = ends.map(((from, to)) => Edge { from, to, capacity: none })
  Graph { nodes: List.filled(5, Node {}), edges }
}

// The amounts that are left on these edges.
fn drained(ends: [(Size, Size)], take amounts: List<Int>) -> List<Int> {
  var work = Work.new()
  _ = remove(graph_of(ends), edit amounts, edit work)
  amounts
}

test "a loop is emptied, and a two-way pipe is left with the difference" {
  expect drained([(0, 1), (1, 1), (1, 2), (2, 1), (2, 3)], [5, 9, 8, 3, 5]) == [5, 0, 5, 0, 5]
}

test "circles that share edges are all emptied, however much they carry" {
  ends: List<(Size, Size)> = [(0, 1), (1, 2), (2, 0), (1, 0), (2, 1)]
  expect drained(ends, [most, most, most - 2, 2, 2]) == [0, 0, 0, 0, 0]
}

test "paths that part and meet again aren't a circle" {
  ends: List<(Size, Size)> = [(0, 1), (0, 2), (1, 3), (2, 3), (3, 4), (4, 0)]
  expect drained(ends, [1, 2, 1, 2, 3, 0]) == [1, 2, 1, 2, 3, 0]
}

test "an edge is put after those that carry its flow onward, and an empty one is left out" {
  var work = Work.new()
  graph = graph_of([(1, 2), (0, 1), (3, 0), (2, 3)])
  expect order_of(graph, [4, 4, 0, 4], edit work).edges == [3, 0, 1]
}

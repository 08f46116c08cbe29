import ./numbered { Capacity, Role }

const most = Int.max_value()

fn edge(from: Size, to: Size, capacity: Capacity?) -> Edge { Edge { from, to, capacity } }

fn mended(roles: [Role], edges: [Edge], amounts: [Int]) -> List<Int> {
  var work = Work.new()
  mend(Graph { nodes: roles.map(role => Node { role }), edges }, amounts, edit work).amounts
}

test "a valid flow is left as it is" {
  edges = [edge(0, 1, 9), edge(1, 2, 9), edge(2, 1, 9), edge(2, 3, 9)]
  expect mended([:source, :inner, :inner, :sink], edges, [5, 5, 0, 5]) == [5, 5, 0, 5]
}

test "what a narrowed edge can't carry is taken back along its path, and no other" {
  edges = [edge(0, 1, 5), edge(1, 2, 2), edge(2, 3, 5), edge(0, 3, 4)]
  expect mended([:source, :inner, :inner, :sink], edges, [5, 5, 5, 4]) == [2, 2, 2, 4]
}

test "what two narrowed edges of one path can't carry is only taken back once" {
  // The main is 0 1 2 3, and node 1 has a tap, which is listed first or last.
  roles: List<Role> = [:source, :inner, :inner, :sink]
  segments: List<Edge> = [edge(0, 1, 7), edge(1, 2, 5), edge(2, 3, 3)]
  expect mended(roles, segments + [edge(1, 3, 4)], [9, 5, 5, 4]) == [7, 3, 3, 4]
  expect mended(roles, [edge(1, 3, 4)] + segments, [4, 9, 5, 5]) == [4, 7, 3, 3]
}

test "a new limit holds at a source, at a sink and in between" {
  var nodes: List<Node> = [Node { role: :source }, Node {}, Node { role: :sink }], work = Work.new()
  nodes[each(0..3)].limit = 2
  graph = Graph { nodes, edges: [edge(0, 1, 5), edge(1, 2, 5)] }
  expect mend(graph, [5, 5], edit work)
    == Traffic { amounts: [2, 2], entering: [0, 2, 2], leaving: [2, 2, 0] }
}

test "the flow follows the nodes' new roles" {
  edges = [edge(0, 1, 5), edge(1, 2, 5), edge(2, 3, 5)]
  expect mended([:source, :sink, :inner, :sink], edges, [5, 5, 5]) == [5, 0, 0]
  expect mended([:source, :inner, :source, :sink], edges, [5, 5, 5]) == [0, 0, 5]
  expect mended([:inner, :inner, :inner, :sink], edges, [5, 5, 5]) == [0, 0, 0]
  expect mended([:sink, :inner, :inner, :source], edges, [5, 5, 5]) == [0, 0, 0]
}

test "more than the largest Int can be taken back" {
  count = each(2, 3)
  edges = List.filled(count, edge(0, 1, none))
  expect mended([:inner, :inner], edges, List.filled(count, most)) == List.filled(count, 0)
}

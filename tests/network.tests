import maxflow { Cut, Edge, Flow, Limit, Network, unlimited }
import ./helpers { edge, most, pipe }

fn limit(node: Int, capacity: Int) -> Limit<Int> { Limit { node, capacity } }

test "a textbook network" {
  pipes = [
    pipe("s", "a", 16),
    pipe("s", "b", 13),
    pipe("b", "a", 4),
    pipe("a", "c", 12),
    pipe("c", "b", 9),
    pipe("b", "d", 14),
    pipe("d", "c", 7),
    pipe("c", "t", 20),
    pipe("d", "t", 4),
  ]

  solution = Network.new(pipes, sources: ["s"], sinks: ["t"]).solve()
  expect solution.flow.value == 23
  expect solution.cut.edges == [3, 6, 8]
  expect solution.source_side == ["a", "b", "d", "s"]
}

test "several sources feed several sinks" {
  edges = [edge(1, 3, 4), edge(2, 3, 5), edge(3, 4, 2), edge(3, 5, 6), edge(1, 2, 9)]
  solution = Network.new(edges, sources: [1, 2, 1], sinks: [4, 5]).solve()
  expect solution.flow.value == 8 and solution.cut.edges == [2, 3]
  expect solution.source_side == [1, 2, 3]
}

test "with no sources, no sinks or no edges, nothing flows" {
  expect Network.new([edge(1, 2, 3)], sources: [], sinks: [2]).solve().flow.amounts == [0]
  expect Network.new([edge(1, 2, 3)], sources: [1], sinks: []).solve().source_side == [1, 2]
  expect Network<Int>.new([], sources: [1], sinks: [2]).solve().flow.value == 0
  expect Network<Int>.new([], sources: [], sinks: []).solve().flow.value == 0
}

test "parallel edges, opposite edges and loops each have their own amount" {
  edges = [edge(1, 2, 3), edge(1, 2, 4), edge(2, 1, 5), edge(1, 1, 6)]
  expect Network.new(edges, sources: [1], sinks: [2]).solve().flow.amounts == [3, 4, 0, 0]
}

test "an edge with no capacity is still cut" {
  expect Network.new([edge(1, 2, 0)], sources: [1], sinks: [2]).solve().cut.edges == [0]
}

test "an edge or a node with no capacity is cut even if it leads to no sink" {
  pipes = [pipe("lake", "town", 5), pipe("lake", "pond", 0), pipe("lake", "marsh", 3)]
  limits: List<Limit<Text>> = [Limit { node: "marsh", capacity: 0 }]
  solution = Network.new(pipes, ["lake"], ["town"], limits).solve()
  expect solution.flow == Flow { value: 5, amounts: [5, 0, 0] }
  expect solution.cut == Cut { edges: [0, 1], nodes: ["marsh"] }
  expect solution.source_side == ["lake"]
}

test "a node can be a pair of floats" {
  well = (51.5, -0.1)
  town = (48.9, 2.4)
  edges = [Edge { from: well, to: town, capacity: 7 }]
  expect Network.new(edges, sources: [well], sinks: [town]).solve().source_side == [well]
  expect Network.new(edges, sources: [(0.0 / 0.0, 1.0)], sinks: [town]) fails :unordered_node
}

test "a node's limit can be the bottleneck, alone or beside an edge" {
  edges = [edge(1, 2, 9), edge(2, 3, 9), edge(1, 3, 2)]
  solution = Network.new(edges, [1], [3], limits: [limit(2, 4)]).solve()
  expect solution.flow.amounts == [4, 4, 2]
  expect solution.cut == Cut { edges: [2], nodes: [2] }
  expect solution.source_side == [1]
}

test "a limit holds at a source and at a sink" {
  edges = [edge(1, 2, 9)]
  at_source = Network.new(edges, [1], [2], [limit(1, 3)]).solve()
  expect at_source.flow.value == 3 and at_source.cut.nodes == [1] and at_source.source_side == []
  at_sink = Network.new(edges, [1], [2], [limit(2, 5)]).solve()
  expect at_sink.flow.value == 5 and at_sink.cut.nodes == [2] and at_sink.source_side == [1]
}

test "a sink's limit counts what passes through it to another sink" {
  expect Network.new([edge(1, 2, 9), edge(2, 3, 9)], [1], [2, 3], [limit(2, 4)]).solve().flow.value
    == 4
}

test "the smallest of a node's limits applies" {
  limits = [limit(2, 5), limit(2, 3), limit(2, 7)]
  expect Network.new([edge(1, 2, 9), edge(2, 3, 9)], [1], [3], limits).solve().flow.value == 3
}

test "bad input is refused" {
  expect Network.new([edge(1, 2, 3), edge(2, 3, -1)], [1], [3]) fails :negative_capacity(1)
  expect Network.new([edge(1, 2, 3)], [1, 2], [2]) fails :source_is_sink(2)
  expect Network.new([edge(1, 2, 3)], [1], [2], [limit(2, -1)]) fails :negative_limit(2)
}

test "only the flow's own value can overflow, and not a sum of capacities" {
  wide = [edge(1, 2, most), edge(1, 2, most), edge(2, 3, most)]
  expect Network.new(wide, [1], [3]).solve().flow.value == most
  expect Network.new(wide, [1], [2]).solve() fails :overflow
}

test "an unlimited edge is never cut, even when it carries the largest Int" {
  solution = Network.new([edge(1, 2, unlimited), edge(2, 3, most)], [1], [3]).solve()
  expect solution.flow.amounts == [most, most] and solution.cut.edges == [1]
}

test "an unbounded flow is reported with its path, until a limit bounds it" {
  edges = [edge(2, 3, unlimited), edge(1, 3, 5), edge(1, 2, unlimited)]
  expect Network.new(edges, [1], [3]).solve() fails :unbounded([2, 0])
  expect Network.new(edges, [1], [3], [limit(2, 4)]).solve().flow.value == 9
  expect Network.new(edges, [1], [3], [limit(2, most)]).solve() fails :overflow
}

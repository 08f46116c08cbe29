// No answer has flow that goes round in a circle.
import maxflow { Cut, Edge, Flow, Network, Solved }
import ./helpers { pipe }

test "a batch leaves no circle behind, so nothing flows once the lake is shut" {
  pipes = [
    pipe("lake", "a", 5),
    pipe("a", "b", 5),
    pipe("b", "c", 5),
    pipe("c", "a", 5),
    pipe("c", "town", 5),
  ]
  start = Solved.new(Network.new(pipes, ["lake"], ["town"]))
  expect start.solution.flow == Flow { value: 5, amounts: [5, 5, 5, 0, 5] }

  doubled = start.after([:add_edge(pipe("lake", "c", 5)), :add_edge(pipe("a", "town", 5))])
  expect doubled.solution.flow == Flow { value: 10, amounts: [5, 0, 0, 0, 5, 5, 5] }

  shut = doubled.after([:set_limit("lake", 0)]).solution
  expect shut.flow == Flow { value: 0, amounts: List.filled(7, 0) }
  expect shut.cut == Cut { edges: [], nodes: ["lake"] }
}

test "solving afresh leaves no circle, though the checker accepts one" {
  ends = [(0, 3), (4, 2), (2, 4), (0, 2), (2, 1), (4, 1), (1, 4), (3, 4)]
  var edges = ends.map(((from, to)) => Edge { from, to, capacity: 1 })
  edges[2].capacity = 2
  network = Network.new(edges, [0], [1])
  solution = network.solve()
  expect solution.flow == Flow { value: 2, amounts: [1, 0, 0, 1, 1, 1, 0, 1] }
  expect solution.cut == Cut { edges: [0, 3], nodes: [] }
  expect network.check(Flow { value: 2, amounts: [1, 1, 1, 1, 1, 1, 0, 1] }, solution.cut) succeeds
}

import maxflow { Cut, Edge, Flow, Limit, Network, unlimited }
import ./helpers { edge, most }

fn flow(value: Int, amounts: [Int]) -> Flow { Flow { value, amounts } }
fn cut(edges: [Int], nodes: [Int]) -> Cut<Int> { Cut { edges, nodes } }

// From 10 to 40, 3 can go through node 20, and 2 through node 30.
fn diamond() -> Network<Int> {
  edges = [edge(10, 20, 9), edge(20, 40, unlimited), edge(10, 30, 2), edge(30, 40, 2)]
  Network.new(edges, [10], [40], [Limit { node: 20, capacity: 3 }, Limit { node: 30, capacity: 2 }])
}

fn best() -> Flow { flow(5, [3, 3, 2, 2]) }

test "every minimum cut is accepted, in any order, and a repeat counts once" {
  expect diamond().check(best(), cut([2], [20])) succeeds
  expect diamond().check(best(), cut([3, 3], [20])) succeeds
  expect diamond().check(best(), cut([], [30, 20, 30])) succeeds
}

test "a flow that breaks a rule is refused" {
  narrow = cut([2], [20])
  expect diamond().check(flow(5, [3, 3, 2]), narrow) fails :wrong_amount_count
  expect diamond().check(flow(5, [2, 2, 3, 3]), narrow) fails :outside_capacity(2)
  expect diamond().check(flow(5, [3, -1, 2, 2]), narrow) fails :outside_capacity(1)
  expect diamond().check(flow(5, [4, 4, 1, 1]), narrow) fails :over_limit(20)
  expect diamond().check(flow(5, [3, 3, 2, 1]), narrow) fails :unbalanced(30)
  expect diamond().check(flow(5, [3, 3, 1, 1]), narrow) fails :wrong_value
}

test "a cut that leaks, is too wide or isn't of this network is refused" {
  expect diamond().check(flow(3, [3, 3, 0, 0]), cut([], [20])) fails :not_separated
  expect diamond().check(best(), cut([0, 2], [])) fails :unequal_cut
  expect diamond().check(best(), cut([1, 2], [20])) fails :unequal_cut
  expect diamond().check(best(), cut([2], [10, 20])) fails :unequal_cut
  expect diamond().check(best(), cut([4], [])) fails :unknown_edge(4)
  expect diamond().check(best(), cut([-1], [])) fails :unknown_edge(-1)
  expect diamond().check(best(), cut([], [25])) fails :unknown_node(25)
  expect diamond().check(best(), cut([], [50])) fails :unknown_node(50)
}

test "a flow that could be larger is refused" {
  expect diamond().check(flow(4, [3, 3, 1, 1]), cut([2], [20])) fails :unequal_cut
}

test "flow that comes back to a source doesn't count, but does use up its limit" {
  edges = [edge(1, 2, 9), edge(2, 1, 9), edge(2, 3, 4)]
  expect Network.new(edges, [1], [3]).check(flow(4, [6, 2, 4]), cut([2], [])) succeeds
  limited = Network.new(edges, [1], [3], [Limit { node: 1, capacity: 5 }])
  expect limited.check(flow(4, [6, 2, 4]), cut([2], [])) fails :over_limit(1)
}

test "sums that would wrap around to the right value are refused" {
  wide = Network.new([edge(1, 2, most), edge(1, 2, most), edge(1, 2, 2)], [1], [2])
  expect wide.check(flow(0, [most, most, 2]), cut([0, 1, 2], [])) fails :wrong_value
  expect wide.check(flow(0, [0, 0, 0]), cut([0, 1, 2], [])) fails :unequal_cut
}

test "a NaN in a cut is an unknown node" {
  network = Network.new([Edge { from: 1.0, to: 2.0, capacity: 0 }], [1.0], [2.0])
  expect network.check(flow(0, [0]), Cut {
    edges: [0],
    nodes: [2.0, 0.0 / 0.0, 1.0],
  }) fails :unknown_node(_)
}

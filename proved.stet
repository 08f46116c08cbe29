// A generic function is proved for the types that the package gives it. The tests and the demo give
// Ints, pairs and Texts. These add floats, which can be NaNs, or equal without being the same.
import ./maxflow { Cut, Edge, Flow, Item, Limit, Network, Solution, Subset, best_subset }

pub fn solve_floats(
  edges: [Edge<F64>],
  sources: [F64],
  sinks: [F64],
  limits: [Limit<F64>],
) -> Solution<F64> {
  Network.new(edges, sources, sinks, limits).solve()
}

pub fn check_floats(network: Network<F64>, flow: Flow, cut: Cut<F64>) { network.check(flow, cut) }

pub fn best_floats(items: [Item<F64>]) -> Subset<F64> { best_subset(items) }

// A generic function is proved for the types that the package gives it. This gives each call the
// ones that the README promises. Floats can be NaNs, or equal without being the same.
import ./maxflow { Cut, Edge, Flow, Item, Limit, Network, Solution, Subset, best_subset }

pub fn check_ints(network: Network<Int>, flow: Flow, cut: Cut<Int>) { network.check(flow, cut) }

pub fn solve_floats(
  edges: [Edge<F64>],
  sources: [F64],
  sinks: [F64],
  limits: [Limit<F64>],
) -> Solution<F64> {
  Network.new(edges, sources, sinks, limits).solve()
}

pub fn check_floats(network: Network<F64>, flow: Flow, cut: Cut<F64>) { network.check(flow, cut) }

pub fn best_floats(items: [Item<F64>]) -> Subset<F64> { best_subset(items) }

pub fn solve_texts(
  edges: [Edge<Text>],
  sources: [Text],
  sinks: [Text],
  limits: [Limit<Text>],
) -> Solution<Text> {
  Network.new(edges, sources, sinks, limits).solve()
}

pub fn check_texts(network: Network<Text>, flow: Flow, cut: Cut<Text>) { network.check(flow, cut) }

pub fn best_texts(items: [Item<Text>]) -> Subset<Text> { best_subset(items) }

// A generic function is proved for the types that the package gives it. This gives each call the
// ones that the README promises. Floats can be NaNs, or equal without being the same.
import ./maxflow {
  Change, Cut, Edge, Flow, Item, Limit, Network, Solution, Solved, Subset, best_subset,
}

pub fn check_ints(network: Network<Int>, flow: Flow, cut: Cut<Int>) { network.check(flow, cut) }

pub fn solve_floats(
  edges: [Edge<F64>],
  sources: [F64],
  sinks: [F64],
  limits: [Limit<F64>],
) -> Solution<F64> {
  Network.new(edges, sources, sinks, limits).solve()
}

pub fn check_floats(network: Network<F64>, flow: Flow, cut: Cut<F64>) { network.check(flow, cut) }

pub fn best_floats(items: [Item<F64>], required: [F64], ruled_out: [F64]) -> Subset<F64> {
  best_subset(items, required, ruled_out)
}

pub fn solve_texts(
  edges: [Edge<Text>],
  sources: [Text],
  sinks: [Text],
  limits: [Limit<Text>],
) -> Solution<Text> {
  Network.new(edges, sources, sinks, limits).solve()
}

pub fn check_texts(network: Network<Text>, flow: Flow, cut: Cut<Text>) { network.check(flow, cut) }

pub fn best_texts(items: [Item<Text>], required: [Text], ruled_out: [Text]) -> Subset<Text> {
  best_subset(items, required, ruled_out)
}

// A batch's answer passes the checker, and is that of solving the changed network afresh. `solved`
// may have come from any run of batches.
fn agrees_with_solving_afresh<N: Ordered + Copy + Owned>(
  solved: Solved<N>,
  batch: [Change<N>],
) -> Bool {
  claim if succeeds { result }

  changed = solved.after(batch)
  again = changed.solution
  changed.network.check(again.flow, again.cut) catch _ { return false }
  proof maxflow.a_solution_rules_out_failure(changed.network, again)
  afresh = changed.network.solve() catch _ { return false }
  proof maxflow.solutions_agree(changed.network, again, afresh)
  again.flow.value == afresh.flow.value
    and again.cut == afresh.cut
    and again.source_side == afresh.source_side
}

pub fn change_ints(solved: Solved<Int>, batch: [Change<Int>]) -> Bool {
  agrees_with_solving_afresh(solved, batch)
}

pub fn change_floats(solved: Solved<F64>, batch: [Change<F64>]) -> Bool {
  agrees_with_solving_afresh(solved, batch)
}

pub fn change_texts(solved: Solved<Text>, batch: [Change<Text>]) -> Bool {
  agrees_with_solving_afresh(solved, batch)
}

// Why a network has only one value, cut and source side, however it's solved.
part of maxflow

internal proof fn solutions_agree<N: Ordered + Copy + Owned>(
  network: Network<N>,
  one: Solution<N>,
  other: Solution<N>,
) {
  require network.is_solution(one), network.is_solution(other)

  claim one.flow.value == other.flow.value
  claim one.cut == other.cut and one.source_side == other.source_side

  (marks, other_marks) = (network.marks_of(one.cut), network.marks_of(other.cut))
  rules.only_one_cut_is_nearest_and_tight(network.graph, marks, other_marks)
  prove every at, is_cut in marks.is_edge_cut {
    is_cut == one.cut.edges.has(at) and is_cut == other.cut.edges.has(at)
  }

  numbering.only_one_order_ascends(one.cut.edges, other.cut.edges)
  numbering.only_one_order_ascends(one.cut.nodes, other.cut.nodes)
  numbering.only_one_order_ascends(one.source_side, other.source_side)
}

internal proof fn a_solution_rules_out_failure<N: Ordered + Copy + Owned>(
  network: Network<N>,
  solution: Solution<N>,
) {
  require network.is_solution(solution)

  claim not rules.is_too_wide(network.graph)
  claim every path: List<Int> { not rules.is_unlimited_path(network.graph, path) }

  prove every path: List<Int> {
    if rules.is_unlimited_path(network.graph, path) { not rules.has_a_cut(network.graph) }
  } by {
    rules.no_cut_stops_an_unlimited_path(network.graph, path)
  }
}

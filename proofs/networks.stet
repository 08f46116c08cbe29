// What a network and its solution are, in terms of the user's own nodes, and why there's only one
// value, cut and source side, however it's solved. Nothing here is compiled.
part of maxflow

// The numbered graph is the one that was asked for, with a different name for each node, and no
// node that wasn't mentioned.
pub spec fn Network.stands_for<N: Ordered + Copy + Owned>(
  self,
  edges: [Edge<N>],
  sources: [N],
  sinks: [N],
  limits: [Limit<N>],
) -> Bool {
  @graph.edges.size == edges.size
    and (every at, edge in @graph.edges {
      @names[edge.from] == edges[at].from
        and @names[edge.to] == edges[at].to
        and edge.capacity == edges[at].capacity
    })
    and (every name in @names { mentioned(edges, sources, sinks, limits).has(name) })
    and (every source in sources { @names.has(source) })
    and (every sink in sinks { @names.has(sink) })
    and (every limit in limits { @names.has(limit.node) })
    and every at, node in @graph.nodes {
      (node.role == :source) == sources.has(@names[at])
        and (node.role == :sink) == sinks.has(@names[at])
        and is_smallest_limit(node.limit, @names[at], limits)
    }
}

spec fn mentioned<N: Copy + Owned>(
  edges: [Edge<N>],
  sources: [N],
  sinks: [N],
  limits: [Limit<N>],
) -> [N] {
  edges.map(edge => edge.from)
    + edges.map(edge => edge.to)
    + sources
    + sinks
    + limits.map(limit => limit.node)
}

spec fn has_negative_limit<N: Ordered + Owned>(node: N, limits: [Limit<N>]) -> Bool {
  any limit in limits { limit.node == node and limit.capacity < 0 }
}

spec fn is_smallest_limit<N: Ordered + Owned>(
  smallest: numbered.Capacity?,
  node: N,
  limits: [Limit<N>],
) -> Bool {
  if smallest is some(capacity) {
    (any limit in limits { limit.node == node and limit.capacity == capacity })
      and every limit in limits {
        if limit.node == node { capacity <= limit.capacity }
      }
  } else {
    every limit in limits { limit.node != node }
  }
}

// The flow is valid, and the cut is one whose capacity is the flow's value.
pub spec fn Network.is_certified<N: Ordered + Owned>(self, flow: Flow, cut: Cut<N>) -> Bool {
  rules.is_flow(@graph, flow.amounts)
    and rules.value_of(@graph, flow.amounts) == flow.value
    and (every edge in cut.edges { 0 <= edge < @graph.edges.size })
    and (every node in cut.nodes { @names.has(node) })
    and rules.is_cut(@graph, @marks_of(cut))
    and rules.capacity_of(@graph, @marks_of(cut)) == flow.value
}

// All that `solve` promises. The flow is a maximum, all of which goes from the sources to the
// sinks. The cut is the minimum that's nearest to the sources, and the source side is just what
// they still reach. Two of these can differ only in their flows' amounts.
pub spec fn Network.is_solution<N: Ordered + Owned>(self, solution: Solution<N>) -> Bool {
  @is_certified(solution.flow, solution.cut)
    and rules.is_optimal(@graph, solution.flow.value)
    and rules.is_one_way(@graph, solution.flow.amounts)
    and not rules.has_circle(@graph, solution.flow.amounts)
    and (every amount in solution.flow.amounts { amount <= solution.flow.value })
    and rules.is_nearest(@graph, @marks_of(solution.cut))
    and rules.is_tight(@graph, @marks_of(solution.cut))
    and (every node, name in @names {
      solution.source_side.has(name) == rules.is_reached(@graph, @marks_of(solution.cut), node)
    })
    and (every name in solution.source_side { @names.has(name) })
    and numbering.ascends(solution.source_side)
    and numbering.ascends(solution.cut.nodes)
    and numbering.ascends(solution.cut.edges)
}

// This is truly why the network has no solution.
spec fn Network.has_fault<N: Ordered + Owned>(self, error: SolveError) -> Bool {
  match error {
    :unbounded(path) => rules.is_unlimited_path(@graph, path)
    :overflow => rules.has_a_cut(@graph) and rules.is_too_wide(@graph)
  }
}

// The marks are on the cut's edges and nodes, all of them and no others.
spec fn Network.marks_of<N: Ordered + Owned>(self, cut: Cut<N>) -> numbered.Marks {
  numbered.Marks {
    is_edge_cut: range_list(0, @graph.edges.size).map(edge => cut.edges.has(edge)),
    is_node_cut: @names.map(name => cut.nodes.has(name)),
  }
}

internal proof fn solutions_agree<N: Ordered + Copy + Owned>(
  network: Network<N>,
  one: Solution<N>,
  other: Solution<N>,
) {
  require network.is_solution(one), network.is_solution(other)

  claim one.flow.value == other.flow.value
  claim one.cut == other.cut and one.source_side == other.source_side

  (marks, other_marks) = (network.marks_of(one.cut), network.marks_of(other.cut))
  rules.only_one_cut_is_nearest_and_tight(network.graph, marks, other_marks)
  prove every at, is_cut in marks.is_edge_cut {
    is_cut == one.cut.edges.has(at) and is_cut == other.cut.edges.has(at)
  }

  numbering.only_one_order_ascends(one.cut.edges, other.cut.edges)
  numbering.only_one_order_ascends(one.cut.nodes, other.cut.nodes)
  numbering.only_one_order_ascends(one.source_side, other.source_side)
}

internal proof fn a_solution_rules_out_failure<N: Ordered + Copy + Owned>(
  network: Network<N>,
  solution: Solution<N>,
) {
  require network.is_solution(solution)

  claim not rules.is_too_wide(network.graph)
  claim every path: List<Int> { not rules.is_unlimited_path(network.graph, path) }

  prove every path: List<Int> {
    if rules.is_unlimited_path(network.graph, path) { not rules.has_a_cut(network.graph) }
  } by {
    rules.no_cut_stops_an_unlimited_path(network.graph, path)
  }
}

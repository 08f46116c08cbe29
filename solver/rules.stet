// What a flow and a cut are, in the spec's terms, and why an equal pair can't be bettered. Nothing
// here is compiled.
import ./numbered { Capacity, Graph, Marks }
import ./sums

pub spec fn inflow(graph: Graph, amounts: [Int], node: Int) -> Int {
  require amounts.size == graph.edges.size

  sums.total_at(graph.edges.map(edge => edge.to), amounts, amounts.size, node)
}

pub spec fn outflow(graph: Graph, amounts: [Int], node: Int) -> Int {
  require amounts.size == graph.edges.size

  sums.total_at(graph.edges.map(edge => edge.from), amounts, amounts.size, node)
}

pub spec fn fits(amount: Int, capacity: Capacity?) -> Bool {
  if capacity is some(most) { amount <= most } else { true }
}

pub spec fn is_flow(graph: Graph, amounts: [Int]) -> Bool {
  amounts.size == graph.edges.size
    and (every at, edge in graph.edges { amounts[at] >= 0 and fits(amounts[at], edge.capacity) })
    and every at, node in graph.nodes {
      fits(inflow(graph, amounts, at), node.limit)
        and fits(outflow(graph, amounts, at), node.limit)
        and if node.role == :inner { inflow(graph, amounts, at) == outflow(graph, amounts, at) }
    }
}

// What leaves the sources, less what enters them.
pub spec fn value_of(graph: Graph, amounts: [Int]) -> Int {
  require amounts.size == graph.edges.size

  range_list(0, graph.nodes.size).sum(at => {
    if graph.nodes[at].role == :source {
      outflow(graph, amounts, at) - inflow(graph, amounts, at)
    } else {
      0
    }
  })
}

pub spec fn has_sizes(graph: Graph, marks: Marks) -> Bool {
  marks.is_edge_cut.size == graph.edges.size
    and marks.is_node_cut.size == graph.nodes.size
    and marks.is_source_side.size == graph.nodes.size
}

// The source side has every source that isn't removed, and no sink, and can only be left by the
// cut.
pub spec fn divides(graph: Graph, marks: Marks) -> Bool {
  has_sizes(graph, marks)
    and (every at, node in graph.nodes {
      (if node.role == :source { marks.is_source_side[at] or marks.is_node_cut[at] })
        and if node.role == :sink { not marks.is_source_side[at] }
    })
    and every at, edge in graph.edges {
      if marks.is_source_side[edge.from] {
        marks.is_source_side[edge.to] or marks.is_edge_cut[at] or marks.is_node_cut[edge.to]
      }
    }
}

// Nothing in the cut is unlimited.
pub spec fn is_finite(graph: Graph, marks: Marks) -> Bool {
  has_sizes(graph, marks)
    and (every at, edge in graph.edges {
      if marks.is_edge_cut[at] { edge.capacity is not none }
    })
    and every at, node in graph.nodes {
      if marks.is_node_cut[at] { node.limit is not none }
    }
}

pub spec fn is_cut(graph: Graph, marks: Marks) -> Bool {
  divides(graph, marks) and is_finite(graph, marks)
}

pub spec fn capacity_of(graph: Graph, marks: Marks) -> Int {
  require has_sizes(graph, marks)

  range_list(0, graph.edges.size)
      .sum(at => if marks.is_edge_cut[at] { graph.edges[at].capacity else 0 } else { 0 })
    + range_list(0, graph.nodes.size)
      .sum(at => if marks.is_node_cut[at] { graph.nodes[at].limit else 0 } else { 0 })
}

// No flow has a larger value than this, and no cut a smaller capacity.
pub spec fn is_optimal(graph: Graph, value: Int) -> Bool {
  (every amounts: List<Int> {
    if is_flow(graph, amounts) { value_of(graph, amounts) <= value }
  })
    and every marks: Marks {
      if is_cut(graph, marks) { capacity_of(graph, marks) >= value }
    }
}

pub proof fn an_equal_pair_is_optimal(graph: Graph, amounts: [Int], marks: Marks) {
  require is_flow(graph, amounts), is_cut(graph, marks)
  require value_of(graph, amounts) == capacity_of(graph, marks)

  claim is_optimal(graph, value_of(graph, amounts))

  // The cut bounds every other flow.
  prove every other: List<Int> {
    if is_flow(graph, other) { value_of(graph, other) <= capacity_of(graph, marks) }
  } by {
    no_flow_exceeds_a_cut(graph, other, marks)
  }

  // And the flow bounds every other cut.
  prove every other: Marks {
    if is_cut(graph, other) { value_of(graph, amounts) <= capacity_of(graph, other) }
  } by {
    no_flow_exceeds_a_cut(graph, amounts, other)
  }
}

// `path` is a list of edges that leads on from a source, and passes nothing that's removed.
pub spec fn is_open_path(graph: Graph, marks: Marks, path: [Size]) -> Bool {
  has_sizes(graph, marks)
    and path.size > 0
    and (every at in path { at < graph.edges.size })
    and graph.nodes[graph.edges[path[0]].from].role == :source
    and not marks.is_node_cut[graph.edges[path[0]].from]
    and (every at in path {
      not marks.is_edge_cut[at] and not marks.is_node_cut[graph.edges[at].to]
    })
    and every step in 1..path.size {
      graph.edges[path[step]].from == graph.edges[path[step - 1]].to
    }
}

pub proof fn no_path_gets_past_a_cut(graph: Graph, marks: Marks, path: [Size]) {
  require divides(graph, marks), is_open_path(graph, marks, path)

  claim marks.is_source_side[graph.edges[path[path.size - 1]].to]
  claim graph.nodes[graph.edges[path[path.size - 1]].to].role != :sink
  decreases path.size

  if path.size > 1 { no_path_gets_past_a_cut(graph, marks, path[..path.size - 1]) }
}

// All that the sources send has to leave the source side, by a cut edge or through a cut node.
pub proof fn no_flow_exceeds_a_cut(graph: Graph, amounts: [Int], marks: Marks) {
  require is_flow(graph, amounts), is_cut(graph, marks)

  claim value_of(graph, amounts) <= capacity_of(graph, marks)

  nodes = range_list(0, graph.nodes.size)
  edges = range_list(0, graph.edges.size)
  is_removed = marks.is_node_cut
  is_inside = nodes.map(node => marks.is_source_side[node] and not is_removed[node])
  prove nodes.sum(node => if is_inside[node] { outflow(graph, amounts, node) } else { 0 })
      == edges.sum(at => if is_inside[graph.edges[at].from] { amounts[at] } else { 0 }) by {
    sums.sum_by_node(graph.edges.map(edge => edge.from), amounts, edges.size, is_inside)
  }

  inflow_by_edge(graph, amounts, is_inside)
  inflow_by_edge(graph, amounts, is_removed)

  prove value_of(graph, amounts)
      + nodes.sum(node => if is_inside[node] { inflow(graph, amounts, node) } else { 0 })
      + nodes.sum(node => if is_removed[node] { inflow(graph, amounts, node) } else { 0 })
    <= nodes.sum(node => if is_inside[node] { outflow(graph, amounts, node) } else { 0 })
      + nodes.sum(node => if is_removed[node] { graph.nodes[node].limit else 0 } else { 0 })

  prove edges.sum(at => if is_inside[graph.edges[at].from] { amounts[at] } else { 0 })
    <= edges.sum(at => if is_inside[graph.edges[at].to] { amounts[at] } else { 0 })
      + edges.sum(at => if is_removed[graph.edges[at].to] { amounts[at] } else { 0 })
      + edges.sum(at => if marks.is_edge_cut[at] { graph.edges[at].capacity else 0 } else { 0 })
}

proof fn inflow_by_edge(graph: Graph, amounts: [Int], is_inside: [Bool]) {
  require amounts.size == graph.edges.size, is_inside.size == graph.nodes.size

  claim range_list(0, graph.nodes.size)
      .sum(node => if is_inside[node] { inflow(graph, amounts, node) } else { 0 })
    == range_list(0, graph.edges.size)
      .sum(at => if is_inside[graph.edges[at].to] { amounts[at] } else { 0 })

  sums.sum_by_node(graph.edges.map(edge => edge.to), amounts, amounts.size, is_inside)
}

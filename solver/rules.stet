// What a flow and a cut are, in the spec's terms, and why an equal pair can't be bettered. Nothing
// here is compiled.
import ./numbered { Capacity, Graph, Marks }
import ./sums

pub spec fn inflow(graph: Graph, amounts: [Int], node: Int) -> Int {
  require amounts.size == graph.edges.size

  sums.total_at(graph.edges.map(edge => edge.to), amounts, amounts.size, node)
}

pub spec fn outflow(graph: Graph, amounts: [Int], node: Int) -> Int {
  require amounts.size == graph.edges.size

  sums.total_at(graph.edges.map(edge => edge.from), amounts, amounts.size, node)
}

pub proof fn taking_from_an_edge(graph: Graph, amounts: [Int], at: Int, amount: Int) {
  require amounts.size == graph.edges.size, 0 <= at < amounts.size

  spec less = amounts.with_item_at(at, amounts[at] - amount)
  claim every node in 0..graph.nodes.size {
    inflow(graph, less, node)
      == inflow(graph, amounts, node) - if graph.edges[at].to == node { amount } else { 0 }
  } by {
    sums.total_after_a_change(graph.edges.map(edge => edge.to), amounts, at, -amount, node)
  }

  claim every node in 0..graph.nodes.size {
    outflow(graph, less, node)
      == outflow(graph, amounts, node) - if graph.edges[at].from == node { amount } else { 0 }
  } by {
    sums.total_after_a_change(graph.edges.map(edge => edge.from), amounts, at, -amount, node)
  }
}

pub spec fn fits(amount: Int, capacity: Capacity?) -> Bool {
  if capacity is some(most) { amount <= most } else { true }
}

pub spec fn is_flow(graph: Graph, amounts: [Int]) -> Bool {
  amounts.size == graph.edges.size
    and (every at, edge in graph.edges { amounts[at] >= 0 and fits(amounts[at], edge.capacity) })
    and every at, node in graph.nodes {
      fits(inflow(graph, amounts, at), node.limit)
        and fits(outflow(graph, amounts, at), node.limit)
        and if node.role == :inner { inflow(graph, amounts, at) == outflow(graph, amounts, at) }
    }
}

// Nothing flows into a source, or out of a sink.
pub spec fn is_one_way(graph: Graph, amounts: [Int]) -> Bool {
  amounts.size == graph.edges.size and every at, edge in graph.edges {
    if graph.nodes[edge.to].role == :source or graph.nodes[edge.from].role == :sink {
      amounts[at] == 0
    }
  }
}

// `path` is a list of edges that all carry flow. Each starts where the one before it ends, and the
// first starts where the last ends.
pub spec fn is_circle(graph: Graph, amounts: [Int], path: [Int]) -> Bool {
  amounts.size == graph.edges.size
    and path.size > 0
    and (every at in path { 0 <= at < amounts.size and amounts[at] > 0 })
    and (every step in 1..path.size {
      graph.edges[path[step]].from == graph.edges[path[step - 1]].to
    })
    and graph.edges[path[0]].from == graph.edges[path[path.size - 1]].to
}

pub spec fn has_circle(graph: Graph, amounts: [Int]) -> Bool {
  opaque

  any path: Path { is_circle(graph, amounts, path.edges) }
}

// If the edges that carry flow did so before, and met in the same way, they form no new circle.
pub proof fn a_circle_was_there_before(before: Graph, last: [Int], graph: Graph, amounts: [Int]) {
  require last.size == before.edges.size <= graph.edges.size == amounts.size
  require every at, amount in amounts {
    if amount > 0 { at < last.size and last[at] > 0 }
  }

  require every one in 0..last.size {
    every other in 0..last.size {
      if graph.edges[one].from == graph.edges[other].to {
        before.edges[one].from == before.edges[other].to
      }
    }
  }

  claim if has_circle(graph, amounts) { has_circle(before, last) }
}

// Each edge that carries flow leads to a lower node.
pub spec fn runs_downhill(graph: Graph, amounts: [Int], heights: [Int]) -> Bool {
  amounts.size == graph.edges.size
    and heights.size == graph.nodes.size
    and every at, edge in graph.edges {
      if amounts[at] > 0 { heights[edge.to] < heights[edge.from] }
    }
}

pub proof fn no_circle_runs_downhill(graph: Graph, amounts: [Int], heights: [Int]) {
  require runs_downhill(graph, amounts, heights)

  claim not has_circle(graph, amounts)

  prove every path: Path { not is_circle(graph, amounts, path.edges) } by {
    if is_circle(graph, amounts, path.edges) {
      each_step_is_lower(graph, amounts, heights, path.edges, path.edges.size - 1)
    }
  }
}

proof fn each_step_is_lower(graph: Graph, amounts: [Int], heights: [Int], path: [Int], step: Int) {
  require runs_downhill(graph, amounts, heights), is_circle(graph, amounts, path)
  require 0 <= step < path.size

  claim heights[graph.edges[path[step]].to] < heights[graph.edges[path[0]].from]
  decreases step

  if step > 0 { each_step_is_lower(graph, amounts, heights, path, step - 1) }
}

// `path` is a list of edges that all carry flow, and that leads from one node to the other.
spec fn is_stream(graph: Graph, amounts: [Int], path: [Int], from: Int, to: Int) -> Bool {
  amounts.size == graph.edges.size
    and path.size > 0
    and (every at in path { 0 <= at < amounts.size and amounts[at] > 0 })
    and (every step in 1..path.size {
      graph.edges[path[step]].from == graph.edges[path[step - 1]].to
    })
    and graph.edges[path[0]].from == from
    and graph.edges[path[path.size - 1]].to == to
}

spec fn feeds(graph: Graph, amounts: [Int], from: Int, to: Int) -> Bool {
  opaque

  any path: Path { is_stream(graph, amounts, path.edges, from, to) }
}

proof fn a_stream_feeds_its_end(graph: Graph, amounts: [Int], path: [Int], from: Int, to: Int) {
  require is_stream(graph, amounts, path, from, to)

  claim feeds(graph, amounts, from, to)
}

// A node's height is how many nodes it feeds.
pub spec fn heights_of(graph: Graph, amounts: [Int]) -> [Int] {
  nodes = range_list(0, graph.nodes.size)
  nodes.map(from => nodes.count(to => feeds(graph, amounts, from, to)))
}

pub proof fn a_flow_with_no_circle_runs_downhill(graph: Graph, amounts: [Int]) {
  require amounts.size == graph.edges.size, not has_circle(graph, amounts)

  spec heights = heights_of(graph, amounts)
  claim runs_downhill(graph, amounts, heights)

  prove every at, edge in graph.edges {
    if amounts[at] > 0 { heights[edge.to] < heights[edge.from] }
  } by {
    an_edge_feeds_more_than_its_end(graph, amounts, at)
  }
}

// The edge's start feeds all that its end does. It also feeds that end, which doesn't feed itself.
proof fn an_edge_feeds_more_than_its_end(graph: Graph, amounts: [Int], at: Int) {
  require amounts.size == graph.edges.size, not has_circle(graph, amounts)
  require 0 <= at < amounts.size, amounts[at] > 0

  spec edge = graph.edges[at]
  spec nodes = range_list(0, graph.nodes.size)
  claim nodes.count(node => feeds(graph, amounts, edge.to, node))
    < nodes.count(node => feeds(graph, amounts, edge.from, node))

  a_stream_feeds_its_end(graph, amounts, [at], edge.from, edge.to)
  prove not feeds(graph, amounts, edge.to, edge.to)
  prove every node in 0..graph.nodes.size {
    if feeds(graph, amounts, edge.to, node) { feeds(graph, amounts, edge.from, node) }
  } by {
    prove every path: Path {
      if is_stream(graph, amounts, path.edges, edge.to, node) {
        feeds(graph, amounts, edge.from, node)
      }
    } by {
      a_stream_feeds_its_end(graph, amounts, [at] + path.edges, edge.from, node)
    }
  }

  count_differs_at(
    nodes,
    edge.to,
    node => feeds(graph, amounts, edge.to, node),
    node => feeds(graph, amounts, edge.to, node) or node == edge.to,
  )
}

// Nothing enters the nodes that are higher than the edge's end, so the sources among them send all
// that leaves them.
pub proof fn no_edge_exceeds_the_value(graph: Graph, amounts: [Int], heights: [Int], at: Int) {
  require is_flow(graph, amounts), is_one_way(graph, amounts)
  require runs_downhill(graph, amounts, heights), 0 <= at < amounts.size

  claim amounts[at] <= value_of(graph, amounts)

  (nodes, edges) = (range_list(0, graph.nodes.size), range_list(0, graph.edges.size))
  is_above = heights.map(height => height > heights[graph.edges[at].to])
  sums.sum_by_node(graph.edges.map(edge => edge.from), amounts, edges.size, is_above)
  inflow_by_edge(graph, amounts, is_above)
  prove every node, each in graph.nodes {
    inflow(graph, amounts, node) >= 0
      and outflow(graph, amounts, node) >= 0
      and (if each.role == :source { inflow(graph, amounts, node) == 0 })
      and if each.role == :sink { outflow(graph, amounts, node) == 0 }
  }

  prove nodes.sum(node => if is_above[node] { outflow(graph, amounts, node) } else { 0 })
    <= nodes.sum(node => if is_above[node] { inflow(graph, amounts, node) } else { 0 })
      + value_of(graph, amounts)
  leaving = edges.map(other => {
    edge = graph.edges[other]
    if is_above[edge.from] and not is_above[edge.to] { amounts[other] } else { 0 }
  })

  prove leaving.sum()
    == edges.sum(other => if is_above[graph.edges[other].from] { amounts[other] } else { 0 })
      - edges.sum(other => if is_above[graph.edges[other].to] { amounts[other] } else { 0 })
  prove amounts[at] == leaving[at] <= leaving.sum()
}

// What leaves the sources, less what enters them.
pub spec fn value_of(graph: Graph, amounts: [Int]) -> Int {
  require amounts.size == graph.edges.size

  range_list(0, graph.nodes.size).sum(at => {
    if graph.nodes[at].role == :source {
      outflow(graph, amounts, at) - inflow(graph, amounts, at)
    } else {
      0
    }
  })
}

pub spec fn has_sizes(graph: Graph, marks: Marks) -> Bool {
  marks.is_edge_cut.size == graph.edges.size and marks.is_node_cut.size == graph.nodes.size
}

pub spec fn is_open_source(graph: Graph, marks: Marks, node: Int) -> Bool {
  require has_sizes(graph, marks)

  0 <= node < graph.nodes.size and graph.nodes[node].role == :source and not marks.is_node_cut[node]
}

// Neither this edge nor the node that it leads to is removed.
pub spec fn is_open(graph: Graph, marks: Marks, at: Int) -> Bool {
  require has_sizes(graph, marks)

  0 <= at < graph.edges.size
    and not marks.is_edge_cut[at]
    and not marks.is_node_cut[graph.edges[at].to]
}

// `path` is a list of edges that leads from a source to `end`, and passes nothing that's removed.
pub spec fn leads_to(graph: Graph, marks: Marks, path: [Int], end: Int) -> Bool {
  require has_sizes(graph, marks)

  if path.size == 0 { return is_open_source(graph, marks, end) }
  (every at in path { is_open(graph, marks, at) })
    and is_open_source(graph, marks, graph.edges[path[0]].from)
    and (every step in 1..path.size {
      graph.edges[path[step]].from == graph.edges[path[step - 1]].to
    })
    and graph.edges[path[path.size - 1]].to == end
}

// Unlike one of code's lists, this can be of any length.
spec data Path { edges: List<Int> }

// A source still reaches this node when the marked edges and nodes are removed.
pub spec fn is_reached(graph: Graph, marks: Marks, node: Int) -> Bool {
  opaque

  require has_sizes(graph, marks)

  any path: Path { leads_to(graph, marks, path.edges, node) }
}

pub spec fn separates(graph: Graph, marks: Marks) -> Bool {
  has_sizes(graph, marks) and every at, node in graph.nodes {
    if node.role == :sink { not is_reached(graph, marks, at) }
  }
}

// Nothing in the cut is unlimited.
pub spec fn is_finite(graph: Graph, marks: Marks) -> Bool {
  has_sizes(graph, marks)
    and (every at, edge in graph.edges {
      if marks.is_edge_cut[at] { edge.capacity is not none }
    })
    and every at, node in graph.nodes {
      if marks.is_node_cut[at] { node.limit is not none }
    }
}

pub spec fn is_cut(graph: Graph, marks: Marks) -> Bool {
  separates(graph, marks) and is_finite(graph, marks)
}

pub spec fn capacity_of(graph: Graph, marks: Marks) -> Int {
  require has_sizes(graph, marks)

  range_list(0, graph.edges.size)
      .sum(at => if marks.is_edge_cut[at] { graph.edges[at].capacity else 0 } else { 0 })
    + range_list(0, graph.nodes.size)
      .sum(at => if marks.is_node_cut[at] { graph.nodes[at].limit else 0 } else { 0 })
}

// No flow has a larger value than this, and no cut a smaller capacity.
pub spec fn is_optimal(graph: Graph, value: Int) -> Bool {
  (every amounts: List<Int> {
    if is_flow(graph, amounts) { value_of(graph, amounts) <= value }
  })
    and every marks: Marks {
      if is_cut(graph, marks) { capacity_of(graph, marks) >= value }
    }
}

// Any cut that's as small leaves the sources with all the nodes that this one does.
pub spec fn is_nearest(graph: Graph, marks: Marks) -> Bool {
  opaque

  require has_sizes(graph, marks)

  every other: Marks {
    if is_cut(graph, other) and capacity_of(graph, other) <= capacity_of(graph, marks) {
      every node in 0..graph.nodes.size {
        if is_reached(graph, marks, node) { is_reached(graph, other, node) }
      }
    }
  }
}

// The node is on the source side, or in the cut.
pub spec fn is_enclosed(graph: Graph, marks: Marks, node: Int) -> Bool {
  require has_sizes(graph, marks), 0 <= node < graph.nodes.size

  is_reached(graph, marks, node) or marks.is_node_cut[node]
}

// This settles ties between cuts that have the same source side. The cut's edges are just those
// that lead from that side to a node that it doesn't enclose, and any cut that's as small encloses
// all that this one does.
pub spec fn is_tight(graph: Graph, marks: Marks) -> Bool {
  opaque

  require has_sizes(graph, marks)

  (every at, edge in graph.edges {
    marks.is_edge_cut[at]
      == (is_reached(graph, marks, edge.from) and not is_enclosed(graph, marks, edge.to))
  })
    and every other: Marks {
      if is_cut(graph, other) and capacity_of(graph, other) <= capacity_of(graph, marks) {
        every node in 0..graph.nodes.size {
          if is_enclosed(graph, marks, node) { is_enclosed(graph, other, node) }
        }
      }
    }
}

pub proof fn only_one_cut_is_nearest_and_tight(graph: Graph, one: Marks, other: Marks) {
  require is_cut(graph, one), is_nearest(graph, one), is_tight(graph, one)
  require is_cut(graph, other), is_nearest(graph, other), is_tight(graph, other)
  require capacity_of(graph, one) == capacity_of(graph, other)

  claim one == other

  prove every node in 0..graph.nodes.size {
    is_reached(graph, one, node) == is_reached(graph, other, node)
  }
}

// No cut has a capacity that fits in an Int.
pub spec fn is_too_wide(graph: Graph) -> Bool {
  opaque

  every marks: Marks {
    if is_cut(graph, marks) { capacity_of(graph, marks) > Int.max_value() }
  }
}

pub spec fn has_a_cut(graph: Graph) -> Bool {
  any marks: Marks { is_cut(graph, marks) }
}

// `path` is a list of edges that leads from a source to a sink, and nothing on it has a limit.
pub spec fn is_unlimited_path(graph: Graph, path: [Int]) -> Bool {
  path.size > 0
    and (every at in path {
      0 <= at < graph.edges.size
        and graph.edges[at].capacity is none
        and graph.nodes[graph.edges[at].to].limit is none
    })
    and graph.nodes[graph.edges[path[0]].from].limit is none
    and graph.nodes[graph.edges[path[0]].from].role == :source
    and graph.nodes[graph.edges[path[path.size - 1]].to].role == :sink
    and every step in 1..path.size {
      graph.edges[path[step]].from == graph.edges[path[step - 1]].to
    }
}

// So a network that has such a path is never solved, or said to overflow.
pub proof fn no_cut_stops_an_unlimited_path(graph: Graph, path: [Int]) {
  require is_unlimited_path(graph, path)

  claim not has_a_cut(graph)

  prove every marks: Marks {
    if is_finite(graph, marks) { not separates(graph, marks) }
  } by {
    a_path_reaches_its_end(graph, marks, path, graph.edges[path[path.size - 1]].to)
  }
}

// In a bound on time, a node's limit counts as an edge.
pub spec fn link_count(graph: Graph) -> Int {
  graph.edges.size + graph.nodes.count(node => node.limit is not none)
}

pub proof fn an_equal_pair_is_optimal(graph: Graph, amounts: [Int], marks: Marks) {
  require is_flow(graph, amounts), is_cut(graph, marks)
  require value_of(graph, amounts) == capacity_of(graph, marks)

  claim is_optimal(graph, value_of(graph, amounts))

  // The cut bounds every other flow.
  prove every other: List<Int> {
    if is_flow(graph, other) { value_of(graph, other) <= capacity_of(graph, marks) }
  } by {
    no_flow_exceeds_a_cut(graph, other, marks)
  }

  // And the flow bounds every other cut.
  prove every other: Marks {
    if is_cut(graph, other) { value_of(graph, amounts) <= capacity_of(graph, other) }
  } by {
    no_flow_exceeds_a_cut(graph, amounts, other)  // It's the same fact, read the other way.
  }
}

// Whatever an open edge leads to from a reached node is reached too.
pub proof fn an_open_edge_leads_on(graph: Graph, marks: Marks, at: Int) {
  require has_sizes(graph, marks), is_open(graph, marks, at)
  require is_reached(graph, marks, graph.edges[at].from)

  claim is_reached(graph, marks, graph.edges[at].to)

  edge = graph.edges[at]
  prove every path: Path {
    if leads_to(graph, marks, path.edges, edge.from) { is_reached(graph, marks, edge.to) }
  } by {
    a_path_reaches_its_end(graph, marks, path.edges + [at], edge.to)
  }
}

pub proof fn a_path_reaches_its_end(graph: Graph, marks: Marks, path: [Int], end: Int) {
  require has_sizes(graph, marks), leads_to(graph, marks, path, end)

  claim is_reached(graph, marks, end)
}

// If a side has the sources, and no open edge leaves it, then nothing outside it is reached.
pub spec fn is_sealed(graph: Graph, marks: Marks, side: [Bool]) -> Bool {
  has_sizes(graph, marks)
    and side.size == graph.nodes.size
    and (every node in 0..side.size {
      if is_open_source(graph, marks, node) { side[node] }
    })
    and every at, edge in graph.edges {
      if side[edge.from] and is_open(graph, marks, at) { side[edge.to] }
    }
}

pub proof fn nothing_outside_is_reached(graph: Graph, marks: Marks, side: [Bool], node: Int) {
  require is_sealed(graph, marks, side), 0 <= node < side.size, not side[node]

  claim not is_reached(graph, marks, node)

  prove every path: Path { not leads_to(graph, marks, path.edges, node) } by {
    no_path_leaves(graph, marks, side, path.edges, node)
  }
}

proof fn no_path_leaves(graph: Graph, marks: Marks, side: [Bool], path: [Int], end: Int) {
  require is_sealed(graph, marks, side), leads_to(graph, marks, path, end)

  claim side[end]
  decreases path.size

  if path.last() is some(last) {
    no_path_leaves(graph, marks, side, path[..path.size - 1], graph.edges[last].from)
  }
}

// All that the sources send has to leave the source side, by a cut edge or through a cut node.
pub proof fn no_flow_exceeds_a_cut(graph: Graph, amounts: [Int], marks: Marks) {
  require is_flow(graph, amounts), is_cut(graph, marks)

  claim value_of(graph, amounts) <= capacity_of(graph, marks)

  nodes = range_list(0, graph.nodes.size)
  edges = range_list(0, graph.edges.size)
  is_removed = marks.is_node_cut
  is_inside = nodes.map(node => is_reached(graph, marks, node) and not is_removed[node])
  prove every node in 0..graph.nodes.size {
    if is_open_source(graph, marks, node) { is_inside[node] }
  } by {
    a_path_reaches_its_end(graph, marks, [], node)
  }

  prove every at, edge in graph.edges {
    if is_inside[edge.from] and is_open(graph, marks, at) { is_inside[edge.to] }
  } by {
    an_open_edge_leads_on(graph, marks, at)
  }

  prove nodes.sum(node => if is_inside[node] { outflow(graph, amounts, node) } else { 0 })
      == edges.sum(at => if is_inside[graph.edges[at].from] { amounts[at] } else { 0 }) by {
    sums.sum_by_node(graph.edges.map(edge => edge.from), amounts, edges.size, is_inside)
  }

  inflow_by_edge(graph, amounts, is_inside)
  inflow_by_edge(graph, amounts, is_removed)

  prove value_of(graph, amounts)
      + nodes.sum(node => if is_inside[node] { inflow(graph, amounts, node) } else { 0 })
      + nodes.sum(node => if is_removed[node] { inflow(graph, amounts, node) } else { 0 })
    <= nodes.sum(node => if is_inside[node] { outflow(graph, amounts, node) } else { 0 })
      + nodes.sum(node => if is_removed[node] { graph.nodes[node].limit else 0 } else { 0 })

  prove edges.sum(at => if is_inside[graph.edges[at].from] { amounts[at] } else { 0 })
    <= edges.sum(at => if is_inside[graph.edges[at].to] { amounts[at] } else { 0 })
      + edges.sum(at => if is_removed[graph.edges[at].to] { amounts[at] } else { 0 })
      + edges.sum(at => if marks.is_edge_cut[at] { graph.edges[at].capacity else 0 } else { 0 })
}

proof fn inflow_by_edge(graph: Graph, amounts: [Int], is_inside: [Bool]) {
  require amounts.size == graph.edges.size, is_inside.size == graph.nodes.size

  claim range_list(0, graph.nodes.size)
      .sum(node => if is_inside[node] { inflow(graph, amounts, node) } else { 0 })
    == range_list(0, graph.edges.size)
      .sum(at => if is_inside[graph.edges[at].to] { amounts[at] } else { 0 })

  sums.sum_by_node(graph.edges.map(edge => edge.to), amounts, amounts.size, is_inside)
}

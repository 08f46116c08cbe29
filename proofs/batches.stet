// What a batch asks for, in terms of the user's own nodes. Nothing here is compiled.
part of maxflow

// This network is `before` with the batch's changes made, and it has no node that isn't used.
pub spec fn Network.is_result_of<N: Ordered + Copy + Owned>(
  self,
  before: Network<N>,
  batch: [Change<N>],
) -> Bool {
  are_edges(@names, @graph.edges, edges_after(before.named_edges(), batch, batch.size))
    and (every name: N {
      node_named(@names, @graph.nodes, name)
        == node_after(node_named(before.names, before.graph.nodes, name), name, batch, batch.size)
    })
    and every node in 0..@names.size { is_in_use(@graph.nodes, @graph.edges, node) }
}

// The edges, once the first `count` changes are made.
spec fn edges_after<N: Copy + Owned>(
  first: [Edge<N>],
  batch: [Change<N>],
  count: Int,
) -> [Edge<N>] {
  require 0 <= count <= batch.size
  claim result.size == first.size + edges_added(batch, count)
  claim every at, edge in first {
    identical(result[at].from, edge.from) and identical(result[at].to, edge.to)
  }

  if count == 0 { return first }
  edges_changed(edges_after(first, batch, count - 1), batch[count - 1])
}

spec fn edges_changed<N: Copy + Owned>(edges: [Edge<N>], change: Change<N>) -> [Edge<N>] {
  match change {
    :set_capacity(at, capacity) if 0 <= at < edges.size =>
      edges.with_item_at(at, Edge { ..edges[at], capacity })
    :add_edge(edge) => edges + [edge]
    else => edges
  }
}

spec fn edges_added<N: Owned>(batch: [Change<N>], count: Int) -> Int {
  require 0 <= count <= batch.size

  batch[..count].count(change => change is :add_edge(_))
}

// A node's role and limit, once the first `count` changes are made.
spec fn node_after<N: Ordered + Owned>(
  first: numbered.Node,
  name: N,
  batch: [Change<N>],
  count: Int,
) -> numbered.Node {
  require 0 <= count <= batch.size

  if count == 0 { return first }
  node_changed(node_after(first, name, batch, count - 1), name, batch[count - 1])
}

spec fn node_changed<N: Ordered + Owned>(
  node: numbered.Node,
  name: N,
  change: Change<N>,
) -> numbered.Node {
  match change {
    :set_limit(named, none) if named == name => numbered.Node { ..node, limit: none }
    :set_limit(named, some(limit)) if named == name and limit >= 0 => numbered.Node {
      ..node,
      limit,
    }
    :set_role(named, role) if named == name => numbered.Node { ..node, role }
    else => node
  }
}

// A node that isn't in the network has no role and no limit.
spec fn node_named<N: Ordered + Owned>(
  names: [N],
  nodes: [numbered.Node],
  name: N,
) -> numbered.Node {
  require nodes.size == names.size

  if names.find_where(other => other == name) is some(at) { nodes[at] } else { numbered.Node {} }
}

spec fn Network.named_edges<N: Ordered + Copy + Owned>(self) -> [Edge<N>] {
  @graph.edges.map(edge => Edge {
    from: @names[edge.from],
    to: @names[edge.to],
    capacity: edge.capacity,
  })
}

spec fn are_edges<N: Ordered + Owned>(
  names: [N],
  edges: [numbered.Edge],
  named: [Edge<N>],
) -> Bool {
  edges.size == named.size and every at, edge in edges {
    edge.from < names.size
      and edge.to < names.size
      and names[edge.from] == named[at].from
      and names[edge.to] == named[at].to
      and edge.capacity == named[at].capacity
  }
}

spec fn is_in_use(nodes: [numbered.Node], edges: [numbered.Edge], node: Int) -> Bool {
  require 0 <= node < nodes.size

  nodes[node].role != :inner
    or nodes[node].limit is not none
    or any edge in edges { edge.from == node or edge.to == node }
}

// This change has this mistake, if it's made when the network has so many edges.
spec fn Change.has<N: Ordered + Owned>(self, mistake: Mistake, edge_count: Int) -> Bool {
  match mistake {
    :unknown_edge => self is :set_capacity(at, _) and (at < 0 or at >= edge_count)
    :negative_capacity => (self is :set_capacity(_, capacity) and (capacity else 0) < 0)
      or (self is :add_edge(edge) and (edge.capacity else 0) < 0)
    :negative_limit => self is :set_limit(_, limit) and (limit else 0) < 0
    :unordered_node => match self {
      :set_capacity(_, _) => false
      :add_edge(edge) => not (edge.from == edge.from and edge.to == edge.to)
      :set_limit(node, _) | :set_role(node, _) => node != node
    }
  }
}

spec fn Change.is_allowed<N: Ordered + Owned>(self, edge_count: Int) -> Bool {
  not @has(:unknown_edge, edge_count)
    and not @has(:negative_capacity, edge_count)
    and not @has(:negative_limit, edge_count)
    and not @has(:unordered_node, edge_count)
}

// None of the first `count` changes has a mistake.
spec fn are_allowed<N: Ordered + Owned>(batch: [Change<N>], count: Int, edge_count: Int) -> Bool {
  require count <= batch.size

  every at in 0..count { batch[at].is_allowed(edge_count + edges_added(batch, at)) }
}

spec fn is_first_mistake<N: Ordered + Owned>(
  error: ChangeError,
  batch: [Change<N>],
  edge_count: Int,
) -> Bool {
  0 <= error.position < batch.size
    and are_allowed(batch, error.position, edge_count)
    and batch[error.position].has(error.mistake, edge_count + edges_added(batch, error.position))
}

spec fn Change.is_among<N: Ordered + Owned>(self, names: [N]) -> Bool {
  match self {
    :set_capacity(_, _) => true
    :add_edge(edge) => names.has(edge.from) and names.has(edge.to)
    :set_limit(node, _) | :set_role(node, _) => names.has(node)
  }
}

// The old edges still join the same nodes, and the new ones carry nothing yet.
proof fn a_batch_makes_no_circle<N: Ordered + Copy + Owned>(
  before: Network<N>,
  after: Network<N>,
  batch: [Change<N>],
  last: [Int],
) {
  require after.is_result_of(before, batch), last.size == before.graph.edges.size
  require not rules.has_circle(before.graph, last)

  spec amounts = padded(last, after.graph.edges.size)
  claim not rules.has_circle(after.graph, amounts)

  (olds, news) = (before.graph.edges, after.graph.edges)
  prove every at, edge in olds {
    after.names[news[at].from] == before.names[edge.from]
      and after.names[news[at].to] == before.names[edge.to]
  }

  prove every one in 0..olds.size {
    every other in 0..olds.size {
      if news[one].from == news[other].to { olds[one].from == olds[other].to }
    }
  }

  rules.a_circle_was_there_before(before.graph, last, after.graph, amounts)
}

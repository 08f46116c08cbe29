// Finds where the sources lead when some nodes and edges are blocked, in linear time.
import ./numbered { Graph }

pub type Arrival = unreached | at_source | by_edge(Size)

// Says how each node was first reached. A blocked node is never reached, even if it's a source.
pub fn from_sources(
  graph: Graph,
  is_node_blocked: [Bool],
  is_edge_blocked: [Bool],
) -> List<Arrival> {
  require is_node_blocked.size == graph.nodes.size, is_edge_blocked.size == graph.edges.size
  claim result.size == graph.nodes.size

  // The open edges that leave each node, as a linked list.
  var first = List<Size?>.filled(graph.nodes.size, none)
  var next = List<Size?>.filled(graph.edges.size, none)
  for at, edge in reverse graph.edges {
    if is_edge_blocked[at] or is_node_blocked[edge.to] { continue }
    next[at] = first[edge.from]
    first[edge.from] = at
  }

  var arrivals = List.filled(graph.nodes.size, Arrival.unreached), queue = Deque<Size>()
  for at, node in graph.nodes {
    if node.role == :source and not is_node_blocked[at] {
      arrivals[at] = :at_source
      queue.push_back(at)
    }
  }

  while queue.pop_front() is some(node) {
    var remaining = first[node]
    while remaining is some(edge) {
      to = graph.edges[edge].to
      if arrivals[to] == :unreached {
        arrivals[to] = :by_edge(edge)
        queue.push_back(to)
      }

      remaining = next[edge]
    }
  }

  arrivals
}

// Returns the edges of a path from a source to a sink on which nothing has a limit, if there is
// one.
pub fn unlimited_path(graph: Graph) -> List<Int>? {
  arrivals = from_sources(
    graph,
    is_node_blocked: graph.nodes.map(node => node.limit is not none),
    is_edge_blocked: graph.edges.map(edge => edge.capacity is not none),
  )

  for at, node in graph.nodes {
    if node.role == :sink and arrivals[at] != :unreached { return path_to(at, graph, arrivals) }
  }

  none
}

fn path_to(end: Size, graph: Graph, arrivals: [Arrival]) -> List<Int> {
  var path = List<Int>(), node = end
  while arrivals[node] is :by_edge(edge) {
    path.push(edge)
    node = graph.edges[edge].from
  }

  path.reverse()
  path
}

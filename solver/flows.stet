// Turns a network into the plain links that Dinic's algorithm takes, and reads the answer back.
import ./dinic { Link }
import ./numbered { Answer, Graph }

// Returns a maximum flow and a minimum cut, or none if their value doesn't fit in an Int.
pub fn solve(graph: Graph) -> Answer? {
  roles = graph.nodes.map(node => node.role)
  links =
    graph.edges.map(edge => Link { from: edge.from, to: edge.to, capacity: u64(edge.capacity) })
  outcome = try dinic.solve(roles, links)
  is_reached = outcome.is_reached
  Answer {
    value: outcome.value,
    flows: outcome.flows,
    is_edge_cut: links.map(link => is_reached[link.from] and not is_reached[link.to]),
    is_source_side: is_reached,
  }
}

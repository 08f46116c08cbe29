// Turns a network into the plain links that Dinic's algorithm takes, and reads the answer back.
import ./dinic { Link }
import ./numbered { Answer, Graph, Marks }

// Returns a maximum flow and a minimum cut, or none if their value doesn't fit in an Int, or
// has no bound.
pub fn solve(graph: Graph) -> Answer? {
  split = split_limited_nodes(graph)
  outcome = try dinic.solve(split.roles, split.links)
  is_reached = outcome.is_reached
  cut = Marks {
    is_edge_cut: split.links[..graph.edges.size].map(link => {
      is_reached[link.from] and not is_reached[link.to]
    }),
    is_node_cut: List.filled_by(graph.nodes.size, node => {
      is_reached[node] and not is_reached[split.outlets[node]]
    }),
  }

  Answer { value: outcome.value, flows: outcome.flows[..graph.edges.size], cut }
}

// Edges enter node n at n, and leave it from `outlets[n]`. If the node has a limit, its outlet is a
// helper node, with the limit on a link between the two. Otherwise it's n itself. The helpers and
// their links come after the graph's own nodes and edges.
type Split { roles: List<dinic.Role>, links: List<Link>, outlets: List<Size> }

fn split_limited_nodes(graph: Graph) -> Split {
  var roles = graph.nodes.map(node => node.role), outlets = List<Size>(), limits = List<Link>()
  for at, node in graph.nodes {
    limit = node.limit else {
      outlets.push(at)
      continue
    }

    outlets.push(roles.size)
    limits.push(Link { from: at, to: roles.size, capacity: u64(limit) })

    // A source starts before its limit and a sink ends after it, so the limit holds for them too.
    if node.role == :sink {
      roles[at] = :inner
      roles.push(:sink)
    } else {
      roles.push(:inner)
    }
  }

  var links = graph.edges.map(edge => {
    capacity = if edge.capacity is some(most) { u64(most) } else { dinic.unlimited }
    Link { from: outlets[edge.from], to: edge.to, capacity }
  })

  links.append(limits)
  Split { roles, links, outlets }
}

// Finds where the sources lead when some nodes and edges are removed, in linear time.
import ./numbered { Graph, Marks }
import ./rules

pub type Arrival = unreached | at_source | by_edge(Size)

// `arrivals` says how each node was first reached.
pub type Tree {
  pub readonly arrivals: List<Arrival>,
  queue: ProofOnly<List<Size>>,
  places: ProofOnly<List<Int>>,
}

// A removed node is never reached, even if it's a source.
pub fn from_sources(graph: Graph, marks: Marks) -> Tree {
  proved require rules.has_sizes(graph, marks)
  claim is_tree(graph, marks, result.arrivals, result.queue, result.places)
  claim every node, arrival in result.arrivals {
    (arrival != :unreached) == rules.is_reached(graph, marks, node)
  }

  claim terminates
  claim never panics

  exits = exits_of(graph, marks)
  var arrivals = List.filled(graph.nodes.size, Arrival.unreached), queue = List<Size>()
  spec var places = graph.nodes.map(_ => 0)
  for at, node in graph.nodes {
    invariant is_tree(graph, marks, arrivals, queue, places)

    if node.role == :source and not marks.is_node_cut[at] {
      arrivals[at] = :at_source
      spec places = places.with_item_at(at, queue.size)
      queue.push(at)
    }
  }

  var done = 0
  while done < queue.size {
    invariant every other, arrival in arrivals {
      if rules.is_open_source(graph, marks, other) { arrival != :unreached }
    }

    // No open edge leads from a node that's done to one that hasn't been reached.
    invariant every at, edge in graph.edges {
      if rules.is_open(graph, marks, at)
          and arrivals[edge.from] != :unreached
          and places[edge.from] < done {
        arrivals[edge.to] != :unreached
      }
    }

    decreases graph.nodes.size - done

    proof pigeonhole_in_range(queue, node => node, 0, graph.nodes.size)
    node = queue[done]
    var remaining = exits.first[node]
    while remaining is some(edge) {
      invariant done < queue.size
        and queue[done] == node
        and is_tree(graph, marks, arrivals, queue, places)
      invariant if remaining is some(at) { is_exit(graph, marks, at, node) }

      invariant every at, other in graph.edges {
        if rules.is_open(graph, marks, at)
            and arrivals[other.from] != :unreached
            and (places[other.from] < done
              or (other.from == node and at < (remaining else graph.edges.size))) {
          arrivals[other.to] != :unreached
        }
      }

      decreases graph.edges.size - (remaining else graph.edges.size)

      to = graph.edges[edge].to
      if arrivals[to] == :unreached {
        arrivals[to] = :by_edge(edge)
        spec places = places.with_item_at(to, queue.size)
        queue.push(to)
      }

      remaining = exits.next[edge]
    }

    done += 1
  }

  prove every node, arrival in arrivals {
    (arrival != :unreached) == rules.is_reached(graph, marks, node)
  } by {
    if arrival == :unreached {
      rules.nothing_outside_is_reached(
        graph,
        marks,
        arrivals.map(other => other != :unreached),
        node,
      )
    } else {
      the_tree_is_reached(graph, marks, arrivals, queue, places, node)
    }
  }

  Tree { arrivals, queue: proof_only(queue), places: proof_only(places) }
}

// The queue has each reached node once, at its entry in `places`. Each is a source, or was reached
// by an open edge from a node that's earlier in the queue.
spec fn is_tree(
  graph: Graph,
  marks: Marks,
  arrivals: [Arrival],
  queue: [Size],
  places: [Int],
) -> Bool {
  rules.has_sizes(graph, marks)
    and arrivals.size == graph.nodes.size
    and places.size == graph.nodes.size
    and (every place, node in queue {
      node < arrivals.size and arrivals[node] != :unreached and places[node] == place
    })
    and (every node, arrival in arrivals {
      if arrival != :unreached {
        0 <= places[node] < queue.size and queue[places[node]] == node
      }
    })
    and every node, arrival in arrivals {
      match arrival {
        :unreached => true
        :at_source => rules.is_open_source(graph, marks, node)
        :by_edge(at) => rules.is_open(graph, marks, at)
          and graph.edges[at].to == node
          and arrivals[graph.edges[at].from] != :unreached
          and places[graph.edges[at].from] < places[node]
      }
    }
}

proof fn the_tree_is_reached(
  graph: Graph,
  marks: Marks,
  arrivals: [Arrival],
  queue: [Size],
  places: [Int],
  node: Int,
) {
  require is_tree(graph, marks, arrivals, queue, places),
    0 <= node < arrivals.size,
    arrivals[node] != :unreached

  claim rules.is_reached(graph, marks, node)
  decreases places[node]

  if arrivals[node] is :by_edge(at) {
    the_tree_is_reached(graph, marks, arrivals, queue, places, graph.edges[at].from)
    rules.an_open_edge_leads_on(graph, marks, at)
  }
}

// The open edges that leave each node, as a linked list in ascending order.
type Exits { first: List<Size?>, next: List<Size?> }

fn exits_of(graph: Graph, marks: Marks) -> Exits {
  proved require rules.has_sizes(graph, marks)
  claim result.first.size == graph.nodes.size and result.next.size == graph.edges.size
  claim every node, first in result.first { is_first_exit(graph, marks, first, node, 0) }
  claim every at, edge in graph.edges {
    if rules.is_open(graph, marks, at) {
      is_first_exit(graph, marks, result.next[at], edge.from, at + 1)
    }
  }

  var first = List<Size?>.filled(graph.nodes.size, none)
  var next = List<Size?>.filled(graph.edges.size, none)
  for at, edge in reverse graph.edges {
    invariant every node in 0..first.size { is_first_exit(graph, marks, first[node], node, at) }

    if marks.is_edge_cut[at] or marks.is_node_cut[edge.to] { continue }
    next[at] = first[edge.from]
    first[edge.from] = at
  }

  Exits { first, next }
}

spec fn is_exit(graph: Graph, marks: Marks, at: Int, node: Int) -> Bool {
  rules.has_sizes(graph, marks) and rules.is_open(graph, marks, at) and graph.edges[at].from == node
}

// Of the open edges from `start` on, `exit` is the first that leaves this node, or none if none
// does.
spec fn is_first_exit(graph: Graph, marks: Marks, exit: Size?, node: Int, start: Int) -> Bool {
  (if exit is some(at) { start <= at and is_exit(graph, marks, at, node) })
    and every at in start..(exit else graph.edges.size) { not is_exit(graph, marks, at, node) }
}

// Returns the edges of a path from a source to a sink on which nothing has a limit, if there is
// one.
pub fn unlimited_path(graph: Graph) -> List<Int>? {
  claim if result is some(path) {
    rules.is_unlimited_path(graph, path)
  } else {
    rules.has_a_cut(graph)
  }

  claim terminates
  claim never panics

  limited = Marks {
    is_edge_cut: graph.edges.map(edge => edge.capacity is not none),
    is_node_cut: graph.nodes.map(node => node.limit is not none),
  }

  if not limited.is_edge_cut.has(false) { return none }  // No edge is unlimited.
  tree = from_sources(graph, limited)
  for at, node in graph.nodes {
    if node.role == :sink and tree.arrivals[at] != :unreached {
      return tree.path_to(at, graph, proof_only(limited))
    }
  }

  prove rules.is_cut(graph, limited)  // So all that has a limit is itself a cut.
  none
}

fn Tree.path_to(self, end: Size, graph: Graph, marks: ProofOnly<Marks>) -> List<Int> {
  proved require is_tree(graph, marks, @arrivals, @queue, @places)
  proved require end < @arrivals.size and @arrivals[end] != :unreached
  claim rules.leads_to(graph, marks, result, end)

  var path = List<Int>(), node = end
  while @arrivals[node] is :by_edge(edge) {
    invariant node < @arrivals.size and @arrivals[node] != :unreached
    invariant if path.is_empty() {
      node == end
    } else {
      graph.edges[path[0]].to == end and graph.edges[path[path.size - 1]].from == node
    }

    decreases @places[node]

    path.push(edge)
    node = graph.edges[edge].from
  }

  path.reverse()
  path
}

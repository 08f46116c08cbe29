// Changes a solved network, and solves it again from its last flow.
part of maxflow

// `inner` is neither a source nor a sink.
pub type Role = numbered.Role

// A change may name a node that the network doesn't have yet.
pub type Change<N: Owned> =
  // The edge's position, and its new capacity.
  | set_capacity(Int, Int?)
  // The edge takes the next position.
  | add_edge(Edge<N>)
  // `unlimited` lifts the limit.
  | set_limit(N, Int?)
  | set_role(N, Role)

pub type Mistake = unknown_edge | negative_capacity | negative_limit | unordered_node

// `position` is that of the first change in the batch that has a mistake.
pub data ChangeError { position: Int, mistake: Mistake }

ChangeError is Shown {
  fn text(self) -> Text {
    match @mistake {
      :unknown_edge => "change {@position} names no edge"
      :negative_capacity => "change {@position} has a negative capacity"
      :negative_limit => "change {@position} has a negative limit"
      :unordered_node => "change {@position} names a node that isn't equal to itself"
    }
  }
}

// A network and its solution. `joined` and `left` are the nodes that the latest batch brought to
// the source side or took from it, in ascending order. Before any batch, they're empty.
pub type Solved<N: Ordered + Owned> {
  pub readonly network: Network<N>,
  pub readonly solution: Solution<N>,
  pub readonly joined: List<N>,
  pub readonly left: List<N>,
}

// Solves a network, and keeps it to be changed.
pub fn Solved.new<N: Ordered + Copy + Owned>(take network: Network<N>) -> Solved<N>
    fails SolveError {
  solution = network.solve()
  Solved { network, solution, joined: [], left: [] }
}

// Returns the network with the changes made in order, and solved. This one is left as it is, so it
// can be given another batch, whether or not this one fails.
pub fn Solved.after<N: Ordered + Copy + Owned>(self, batch: [Change<N>]) -> Solved<N>
    fails ChangeError | SolveError {
  network = @network.changed(batch)
  var amounts = copy @solution.flow.amounts, work = Work.new()
  amounts.grow_to(network.graph.edges.size, 0)
  solution = network.solution_of(flows.solve_from(network.graph, amounts, edit work))
  joined = numbering.difference(solution.source_side, @solution.source_side)
  left = numbering.difference(@solution.source_side, solution.source_side)
  Solved { network, solution, joined, left }
}

fn Network.changed<N: Ordered + Copy + Owned>(self, batch: [Change<N>]) -> Network<N>
    fails ChangeError {
  check_batch(batch, @graph.edges.size)
  var draft = @draft_with(nodes_in(batch))
  for change in batch { draft.apply(change) }

  draft.finish()
}

fn check_batch<N: Ordered + Owned>(batch: [Change<N>], edge_count: Size) fails ChangeError {
  var added = 0
  for position, change in batch {
    if change.mistake(edge_count + added) is some(mistake) {
      fail ChangeError { position, mistake }
    }

    if change is :add_edge(_) { added += 1 }
  }
}

fn Change.mistake<N: Ordered + Owned>(self, edge_count: Int) -> Mistake? {
  match self {
    :set_capacity(at, _) if not 0 <= at < edge_count => :unknown_edge
    :set_capacity(_, some(capacity)) if capacity < 0 => :negative_capacity
    :add_edge(edge) if edge.capacity is some(capacity) and capacity < 0 => :negative_capacity
    :add_edge(edge) if edge.from != edge.from or edge.to != edge.to => :unordered_node
    :set_limit(_, some(limit)) if limit < 0 => :negative_limit
    :set_limit(node, _) | :set_role(node, _) if node != node => :unordered_node
    else => none
  }
}

fn nodes_in<N: Ordered + Copy + Owned>(batch: [Change<N>]) -> List<N> {
  var nodes = List<N>()
  for change in batch {
    match change {
      :set_capacity(_, _) => {}
      :add_edge(edge) => nodes.extend([edge.from, edge.to])
      :set_limit(node, _) | :set_role(node, _) => nodes.push(node)
    }
  }

  nodes
}

// A network that's being changed. A Graph would test the ends of all its edges after each change.
type Draft<N: Ordered + Owned> {
  names: List<N>,
  nodes: List<numbered.Node>,
  edges: List<numbered.Edge>,
}

// Adds those of the nodes that are new, each at its place in the order.
fn Network.draft_with<N: Ordered + Copy + Owned>(self, more: [N]) -> Draft<N> {
  found = numbering.number(@names + more) else panic("the batch was checked")
  var nodes = List.filled(found.names.size, numbered.Node {})
  for at, node in @graph.nodes { nodes[found.numbers[at]] = node }

  Draft { names: found.names, nodes, edges: renumbered(@graph.edges, found.numbers) }
}

fn Draft.apply<N: Ordered + Owned>(edit self, change: Change<N>) {
  match change {
    :set_capacity(at, capacity) => @edges[at].capacity = as_capacity(capacity)
    :add_edge(edge) => {
      (from, to) = (numbering.number_of(@names, edge.from), numbering.number_of(@names, edge.to))
      @edges.push(numbered.Edge { from, to, capacity: as_capacity(edge.capacity) })
    }
    :set_limit(node, limit) => {
      @nodes[numbering.number_of(@names, node)].limit = as_capacity(limit)
    }
    :set_role(node, role) => @nodes[numbering.number_of(@names, node)].role = role
  }
}

fn as_capacity(capacity: Int?) -> numbered.Capacity? {
  capacity.map(amount => numbered.Capacity(amount))
}

// Drops each node that has no edge, role or limit. Those would otherwise pile up over many batches.
fn Draft.finish<N: Ordered + Copy + Owned>(self) -> Network<N> {
  var is_used = @nodes.map(node => node != numbered.Node {})
  for edge in @edges {
    is_used[edge.from] = true
    is_used[edge.to] = true
  }

  var names = List<N>(), nodes = List<numbered.Node>(), numbers = List<Size>()
  for at, node in @nodes {
    numbers.push(nodes.size)
    if is_used[at] {
      names.push(@names[at])
      nodes.push(node)
    }
  }

  Network { names, graph: numbered.Graph { nodes, edges: renumbered(@edges, numbers) } }
}

fn renumbered(edges: [numbered.Edge], numbers: [Size]) -> List<numbered.Edge> {
  edges.map(edge => numbered.Edge { ..edge, from: numbers[edge.from], to: numbers[edge.to] })
}

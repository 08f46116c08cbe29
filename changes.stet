// Changes a solved network, and solves it again from its last flow.
part of maxflow

// `inner` is neither a source nor a sink.
pub type Role = numbered.Role

// A change may name a node that the network doesn't have yet, so a misspelled one isn't refused.
pub type Change<N: Owned> =
  // The edge's position, and its new capacity.
  | set_capacity(Int, Int?)
  // The edge takes the next position.
  | add_edge(Edge<N>)
  // `unlimited` lifts the limit.
  | set_limit(N, Int?)
  | set_role(N, Role)

pub type Mistake = unknown_edge | negative_capacity | negative_limit | unordered_node

// `position` is that of the first change in the batch that has a mistake.
pub data ChangeError { position: Int, mistake: Mistake }

ChangeError is Shown {
  fn text(self) -> Text {
    match @mistake {
      :unknown_edge => "change {@position} names no edge"
      :negative_capacity => "change {@position} has a negative capacity"
      :negative_limit => "change {@position} has a negative limit"
      :unordered_node => "change {@position} names a node that isn't equal to itself"
    }
  }
}

// A network and its solution. `joined` and `left` are the nodes that the latest batch brought to
// the source side or took from it, in ascending order. Before any batch, they're empty.
pub type Solved<N: Ordered + Owned> {
  pub readonly network: Network<N>,
  pub readonly solution: Solution<N>,
  pub readonly joined: List<N>,
  pub readonly left: List<N>,
}
  claim @network.is_solution(@solution)

// Solves a network, and keeps it to be changed.
pub fn Solved.new<N: Ordered + Copy + Owned>(take network: Network<N>) -> Solved<N>
    fails SolveError {
  claim if succeeds {
    identical(result.network, old network) and result.joined.is_empty() and result.left.is_empty()
  }

  claim if fails error { (old network).has_fault(error) }
  claim never panics
  claim terminates

  solution = network.solve()
  Solved { network, solution, joined: [], left: [] }
}

// Returns the network with the changes made in order, and solved. This one is left as it is, so it
// can be given another batch, whether or not this one fails.
pub fn Solved.after<N: Ordered + Copy + Owned>(self, batch: [Change<N>]) -> Solved<N>
    fails ChangeError | SolveError {
  claim if succeeds { result.network.is_result_of(@network, batch) }
  claim if succeeds {
    numbering.is_difference(result.joined, result.solution.source_side, @solution.source_side)
      and numbering.is_difference(result.left, @solution.source_side, result.solution.source_side)
  }

  // A harmless change reroutes nothing.
  claim if succeeds { result.keeps_if_maximum(@solution.flow.amounts) }

  // A bad batch is refused, and any other only fails if the changed network has no answer.
  claim (fails ChangeError) == not are_allowed(batch, batch.size, @network.graph.edges.size)
  claim if fails ChangeError(error) { is_first_mistake(error, batch, @network.graph.edges.size) }
  claim if fails SolveError(error) {
    any changed: Network<N> {
      changed.is_result_of(@network, batch) and changed.has_fault(error)
    }
  }

  claim never panics
  claim terminates

  network = @network.changed(batch)
  network.check_bounded()
  var amounts = copy @solution.flow.amounts, work = Work.new()
  amounts.grow_to(network.graph.edges.size, 0)
  prove amounts == padded(@solution.flow.amounts, network.graph.edges.size)
  proof a_batch_makes_no_circle(@network, network, batch, @solution.flow.amounts)
  solution = network.solution_of(flows.solve(network.graph, amounts, edit work))
  joined = numbering.difference(solution.source_side, @solution.source_side)
  left = numbering.difference(@solution.source_side, solution.source_side)
  Solved { network, solution, joined, left }
}

// If these amounts, with 0 on any further edges, are a maximum flow, then they're the solution's.
spec fn Solved.keeps_if_maximum<N: Ordered + Owned>(self, last: [Int]) -> Bool {
  graph = @network.graph
  amounts = padded(last, graph.edges.size)
  if rules.is_flow(graph, amounts)
      and rules.is_one_way(graph, amounts)
      and rules.value_of(graph, amounts) == @solution.flow.value {
    @solution.flow.amounts == amounts
  } else {
    true
  }
}

spec fn padded(amounts: [Int], size: Int) -> [Int] {
  range_list(0, size).map(at => if at < amounts.size { amounts[at] } else { 0 })
}

fn Network.changed<N: Ordered + Copy + Owned>(self, batch: [Change<N>]) -> Network<N>
    fails ChangeError {
  claim if succeeds {
    result.is_result_of(self, batch) and result.graph.edges.size >= @graph.edges.size
  }

  claim succeeds == are_allowed(batch, batch.size, @graph.edges.size)
  claim if fails error { is_first_mistake(error, batch, @graph.edges.size) }
  claim never panics
  claim terminates

  check_batch(batch, @graph.edges.size)
  var draft = @draft_with(nodes_in(batch))
  for at, change in batch {
    invariant every each in batch { each.is_among(draft.names) }
    invariant are_edges(draft.names, draft.edges, edges_after(@named_edges(), batch, at))
    invariant every name: N {
      node_named(draft.names, draft.nodes, name)
        == node_after(node_named(@names, @graph.nodes, name), name, batch, at)
    }

    draft.apply(change, proof_only(edges_after(@named_edges(), batch, at)))
  }

  draft.finish(proof_only(edges_after(@named_edges(), batch, batch.size)))
}

fn check_batch<N: Ordered + Owned>(batch: [Change<N>], edge_count: Size) fails ChangeError {
  claim succeeds == are_allowed(batch, batch.size, edge_count)
  claim if fails error { is_first_mistake(error, batch, edge_count) }
  claim never panics

  var added = 0
  for position, change in batch {
    invariant added == edges_added(batch, position) and are_allowed(batch, position, edge_count)

    if change.mistake(edge_count + added) is some(mistake) {
      fail ChangeError { position, mistake }
    }

    if change is :add_edge(_) { added += 1 }
  }
}

fn Change.mistake<N: Ordered + Owned>(self, edge_count: Int) -> Mistake? {
  claim if result is some(mistake) { @has(mistake, edge_count) } else { @is_allowed(edge_count) }

  match self {
    :set_capacity(at, _) if not 0 <= at < edge_count => :unknown_edge
    :set_capacity(_, some(capacity)) if capacity < 0 => :negative_capacity
    :add_edge(edge) if edge.capacity is some(capacity) and capacity < 0 => :negative_capacity
    :add_edge(edge) if edge.from != edge.from or edge.to != edge.to => :unordered_node
    :set_limit(_, some(limit)) if limit < 0 => :negative_limit
    :set_limit(node, _) | :set_role(node, _) if node != node => :unordered_node
    else => none
  }
}

fn nodes_in<N: Ordered + Copy + Owned>(batch: [Change<N>]) -> List<N> {
  proved require every change in batch { not change.has(:unordered_node, 0) }
  claim (every node in result { node == node }), every change in batch { change.is_among(result) }

  var nodes = List<N>()
  for at, change in batch {
    invariant (every node in nodes { node == node })
      and every done in 0..at { batch[done].is_among(nodes) }

    match change {
      :set_capacity(_, _) => {}
      :add_edge(edge) => nodes.extend([edge.from, edge.to])
      :set_limit(node, _) | :set_role(node, _) => nodes.push(node)
    }
  }

  nodes
}

// A network that's being changed. A Graph would test the ends of all its edges after each change.
type Draft<N: Ordered + Owned> {
  names: List<N>,
  nodes: List<numbered.Node>,
  edges: List<numbered.Edge>,
}
  claim numbering.ascends(@names) and @nodes.size == @names.size

// Adds those of the nodes that are new, each at its place in the order.
fn Network.draft_with<N: Ordered + Copy + Owned>(self, more: [N]) -> Draft<N> {
  proved require every name in more { name == name }
  claim every name in more { result.names.has(name) }
  claim are_edges(result.names, result.edges, @named_edges())
  claim every name: N {
    node_named(result.names, result.nodes, name) == node_named(@names, @graph.nodes, name)
  }

  claim never panics

  found = numbering.number(@names + more) else panic("the batch was checked")
  var nodes = List.filled(found.names.size, numbered.Node {})
  prove every at, name in @names {
    found.numbers[at] < nodes.size and found.names[found.numbers[at]] == name
  }

  for at, node in @graph.nodes {
    invariant nodes.size == found.names.size
    invariant every done in 0..at { nodes[found.numbers[done]] == @graph.nodes[done] }
    invariant every number, placed in nodes {
      placed == numbered.Node {} or any done in 0..at { found.numbers[done] == number }
    }

    nodes[found.numbers[at]] = node
  }

  Draft { names: found.names, nodes, edges: renumbered(@graph.edges, found.numbers) }
}

fn Draft.apply<N: Ordered + Copy + Owned>(
  edit self,
  change: Change<N>,
  named: ProofOnly<List<Edge<N>>>,
) {
  proved require change.is_allowed(@edges.size),
    change.is_among(@names),
    are_edges(@names, @edges, named)
  claim identical(@names, old @names) and are_edges(@names, @edges, edges_changed(named, change))
  claim every name: N {
    node_named(@names, @nodes, name)
      == node_changed(node_named(@names, old @nodes, name), name, change)
  }

  claim never panics

  match change {
    :set_capacity(at, capacity) => @edges[at].capacity = as_capacity(capacity)
    :add_edge(edge) => {
      (from, to) = (numbering.number_of(@names, edge.from), numbering.number_of(@names, edge.to))
      @edges.push(numbered.Edge { from, to, capacity: as_capacity(edge.capacity) })
    }
    :set_limit(node, limit) => {
      @nodes[numbering.number_of(@names, node)].limit = as_capacity(limit)
    }
    :set_role(node, role) => @nodes[numbering.number_of(@names, node)].role = role
  }
}

fn as_capacity(capacity: Int?) -> numbered.Capacity? {
  capacity.map(amount => numbered.Capacity(amount))
}

// Drops each node that has no edge, role or limit. Those would otherwise pile up over many batches.
fn Draft.finish<N: Ordered + Copy + Owned>(self, named: ProofOnly<List<Edge<N>>>) -> Network<N> {
  proved require are_edges(@names, @edges, named)
  claim are_edges(result.names, result.graph.edges, named)
  claim every name: N {
    node_named(result.names, result.graph.nodes, name) == node_named(@names, @nodes, name)
  }

  claim every node in 0..result.names.size {
    is_in_use(result.graph.nodes, result.graph.edges, node)
  }

  claim never panics

  var is_used = @nodes.map(node => node != numbered.Node {})
  for at, edge in @edges {
    invariant is_used.size == @nodes.size
    invariant every done in 0..at { is_used[@edges[done].from] and is_used[@edges[done].to] }
    invariant every node, is_marked in is_used {
      if is_marked { is_in_use(@nodes, @edges, node) } else { @nodes[node] == numbered.Node {} }
    }

    is_used[edge.from] = true
    is_used[edge.to] = true
  }

  var names = List<N>(), nodes = List<numbered.Node>(), numbers = List<Size>()
  spec var origins: [Size] = []
  for at, node in @nodes {
    invariant numbers.size == at
      and names.size == nodes.size == origins.size
      and numbering.ascends(names)
    invariant every done in 0..at {
      if is_used[done] {
        numbers[done] < origins.size and origins[numbers[done]] == done
      }
    }

    invariant every number, origin in origins {
      origin < at
        and is_used[origin]
        and numbers[origin] == number
        and identical(names[number], @names[origin])
        and nodes[number] == @nodes[origin]
    }

    numbers.push(nodes.size)
    if is_used[at] {
      spec origins = origins + [at]
      names.push(@names[at])
      nodes.push(node)
    }
  }

  edges = renumbered(@edges, numbers)
  prove every at, edge in @edges {
    edges[at].from == numbers[edge.from] and edges[at].to == numbers[edge.to]
  }

  prove every number, origin in origins {
    is_in_use(@nodes, @edges, origin) and is_in_use(nodes, edges, number)
  }

  Network { names, graph: numbered.Graph { nodes, edges } }
}

fn renumbered(edges: [numbered.Edge], numbers: [Size]) -> List<numbered.Edge> {
  edges.map(edge => numbered.Edge { ..edge, from: numbers[edge.from], to: numbers[edge.to] })
}

// Maximum flows, minimum cuts and best-value closed subsets, over nodes of any ordered type.
//
//     edges = [Edge { from: 1, to: 2, capacity: 5 }, Edge { from: 2, to: 3, capacity: 4 }]
//     solution = Network.new(edges, sources: [1], sinks: [3]).solve()
//     expect solution.flow.value == 4 and solution.cut.edges == [1]
//
// This file has networks, changes.stet has batches, and subsets.stet has subsets. The spec
// functions that their claims name are in proofs/.

pub module

part changes, subsets, proofs/batches, proofs/networks, proofs/subsets

import ./solver/checker
import ./solver/closure
import ./solver/counting { Work }
import ./solver/demands { Demands }
import ./solver/flows
import ./solver/numbered
import ./solver/numbering
import ./solver/rules
import ./solver/search
import ./solver/sums

// A one-way edge. Results and failures refer to it by its position in the list of edges.
pub data Edge<N: Owned> { from: N, to: N, capacity: Int? }

// The capacity of an edge that can carry any amount. Such an edge is never in a cut.
pub const unlimited: Int? = none

// The most that may enter a node, and the most that may leave it.
pub data Limit<N: Owned> { node: N, capacity: Int }

// Node number n in `graph` is `names[n]`, and the names are in ascending order.
pub type Network<N: Ordered + Owned> { names: List<N>, graph: numbered.Graph }
  where names.size == graph.nodes.size
  claim numbering.ascends(@names)

// `amounts` has what each edge carries. `value` is what leaves the sources, less what enters them.
pub data Flow { value: Int, amounts: List<Int> }

// What to remove, so that nothing gets from a source to a sink.
pub data Cut<N: Owned> { edges: List<Int>, nodes: List<N> }

// The flow's value equals the cut's capacity, so each shows that the other can't be bettered.
// `source_side` has the nodes that a source still reaches once the cut is removed. It and the cut's
// lists are in ascending order.
pub data Solution<N: Owned> { flow: Flow, cut: Cut<N>, source_side: List<N> }

pub type NetworkError<N: Owned> =
  | negative_capacity(Int)
  | negative_limit(N)
  | source_is_sink(N)
  | unordered_node

NetworkError<N: Owned + Shown> is Shown {
  fn text(self) -> Text {
    match self {
      :negative_capacity(edge) => "edge {edge} has a negative capacity"
      :negative_limit(node) => "{node} has a negative limit"
      :source_is_sink(node) => "{node} is both a source and a sink"
      :unordered_node => "a node isn't equal to itself, as with a NaN"
    }
  }
}

// `unbounded` has the edges of a path from a source to a sink on which nothing has a limit.
pub type SolveError = overflow | unbounded(List<Int>)

SolveError is Shown {
  fn text(self) -> Text {
    match self {
      :overflow => "the maximum flow is too large for an Int"
      :unbounded(path) => "nothing limits the flow along edges {path}"
    }
  }
}

// Why `check` refused a flow and a cut.
pub type Flaw<N: Owned> = checker.Flaw<N>

// The network's nodes are all those that the arguments mention. This sorts the mentions once.
// If a node has several limits, the smallest applies. A misspelled source, sink or limit isn't
// refused, but is taken as a new node that has no edges.
pub fn Network.new<N: Ordered + Copy + Owned>(
  edges: [Edge<N>],
  sources: [N],
  sinks: [N],
  limits: [Limit<N>] = [],
) -> Network<N> fails NetworkError<N> {
  claim if succeeds { result.stands_for(edges, sources, sinks, limits) }
  claim never panics
  claim terminates

  // Bad input is refused, and nothing else is. The failure names something that's really at fault.
  claim if succeeds {
    (every edge in edges { (edge.capacity else 0) >= 0 })
      and (every limit in limits { limit.capacity >= 0 })
      and every source in sources { not sinks.has(source) }
  }

  claim if fails :negative_capacity(at) { 0 <= at < edges.size and (edges[at].capacity else 0) < 0 }
  claim if fails :negative_limit(node) { has_negative_limit(node, limits) }
  claim if fails :source_is_sink(node) { sources.has(node) and sinks.has(node) }
  claim (fails :unordered_node)
    == any node in mentioned(edges, sources, sinks, limits) { node != node }

  var mentions = List<N>()
  for at, edge in edges {
    invariant mentions.size == 2 * at
    invariant every done in 0..at {
      identical(mentions[2 * done], edges[done].from)
        and identical(mentions[2 * done + 1], edges[done].to)
    }

    mentions.push(edge.from)
    mentions.push(edge.to)
  }

  first_source = mentions.size
  mentions.extend(sources)
  first_sink = mentions.size
  mentions.extend(sinks)
  first_limit = mentions.size
  mentions.append(limits.map(limit => limit.node))
  prove every node in mentions {
    any other in mentioned(edges, sources, sinks, limits) { identical(node, other) }
  }

  prove every node in mentioned(edges, sources, sinks, limits) {
    any other in mentions { identical(node, other) }
  }

  found = numbering.number(mentions) else fail NetworkError<N>.unordered_node
  numbers = found.numbers
  spec names = found.names

  roles = roles_of(found.names, numbers[first_source..first_sink], numbers[first_sink..first_limit])
  smallest = smallest_limits(found.names, limits, numbers[first_limit..])
  nodes = List.filled_by(roles.size, at => numbered.Node { role: roles[at], limit: smallest[at] })
  prove every node, name in names {
    numbers[first_source..first_sink].has(node) == sources.has(name)
  }

  prove every node, name in names {
    numbers[first_sink..first_limit].has(node) == sinks.has(name)
  }

  var numbered_edges = List<numbered.Edge>()
  numbered_edges.reserve(edges.size)
  for at, edge in edges {
    if edge.capacity is some(amount) and amount < 0 { fail NetworkError<N>.negative_capacity(at) }
    capacity = edge.capacity.map(amount => numbered.Capacity(amount))
    numbered_edges.push(numbered.Edge { from: numbers[2 * at], to: numbers[2 * at + 1], capacity })
  }

  Network { names: found.names, graph: numbered.Graph { nodes, edges: numbered_edges } }
}

fn roles_of<N: Copy + Owned>(names: [N], sources: [Size], sinks: [Size]) -> List<numbered.Role>
    fails NetworkError<N> {
  claim if succeeds {
    result.size == names.size and every node, role in result {
      (role == :source) == sources.has(node) and (role == :sink) == sinks.has(node)
    }
  }

  claim if fails error {
    error is :source_is_sink(name) and any node in sinks {
      node < names.size and sources.has(node) and identical(names[node], name)
    }
  }

  var roles = List.filled(names.size, numbered.Role.inner)
  for source in sources { roles[source] = :source }
  for sink in sinks {
    if roles[sink] == :source { fail :source_is_sink(names[sink]) }
    roles[sink] = :sink
  }

  roles
}

// `numbers` has the number of each limit's node.
fn smallest_limits<N: Ordered + Copy + Owned>(
  names: [N],
  limits: [Limit<N>],
  numbers: [Size],
) -> List<numbered.Capacity?> fails NetworkError<N> {
  proved require numbering.ascends(names), numbers.size == limits.size
  proved require every at, limit in limits {
    numbers[at] < names.size and names[numbers[at]] == limit.node
  }

  claim if succeeds {
    result.size == names.size
      and every node, name in names { is_smallest_limit(result[node], name, limits) }
  }

  claim if succeeds {
    every limit in limits { limit.capacity >= 0 }
  }

  claim if fails error {
    error is :negative_limit(node) and has_negative_limit(node, limits)
  }

  var smallest = List<numbered.Capacity?>.filled(names.size, none)
  for at, limit in limits {
    capacity = numbered.Capacity.of(limit.capacity) else fail :negative_limit(limit.node)
    smallest[numbers[at]] = min(capacity, smallest[numbers[at]] else capacity)
  }

  smallest
}

// Finds a maximum flow that has no circle, and the minimum cut that's nearest to the sources.
pub fn Network.solve<N: Ordered + Copy + Owned>(self) -> Solution<N> fails SolveError {
  claim if succeeds { @is_solution(result) }
  claim if fails error { @has_fault(error) }
  claim never panics
  claim terminates

  @check_bounded()
  var work = Work.new()
  @solution_of(flows.solve(@graph, none, edit work))
}

// This takes linear time, so it comes before the search for a flow.
fn Network.check_bounded<N: Ordered + Owned>(self) fails SolveError {
  claim if succeeds { rules.has_a_cut(@graph) }
  claim if fails error { @has_fault(error) }
  claim never panics
  claim terminates

  if search.unlimited_path(@graph) is some(path) { fail SolveError.unbounded(path) }
}

// Checks the solver's answer and puts it in the user's terms, or says why there's none.
fn Network.solution_of<N: Ordered + Copy + Owned>(self, take found: numbered.Answer?) -> Solution<N>
    fails SolveError {
  proved require if found is some(answer) {
    flows.is_right(@graph, answer)
  } else {
    @has_fault(:overflow)
  }

  claim if succeeds { @is_solution(result) }
  claim if succeeds {
    old found is some(answer)
      and result.flow.amounts == answer.amounts
      and result.flow.value == answer.value
  }

  claim if fails error { @has_fault(error) }
  claim never panics
  claim terminates

  answer = found else fail SolveError.overflow
  flow = Flow { value: answer.value, amounts: answer.amounts }
  cut = Cut {
    edges: positions_of(answer.cut.is_edge_cut),
    nodes: numbering.marked(@names, answer.cut.is_node_cut),
  }

  is_source_side = @confirm(flow, cut) catch _ { panic("the solver's own answer failed its check") }
  Solution { flow, cut, source_side: numbering.marked(@names, is_source_side) }
}

// Confirms that a flow and a cut, from anywhere, prove each other optimal: the flow is within every
// capacity and limit and balances, the cut separates the sources from the sinks, and its capacity
// is the flow's value. This takes linear time, plus a sort if the cut's nodes aren't in order.
pub fn Network.check<N: Ordered + Copy + Owned>(self, flow: Flow, cut: Cut<N>) fails Flaw<N> {
  claim succeeds == @is_certified(flow, cut)
  claim if succeeds { rules.is_optimal(@graph, flow.value) }
  claim never panics
  claim terminates

  _ = @confirm(flow, cut)
}

// Makes the check, and says which nodes a source still reaches when the cut is removed.
fn Network.confirm<N: Ordered + Copy + Owned>(self, flow: Flow, cut: Cut<N>) -> List<Bool>
    fails Flaw<N> {
  claim succeeds == @is_certified(flow, cut)
  claim if succeeds { rules.is_optimal(@graph, flow.value) }
  claim if succeeds {
    result.size == @names.size and every node, is_reached in result {
      is_reached == rules.is_reached(@graph, @marks_of(cut), node)
    }
  }

  claim never panics
  claim terminates

  checker.check_flow(@graph, @names, flow.amounts, flow.value)
  var is_edge_cut = List.filled(@graph.edges.size, false)
  for step, edge in cut.edges {
    invariant every done in 0..step { 0 <= cut.edges[done] < is_edge_cut.size }

    if not 0 <= edge < is_edge_cut.size { fail :unknown_edge(edge) }
    is_edge_cut[edge] = true
  }

  is_node_cut = numbering.marks_for(@names, cut.nodes) catch e { fail :unknown_node(e.name) }
  marks = numbered.Marks { is_edge_cut, is_node_cut }
  prove marks == @marks_of(cut)
  is_source_side = search.from_sources(@graph, marks).arrivals.map(arrival => arrival != :unreached)
  for at, node in @graph.nodes {
    if node.role == :sink and is_source_side[at] { fail :not_separated }
  }

  if checker.cut_capacity(@graph, marks) != i128(flow.value) { fail :unequal_cut }
  proof rules.an_equal_pair_is_optimal(@graph, flow.amounts, marks)
  is_source_side
}

fn positions_of(marks: [Bool]) -> List<Int> {
  claim numbering.ascends(result), every at in result { 0 <= at < marks.size }
  claim every at, is_marked in marks { result.has(at) == is_marked }

  var positions = List<Int>()
  for at, is_marked in marks {
    if is_marked { positions.push(at) }
  }

  positions
}

// Confirms a flow and a cut, in linear time. It shares no code with the solver. Sums are kept in an
// i128, so that no answer can pass by overflowing.
import ./numbered { Graph, Marks }
import ./rules
import ./sums

// Why a flow and a cut were refused. A number is an edge's position, and an N is a node.
pub type Flaw<N: Owned> =
  | wrong_amount_count
  | outside_capacity(Int)
  | over_limit(N)
  | unbalanced(N)
  | wrong_value
  | unknown_edge(Int)
  | unknown_node(N)
  | not_separated
  | unequal_cut

Flaw<N: Owned + Shown> is Shown {
  fn text(self) -> Text {
    match self {
      :wrong_amount_count => "the flow doesn't have one amount for each edge"
      :outside_capacity(edge) => "the amount on edge {edge} is negative or over its capacity"
      :over_limit(node) => "the flow at {node} is over its limit"
      :unbalanced(node) => "what enters {node} isn't what leaves it"
      :wrong_value => "the flow's value isn't what the sources send"
      :unknown_edge(edge) => "the cut has edge {edge}, and the network doesn't"
      :unknown_node(node) => "the cut has {node}, and the network doesn't"
      :not_separated => "a source still reaches a sink when the cut is removed"
      :unequal_cut => "the cut's capacity isn't the flow's value"
    }
  }
}

// Confirms that `amounts` is a flow of this value. `names` is only for reporting a flaw.
pub fn check_flow<N: Copy + Owned>(graph: Graph, names: [N], amounts: [Int], value: Int)
    fails Flaw<N> {
  require names.size == graph.nodes.size
  claim succeeds == (rules.is_flow(graph, amounts) and rules.value_of(graph, amounts) == value)
  claim never panics

  spec froms = graph.edges.map(edge => edge.from)
  spec tos = graph.edges.map(edge => edge.to)
  if amounts.size != graph.edges.size { fail :wrong_amount_count }
  var entering = List<i128>.filled(graph.nodes.size, 0)
  var leaving = List<i128>.filled(graph.nodes.size, 0)
  for at, edge in graph.edges {
    invariant entering.size == graph.nodes.size and leaving.size == graph.nodes.size
    invariant every node in 0..graph.nodes.size {
      entering[node] == sums.total_at(tos, amounts, at, node)
        and leaving[node] == sums.total_at(froms, amounts, at, node)
    }

    invariant every done in 0..at {
      amounts[done] >= 0 and rules.fits(amounts[done], graph.edges[done].capacity)
    }

    invariant every node in 0..graph.nodes.size { entering[node] >= 0 and leaving[node] >= 0 }
    invariant entering.sum() <= at * Int.max_value() and leaving.sum() <= at * Int.max_value()

    amount = amounts[at]
    if amount < 0 or (edge.capacity is some(most) and amount > most) { fail :outside_capacity(at) }
    leaving[edge.from] += amount
    entering[edge.to] += amount
  }

  var sent: i128 = 0
  for at, node in graph.nodes {
    invariant sent == range_list(0, at).sum(done => {
      if graph.nodes[done].role == :source {
        rules.outflow(graph, amounts, done) - rules.inflow(graph, amounts, done)
      } else {
        0
      }
    })

    invariant -entering[..at].sum() <= sent <= leaving[..at].sum()

    prove entering[..=at].sum() <= entering.sum() and leaving[..=at].sum() <= leaving.sum()
    if node.limit is some(most) and max(entering[at], leaving[at]) > most {
      fail :over_limit(names[at])
    }

    if node.role == :inner and entering[at] != leaving[at] { fail :unbalanced(names[at]) }
    if node.role == :source { sent += leaving[at] - entering[at] }
  }

  if sent != value { fail :wrong_value }
}

// Returns none if the cut has an unlimited edge, or a node with no limit.
pub fn cut_capacity(graph: Graph, marks: Marks) -> i128? {
  proved require rules.has_sizes(graph, marks)
  claim (result is not none) == rules.is_finite(graph, marks)
  claim if result is some(capacity) { capacity == rules.capacity_of(graph, marks) }

  var total: i128 = 0
  for at, edge in graph.edges {
    if marks.is_edge_cut[at] { total += try edge.capacity }
  }

  for at, node in graph.nodes {
    if marks.is_node_cut[at] { total += try node.limit }
  }

  total
}

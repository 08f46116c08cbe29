// What each pass leaves true of the nodes.
part of repair

// The amounts may break any capacity, limit or balance, but none is negative or on a circle.
pub spec fn can_mend(graph: Graph, amounts: [Int]) -> Bool {
  amounts.size == graph.edges.size
    and (every amount in amounts { amount >= 0 })
    and not rules.has_circle(graph, amounts)
}

// The totals are those of the amounts.
pub spec fn Traffic.adds_up(self, graph: Graph) -> Bool {
  @amounts.size == graph.edges.size
    and @entering.size == graph.nodes.size
    and @leaving.size == graph.nodes.size
    and (every amount in @amounts { amount >= 0 })
    and every node in 0..graph.nodes.size {
      0 <= @entering[node] == rules.inflow(graph, @amounts, node)
        and 0 <= @leaving[node] == rules.outflow(graph, @amounts, node)
    }
}

// No edge carries more than it did.
spec fn Traffic.is_within(self, before: Traffic, graph: Graph) -> Bool {
  @adds_up(graph)
    and before.amounts.size == @amounts.size
    and every at, amount in @amounts { amount <= before.amounts[at] }
}

spec fn Traffic.may_send(self, graph: Graph, node: Int) -> Bool {
  require @adds_up(graph), 0 <= node < graph.nodes.size

  rules.fits(@leaving[node], graph.nodes[node].limit)
    and if graph.nodes[node].role == :inner { @leaving[node] <= @entering[node] }
}

spec fn Traffic.may_receive(self, graph: Graph, node: Int) -> Bool {
  require @adds_up(graph), 0 <= node < graph.nodes.size

  rules.fits(@entering[node], graph.nodes[node].limit)
    and if graph.nodes[node].role == :inner { @entering[node] <= @leaving[node] }
}

proof fn empty_edges_add_nothing(graph: Graph, amounts: [Int], node: Int) {
  require amounts.size == graph.edges.size

  claim rules.outflow(graph, amounts, node) <= 0
    or any at, edge in graph.edges { edge.from == node and amounts[at] > 0 }
  claim rules.inflow(graph, amounts, node) <= 0
    or any at, edge in graph.edges { edge.to == node and amounts[at] > 0 }
}

// Why a valid flow on the graph's edges gives a valid flow on the split nodes' links.
part of flows

// The flows are the edges' amounts, and then what passes through each limited node.
spec fn Split.are_flows_for(self, amounts: [Int], flows: [Int]) -> Bool {
  amounts.size <= @links.size
    and flows.size == @links.size
    and flows[..amounts.size] == amounts
    and every at in amounts.size..@links.size {
      flows[at] == min(
        max(
          -dinic.net_outflow(@links[..amounts.size], amounts, @links[at].from),
          dinic.net_outflow(@links[..amounts.size], amounts, @links[at].to),
        ),
        @links[at].capacity,
      )
    }
}

// The edges only enter a limited node, and only leave its outlet.
proof fn edges_stop_at_a_limit(graph: Graph, split: Split, amounts: [Int], at: Int) {
  require split.stands_for(graph),
    amounts.size == graph.edges.size,
    amounts.size <= at < split.links.size
  require every amount in amounts { amount >= 0 }

  spec node = split.links[at].from
  claim 0
    <= rules.inflow(graph, amounts, node)
    == -dinic.net_outflow(split.links[..amounts.size], amounts, node)
  claim 0
    <= rules.outflow(graph, amounts, node)
    == dinic.net_outflow(split.links[..amounts.size], amounts, split.links[at].to)

  (count, outlet) = (amounts.size, split.links[at].to)
  prove node < graph.nodes.size <= outlet and split.outlets[node] == outlet
  split.at_a_node(graph, node)
  links = split.links[..count]
  (froms, tos) = (links.map(link => link.from), links.map(link => link.to))
  prove sums.total_at(froms, amounts, count, outlet) == rules.outflow(graph, amounts, node)
  prove sums.total_at(froms, amounts, count, node) == 0
  prove sums.total_at(tos, amounts, count, outlet) == 0
  unfold dinic.net_outflow(links, amounts, outlet)
}

proof fn a_split_node_balances(
  graph: Graph,
  split: Split,
  amounts: [Int],
  flows: [Int],
  node: Int,
) {
  require split.stands_for(graph), split.are_flows_for(amounts, flows), 0 <= node < graph.nodes.size
  require rules.is_flow(graph, amounts), rules.is_one_way(graph, amounts)

  spec outlet = split.outlets[node]
  claim if split.roles[node] == :inner { dinic.net_outflow(split.links, flows, node) == 0 }
  claim if split.roles[outlet] == :inner { dinic.net_outflow(split.links, flows, outlet) == 0 }

  flow_passes_through(graph, split, flows, node)
  if graph.nodes[node].limit is not none {
    edges_stop_at_a_limit(graph, split, amounts, split.limit_link(graph, node))
  }
}

proof fn a_flow_on_edges_is_a_flow_on_links(
  graph: Graph,
  split: Split,
  amounts: [Int],
  flows: [Int],
) {
  require split.stands_for(graph), split.are_flows_for(amounts, flows)
  require rules.is_flow(graph, amounts), rules.is_one_way(graph, amounts)
  require every amount in amounts { amount <= Int.max_value() }

  claim dinic.is_flow(split.roles, split.links, flows)
  claim dinic.value_of(split.roles, split.links, flows) == rules.value_of(graph, amounts)

  limits = split.links[graph.edges.size..]
  prove every at, link in split.links {
    0 <= flows[at] <= link.capacity
      and if split.roles[link.to] == :source or split.roles[link.from] == :sink { flows[at] == 0 }
  }

  prove every node, role in split.roles {
    if role == :inner { dinic.net_outflow(split.links, flows, node) == 0 }
  } by {
    owner = if node < graph.nodes.size { node } else { limits[node - graph.nodes.size].from }
    a_split_node_balances(graph, split, amounts, flows, owner)
  }

  a_flow_on_links_is_a_flow_on_edges(graph, split, flows)
}

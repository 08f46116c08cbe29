// Why a valid flow with no circle on the graph's edges gives one on the split nodes' links.
part of flows

// The flows are the edges' amounts, and then what passes through each limited node.
spec fn Split.are_flows_for(self, graph: Graph, amounts: [Int], flows: [Int]) -> Bool {
  graph.edges.size == amounts.size <= @links.size
    and flows.size == @links.size
    and flows[..amounts.size] == amounts
    and every at in amounts.size..@links.size {
      flows[at] == max(
        rules.inflow(graph, amounts, @links[at].from),
        rules.outflow(graph, amounts, @links[at].from),
      )
    }
}

proof fn a_split_node_balances(
  graph: Graph,
  split: Split,
  amounts: [Int],
  flows: [Int],
  node: Int,
) {
  require split.stands_for(graph),
    split.are_flows_for(graph, amounts, flows),
    0 <= node < graph.nodes.size
  require rules.is_flow(graph, amounts), rules.is_one_way(graph, amounts)

  spec outlet = split.outlets[node]
  claim if split.roles[node] == :inner { dinic.net_outflow(split.links, flows, node) == 0 }
  claim if split.roles[outlet] == :inner { dinic.net_outflow(split.links, flows, outlet) == 0 }

  flow_passes_through(graph, split, flows, node)
  split.at_a_node(graph, node)
}

proof fn a_flow_on_edges_is_a_flow_on_links(
  graph: Graph,
  split: Split,
  amounts: [Int],
  flows: [Int],
) {
  require split.stands_for(graph), split.are_flows_for(graph, amounts, flows)
  require rules.is_flow(graph, amounts), rules.is_one_way(graph, amounts)
  require every amount in amounts { amount <= Int.max_value() }

  claim dinic.is_flow(split.roles, split.links, flows)
  claim dinic.value_of(split.roles, split.links, flows) == rules.value_of(graph, amounts)

  limits = split.links[graph.edges.size..]

  prove every node, role in split.roles {
    if role == :inner { dinic.net_outflow(split.links, flows, node) == 0 }
  } by {
    owner = if node < graph.nodes.size { node } else { limits[node - graph.nodes.size].from }
    a_split_node_balances(graph, split, amounts, flows, owner)
  }

  a_flow_on_links_is_a_flow_on_edges(graph, split, flows)
}

// A limited node's outlet goes just below the node itself.
proof fn the_links_run_downhill(graph: Graph, split: Split, amounts: [Int], flows: [Int]) {
  require split.stands_for(graph), split.are_flows_for(graph, amounts, flows)
  require not rules.has_circle(graph, amounts)

  claim dinic.has_heights(split.roles, split.links, flows)

  rules.a_flow_with_no_circle_runs_downhill(graph, amounts)
  heights = rules.heights_of(graph, amounts)
  (count, limits) = (graph.nodes.size, split.links[graph.edges.size..])
  of_node = range_list(0, split.roles.size).map(node => {
    if node < count { 2 * heights[node] + 1 } else { 2 * heights[limits[node - count].from] }
  })

  prove every node, outlet in split.outlets { of_node[outlet] >= 2 * heights[node] }
  dinic.these_are_heights(split.roles, split.links, flows, dinic.Heights { of_node })
}

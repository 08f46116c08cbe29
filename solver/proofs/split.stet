// Why a right outcome for the split nodes' links is a right answer for the graph.
part of flows

// The links are the graph's edges, and then its limits.
spec fn Split.stands_for(self, graph: Graph) -> Bool {
  @outlets.size == graph.nodes.size
    and graph.edges.size <= @links.size
    and has_helpers(graph, @roles, @links[graph.edges.size..], @outlets)
    and dinic.are_within(@links, @roles.size)
    and every at, edge in graph.edges {
      @links[at].from == @outlets[edge.from]
        and @links[at].to == edge.to
        and if edge.capacity is some(most) {
          @links[at].capacity == most
        } else {
          @links[at].capacity == dinic.unlimited
        }
    }
}

// Of the nodes that have an outlet so far, each that has a limit has a helper and a link of its
// own.
spec fn has_helpers(graph: Graph, roles: [dinic.Role], limits: [Link], outlets: [Size]) -> Bool {
  count = graph.nodes.size
  outlets.size <= count
    and roles.size == count + limits.size
    and (every at, link in limits {
      link.from < outlets.size and link.to == count + at and outlets[link.from] == link.to
    })
    and every at, outlet in outlets {
      if graph.nodes[at].limit is some(most) {
        count <= outlet < roles.size
          and limits[outlet - count].from == at
          and limits[outlet - count].capacity == most
          and if graph.nodes[at].role == :sink {
            roles[at] == :inner and roles[outlet] == :sink
          } else {
            roles[at] == graph.nodes[at].role and roles[outlet] == :inner
          }
      } else {
        outlet == at and roles[at] == graph.nodes[at].role
      }
    }
}

// The position of the link that has this node's limit, if it has one.
spec fn Split.limit_link(self, graph: Graph, node: Int) -> Int {
  require 0 <= node < @outlets.size

  graph.edges.size + @outlets[node] - graph.nodes.size
}

// The same facts about one node, and about one of the limits' links.
proof fn Split.at_a_node(self, graph: Graph, node: Int) {
  require @stands_for(graph), 0 <= node < graph.nodes.size

  claim if graph.nodes[node].limit is some(most) {
    graph.edges.size <= @limit_link(graph, node) < @links.size
      and @links[@limit_link(graph, node)].from == node
      and @links[@limit_link(graph, node)].to == @outlets[node]
      and @links[@limit_link(graph, node)].capacity == most
  }

  claim every other, outlet in @outlets {
    if outlet == @outlets[node] or outlet == node { other == node }
  }

  claim every at in graph.edges.size..@links.size {
    @links[at].from < graph.nodes.size
      and @links[at].to >= graph.nodes.size
      and if @links[at].from == node or @links[at].to == @outlets[node] {
        at == @limit_link(graph, node)
      }
  }
}

// An edge's flow enters the node itself and leaves its outlet, with the limit's link in between.
proof fn flow_passes_through(graph: Graph, split: Split, flows: [Int], node: Int) {
  require split.stands_for(graph), flows.size == split.links.size, 0 <= node < graph.nodes.size

  spec entering = rules.inflow(graph, flows[..graph.edges.size], node)
  spec leaving = rules.outflow(graph, flows[..graph.edges.size], node)
  claim if graph.nodes[node].limit is none {
    dinic.net_outflow(split.links, flows, node) == leaving - entering
  } else {
    dinic.net_outflow(split.links, flows, node) == flows[split.limit_link(graph, node)] - entering
      and dinic.net_outflow(split.links, flows, split.outlets[node])
        == leaving - flows[split.limit_link(graph, node)]
  }

  split.at_a_node(graph, node)
  (froms, tos) = (split.links.map(link => link.from), split.links.map(link => link.to))
  (edges, outlet, only) = (graph.edges.size, split.outlets[node], split.limit_link(graph, node))
  sums.total_with_one_more(froms, flows, edges, flows.size, only, node)
  sums.total_with_one_more(tos, flows, edges, flows.size, only, node)
  sums.total_with_one_more(froms, flows, edges, flows.size, only, outlet)
  sums.total_with_one_more(tos, flows, edges, flows.size, only, outlet)
  prove sums.total_at(tos, flows, edges, node) == entering
  prove sums.total_at(froms, flows, edges, outlet) == leaving
  prove if outlet != node { sums.total_at(froms, flows, edges, node) == 0 }
  prove if outlet != node { sums.total_at(tos, flows, edges, outlet) == 0 }
  unfold dinic.net_outflow(split.links, flows, node)
  unfold dinic.net_outflow(split.links, flows, outlet)
}

proof fn a_node_keeps_its_rules(graph: Graph, split: Split, flows: [Int], node: Int) {
  require split.stands_for(graph),
    dinic.is_flow(split.roles, split.links, flows),
    0 <= node < graph.nodes.size

  spec entering = rules.inflow(graph, flows[..graph.edges.size], node)
  spec leaving = rules.outflow(graph, flows[..graph.edges.size], node)
  claim rules.fits(entering, graph.nodes[node].limit)
    and rules.fits(leaving, graph.nodes[node].limit)
  claim if graph.nodes[node].role == :inner { entering == leaving }
  claim if graph.nodes[node].role == :source {
    dinic.net_outflow(split.links, flows, node) == leaving - entering
  }

  flow_passes_through(graph, split, flows, node)
}

proof fn a_flow_on_links_is_a_flow_on_edges(graph: Graph, split: Split, flows: [Int]) {
  require split.stands_for(graph), dinic.is_flow(split.roles, split.links, flows)

  spec amounts = flows[..graph.edges.size]
  claim rules.is_flow(graph, amounts) and rules.is_one_way(graph, amounts)
  claim rules.value_of(graph, amounts) == dinic.value_of(split.roles, split.links, flows)

  prove every at, node in graph.nodes {
    rules.fits(rules.inflow(graph, amounts, at), node.limit)
      and rules.fits(rules.outflow(graph, amounts, at), node.limit)
      and (if node.role == :inner {
        rules.inflow(graph, amounts, at) == rules.outflow(graph, amounts, at)
      })
      and if node.role == :source {
        dinic.net_outflow(split.links, flows, at)
          == rules.outflow(graph, amounts, at) - rules.inflow(graph, amounts, at)
      }
  } by {
    a_node_keeps_its_rules(graph, split, flows, at)
  }

  prove every helper in graph.nodes.size..split.roles.size { split.roles[helper] != :source } by {
    prove split.outlets[split.links[graph.edges.size..][helper - graph.nodes.size].from] == helper
  }

  range_list_join(0, graph.nodes.size, split.roles.size)
  prove rules.value_of(graph, amounts)
    == range_list(0, graph.nodes.size).sum(node => if split.roles[node] == :source {
      dinic.net_outflow(split.links, flows, node)
    } else {
      0
    })
}

// The links that leave a side are some of the edges, and the limits of some of the nodes.
proof fn capacity_by_edge_and_node(graph: Graph, split: Split, side: [Bool]) {
  require split.stands_for(graph), side.size == split.roles.size

  claim dinic.capacity_of(split.links, side)
    == range_list(0, graph.edges.size)
        .sum(at => if dinic.leaves(split.links[at], side) { split.links[at].capacity } else { 0 })
      + range_list(0, graph.nodes.size).sum(at => if side[at] and not side[split.outlets[at]] {
        graph.nodes[at].limit else 0
      } else {
        0
      })

  limits = split.links[graph.edges.size..]
  owners = limits.map(link => link.from)
  amounts = limits.map(link => if dinic.leaves(link, side) { Int(link.capacity) } else { 0 })
  sums.sum_by_node(owners, amounts, limits.size, graph.nodes.map(_ => true))
  prove every at, node in graph.nodes {
    sums.total_at(owners, amounts, limits.size, at)
      == if side[at] and not side[split.outlets[at]] { node.limit else 0 } else { 0 }
  } by {
    sums.total_with_one_more(
      owners,
      amounts,
      0,
      limits.size,
      split.outlets[at] - graph.nodes.size,
      at,
    )
  }

  prove amounts.sum()
    == range_list(0, graph.nodes.size).sum(at => if side[at] and not side[split.outlets[at]] {
      graph.nodes[at].limit else 0
    } else {
      0
    })

  prove dinic.capacity_of(split.links, side)
    == split.links[..graph.edges.size].sum(link => if dinic.leaves(link, side) {
      link.capacity
    } else {
      0
    }) + amounts.sum()
}

// The source side that a cut of the graph leaves among the split nodes. A removed node is in it,
// and its helper isn't.
spec fn Split.side_of(self, graph: Graph, marks: Marks) -> [Bool] {
  require @stands_for(graph), rules.has_sizes(graph, marks)

  range_list(0, graph.nodes.size)
      .map(node => rules.is_reached(graph, marks, node) or marks.is_node_cut[node])
    + @links[graph.edges.size..].map(link => rules.is_reached(graph, marks, link.from))
}

proof fn a_cut_has_a_side(graph: Graph, split: Split, marks: Marks) {
  require split.stands_for(graph), rules.is_cut(graph, marks)

  spec side = split.side_of(graph, marks)
  claim dinic.is_side(split.roles, side)
  claim every node, outlet in split.outlets { side[outlet] == rules.is_reached(graph, marks, node) }
  claim dinic.capacity_of(split.links, side) <= rules.capacity_of(graph, marks)

  prove every node in 0..graph.nodes.size {
    if graph.nodes[node].role == :source { side[node] }
  }

  prove every at in 0..graph.edges.size {
    if dinic.leaves(split.links[at], side) { marks.is_edge_cut[at] }
  } by {
    if rules.is_open(graph, marks, at) { rules.an_open_edge_leads_on(graph, marks, at) }
  }

  capacity_by_edge_and_node(graph, split, side)
}

proof fn wide_links_are_wide_cuts(graph: Graph, split: Split) {
  require split.stands_for(graph), dinic.is_too_wide(split.roles, split.links)

  claim rules.is_too_wide(graph)

  prove every marks: Marks {
    if rules.is_cut(graph, marks) { rules.capacity_of(graph, marks) > Int.max_value() }
  } by {
    a_cut_has_a_side(graph, split, marks)
  }
}

// The marks are on the edges and limits whose links leave the side.
spec fn Split.is_marked(self, graph: Graph, side: [Bool], marks: Marks) -> Bool {
  require @stands_for(graph), side.size == @roles.size

  rules.has_sizes(graph, marks)
    and (every at, is_cut in marks.is_edge_cut { is_cut == dinic.leaves(@links[at], side) })
    and every node, is_cut in marks.is_node_cut {
      is_cut == (side[node] and not side[@outlets[node]])
    }
}

proof fn a_side_has_a_cut(graph: Graph, split: Split, side: [Bool], marks: Marks) {
  require split.stands_for(graph),
    dinic.is_side(split.roles, side),
    split.is_marked(graph, side, marks)
  require every at, edge in graph.edges {
    if marks.is_edge_cut[at] { edge.capacity is not none }
  }

  claim rules.is_cut(graph, marks)
    and rules.capacity_of(graph, marks) == dinic.capacity_of(split.links, side)
  claim every node, outlet in split.outlets {
    if rules.is_reached(graph, marks, node) { side[node] and side[outlet] }
  }

  inside = range_list(0, graph.nodes.size).map(node => side[node] and side[split.outlets[node]])
  prove rules.is_sealed(graph, marks, inside)
  prove every node, outlet in split.outlets {
    if rules.is_reached(graph, marks, node) { side[node] and side[outlet] }
  } by {
    rules.nothing_outside_is_reached(graph, marks, inside, node)
  }

  capacity_by_edge_and_node(graph, split, side)
}

proof fn a_right_outcome_is_a_right_answer(
  graph: Graph,
  split: Split,
  outcome: dinic.Outcome,
  answer: Answer,
) {
  require split.stands_for(graph),
    outcome.is_right(split.roles, split.links),
    split.is_marked(graph, outcome.is_reached, answer.cut)
  require answer.value == outcome.value, answer.amounts == outcome.flows[..graph.edges.size]

  claim is_maximum(graph, answer)

  a_flow_on_links_is_a_flow_on_edges(graph, split, outcome.flows)

  // A link in the cut is full, and an unlimited one never is.
  prove every at, edge in graph.edges {
    if answer.cut.is_edge_cut[at] {
      outcome.flows[at] == split.links[at].capacity and edge.capacity is not none
    }
  }

  a_side_has_a_cut(graph, split, outcome.is_reached, answer.cut)
  prove every other: Marks {
    if rules.is_cut(graph, other) and rules.capacity_of(graph, other) <= answer.value {
      every node in 0..graph.nodes.size {
        if rules.is_reached(graph, answer.cut, node) { rules.is_reached(graph, other, node) }
      }
    }
  } by {
    a_cut_has_a_side(graph, split, other)
  }

  the_smallest_side_has_a_tight_cut(graph, split, outcome, answer.cut)
}

proof fn the_smallest_side_has_a_tight_cut(
  graph: Graph,
  split: Split,
  outcome: dinic.Outcome,
  marks: Marks,
) {
  require split.stands_for(graph), outcome.is_right(split.roles, split.links)
  require split.is_marked(graph, outcome.is_reached, marks), rules.is_finite(graph, marks)

  claim rules.is_tight(graph, marks)

  side = outcome.is_reached
  a_side_has_a_cut(graph, split, side, marks)
  a_cut_has_a_side(graph, split, marks)

  // The side is the smallest, so it has no more than its own cut encloses.
  prove every node, outlet in split.outlets {
    side[node] == rules.is_enclosed(graph, marks, node)
      and side[outlet] == rules.is_reached(graph, marks, node)
  }

  prove every other: Marks {
    if rules.is_cut(graph, other) and rules.capacity_of(graph, other) <= outcome.value {
      every node in 0..graph.nodes.size {
        if side[node] { rules.is_enclosed(graph, other, node) }
      }
    }
  } by {
    a_cut_has_a_side(graph, split, other)
  }
}

// Turns a network into the plain links that Dinic's algorithm takes, and reads the answer back.
part proofs/restart, proofs/split

import ./circles
import ./counting { Work }
import ./dinic { Link }
import ./numbered { Answer, Graph, Marks }
import ./parts
import ./repair
import ./rules
import ./sums

// Returns a maximum flow and a minimum cut, or none if their value doesn't fit in an Int. The flow
// has to have a bound, since a search that can't end in an answer could still take very long. If
// the graph was solved before it was changed, `last` has what its edges carried.
pub fn solve(graph: Graph, last: [Int]?, edit work: Work) -> Answer? {
  proved require rules.has_a_cut(graph)
  proved require if last is some(amounts) { repair.can_mend(graph, amounts) }
  claim if result is some(answer) { is_right(graph, answer) } else { rules.is_too_wide(graph) }
  claim if result is some(answer)
      and last is some(amounts)
      and rules.is_flow(graph, amounts)
      and rules.is_one_way(graph, amounts)
      and rules.value_of(graph, amounts) == answer.value {
    answer.amounts == amounts
  }

  claim work.since(old work)
    <= 500 * (graph.nodes.size + 1) * (graph.nodes.size + 1) * (rules.link_count(graph) + 1)
  claim never panics
  claim terminates

  split = split_limited_nodes(graph)
  start = if last is some(amounts) { split.start_from(graph, amounts, edit work) } else { none }
  outcome = parts.solve(split.roles, split.links, start, edit work) else {
    proof wide_links_are_wide_cuts(graph, split)
    return none
  }

  answer_of(graph, split, outcome, edit work)
}

// Returns a flow on the links, made of as much of the last amounts as the repair keeps.
fn Split.start_from(self, graph: Graph, last: [Int], edit work: Work) -> List<Int> {
  proved require @stands_for(graph), repair.can_mend(graph, last)
  claim dinic.is_flow(@roles, @links, result) and dinic.has_heights(@roles, @links, result)
  claim if rules.is_flow(graph, last) and rules.is_one_way(graph, last) {
    result[..last.size] == last
      and dinic.value_of(@roles, @links, result) == rules.value_of(graph, last)
  }

  claim work.since(old work) <= 6 * (graph.nodes.size + graph.edges.size)
  claim never panics
  claim terminates

  traffic = repair.mend(graph, last, edit work)
  spec mended = traffic.amounts
  start = @flows_for(take traffic, proof_only(graph))
  proof a_flow_on_edges_is_a_flow_on_links(graph, self, mended, start)

  // The repair only takes flow away, so it makes no circle.
  proof rules.a_circle_was_there_before(graph, last, graph, mended)
  proof the_links_run_downhill(graph, self, mended, start)
  start
}

// The edges' amounts, and then one for each limit's link. That's what enters its node or what
// leaves it, whichever is more.
fn Split.flows_for(self, take traffic: repair.Traffic, graph: ProofOnly<Graph>) -> List<Int> {
  proved require @stands_for(graph), traffic.adds_up(graph), rules.is_flow(graph, traffic.amounts)
  claim @are_flows_for(graph, (old traffic).amounts, result)
  claim never panics

  var flows = take traffic.amounts
  flows.append(@links[flows.size..].map(link => {
    Int(max(traffic.entering[link.from], traffic.leaving[link.from]))
  }))

  flows
}

fn answer_of(graph: Graph, split: Split, take outcome: dinic.Outcome, edit work: Work) -> Answer {
  proved require split.stands_for(graph), outcome.is_right(split.roles, split.links)
  spec amounts = (old outcome).flows[..graph.edges.size]
  claim is_right(graph, result) and result.value == (old outcome).value
  claim if not rules.has_circle(graph, amounts) { result.amounts == amounts }
  claim work.since(old work) <= 3 * (graph.nodes.size + 1) * (graph.edges.size + 1)
  claim never panics
  claim terminates

  is_reached = outcome.is_reached
  cut = Marks {
    is_edge_cut: split.links[..graph.edges.size].map(link => {
      is_reached[link.from] and not is_reached[link.to]
    }),
    is_node_cut: List.filled_by(graph.nodes.size, node => {
      is_reached[node] and not is_reached[split.outlets[node]]
    }),
  }

  var answer = Answer { value: outcome.value, amounts: take outcome.flows, cut }
  answer.amounts.truncate(graph.edges.size)
  proof a_right_outcome_is_a_right_answer(graph, split, old outcome, answer)
  order = circles.remove(graph, edit answer.amounts, edit work)
  proof circles.draining_keeps_a_flow(graph, amounts, answer.amounts)
  proof rules.no_circle_runs_downhill(graph, answer.amounts, order.heights)
  prove every at, amount in answer.amounts { amount <= answer.value } by {
    rules.no_edge_exceeds_the_value(graph, answer.amounts, order.heights, at)
  }

  answer
}

// It's a maximum, and none of it goes round in a circle.
pub spec fn is_right(graph: Graph, answer: Answer) -> Bool {
  is_maximum(graph, answer)
    and not rules.has_circle(graph, answer.amounts)
    and every amount in answer.amounts { amount <= answer.value }
}

// The flow is valid, and the cut's capacity is its value. No other such cut is nearer to the
// sources.
spec fn is_maximum(graph: Graph, answer: Answer) -> Bool {
  rules.is_flow(graph, answer.amounts)
    and rules.is_one_way(graph, answer.amounts)
    and rules.value_of(graph, answer.amounts) == answer.value
    and rules.is_cut(graph, answer.cut)
    and rules.capacity_of(graph, answer.cut) == answer.value
    and rules.is_nearest(graph, answer.cut)
    and rules.is_tight(graph, answer.cut)
}

// Edges enter node n at n, and leave it from `outlets[n]`. If the node has a limit, its outlet is a
// helper node, with the limit on a link between the two. Otherwise it's n itself. The helpers and
// their links come after the graph's own nodes and edges.
type Split { roles: List<dinic.Role>, links: List<Link>, outlets: List<Size> }

fn split_limited_nodes(graph: Graph) -> Split {
  claim result.stands_for(graph)
  claim result.links.size == rules.link_count(graph) and result.roles.size <= 2 * graph.nodes.size

  var roles = graph.nodes.map(node => node.role), outlets = List<Size>(), limits = List<Link>()
  for at, node in graph.nodes {
    invariant outlets.size == at and has_helpers(graph, roles, limits, outlets)
    invariant every later in at..graph.nodes.size { roles[later] == graph.nodes[later].role }

    limit = node.limit else {
      outlets.push(at)
      continue
    }

    outlets.push(roles.size)
    limits.push(Link { from: at, to: roles.size, capacity: u64(limit) })

    // A source starts before its limit and a sink ends after it, so the limit holds for them too.
    if node.role == :sink {
      roles[at] = :inner
      roles.push(:sink)
    } else {
      roles.push(:inner)
    }
  }

  var links = graph.edges.map(edge => {
    capacity = if edge.capacity is some(most) { u64(most) } else { dinic.unlimited }
    Link { from: outlets[edge.from], to: edge.to, capacity }
  })

  links.append(limits)
  Split { roles, links, outlets }
}

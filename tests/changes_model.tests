// Gives random batches to a solved network, and makes the same changes to plain lists, from which a
// network is built and solved afresh.
import maxflow {
  Change, ChangeError, Cut, Edge, Flow, Limit, Mistake, Role, SolveError, Solved, unlimited,
}
import random
import /test/support/shapes { join }
import ./helpers { most }
import ./network_model { Case, larger_case, random_case }

// Makes one change to the lists, or says what's wrong with it.
fn make(edit case: Case, change: Change<Int>) -> Mistake? {
  match change {
    :set_capacity(at, capacity) => {
      if case.edges.get(at) is none { return :unknown_edge }
      if (capacity else 0) < 0 { return :negative_capacity }
      case.edges[at].capacity = capacity
    }
    :add_edge(edge) => {
      if (edge.capacity else 0) < 0 { return :negative_capacity }
      case.edges.push(edge)
      case.nodes.push_unique(edge.from)
      case.nodes.push_unique(edge.to)
    }
    :set_limit(node, limit) => {
      if (limit else 0) < 0 { return :negative_limit }
      case.limits.retain(other => other.node != node)
      if limit is some(capacity) { case.limits.push(Limit { node, capacity }) }
      case.nodes.push_unique(node)
    }
    :set_role(node, role) => {
      case.sources.retain(other => other != node)
      case.sinks.retain(other => other != node)
      if role == :source { case.sources.push(node) }
      if role == :sink { case.sinks.push(node) }
      case.nodes.push_unique(node)
    }
  }

  none
}

fn changed(take case: Case, batch: [Change<Int>]) -> Case {
  for position, change in batch {
    if make(edit case, change) is some(mistake) { fail ChangeError { position, mistake } }
  }

  case
}

// A new node can fall before, among or after the others.
fn random_node(case: Case, edit rng: random.Rng) -> Int {
  if rng.chance(0.1) { rng.between(-60, 80) } else { case.nodes[rng.below(case.nodes.size)] }
}

fn random_change(case: Case, is_huge: Bool, edit rng: random.Rng) -> Change<Int> {
  capacity: Int? = match rng.below(50) {
    0 => -1
    1..=8 => unlimited
    9..=16 => 0
    17..=40 if is_huge => [most / 2, most - 1, most][rng.below(3)]
    else => rng.between(1, 9)
  }

  node = random_node(case, edit rng)
  match rng.below(5) {
    0 | 1 => :set_capacity(rng.between(0, case.edges.size), capacity)
    2 => :add_edge(Edge { from: node, to: random_node(case, edit rng), capacity })
    3 => :set_limit(node, capacity)
    else => :set_role(node, Role.all[rng.below(3)])
  }
}

fn is_one_way(case: Case, flow: Flow) -> Bool {
  every at, edge in case.edges {
    flow.amounts[at] == 0 or not (case.sources.has(edge.to) or case.sinks.has(edge.from))
  }
}

fn refusal(solved: Solved<Int>, batch: [Change<Int>]) -> Text? {
  _ = solved.after(batch) catch e { return "{e}" }
  none
}

// Gives the batch to both, and goes on from it unless it fails.
fn compare(edit case: Case, edit solved: Solved<Int>, batch: [Change<Int>]) {
  fresh = changed(case, batch).network().solve() catch e {
    expect refusal(solved, batch) == "{e}"
    expect solved.after([]).solution == solved.solution
    return
  }

  last = solved.solution
  case = changed(case, batch)
  solved = solved.after(batch)
  (flow, cut, side) = (solved.solution.flow, solved.solution.cut, solved.solution.source_side)
  expect flow.value == fresh.flow.value and cut == fresh.cut and side == fresh.source_side
  expect case.is_flow(flow) and is_one_way(case, flow) and case.only_delivers(flow)
  expect solved.network.check(flow, cut) succeeds
  expect solved.network.check(fresh.flow, cut) succeeds
  expect solved.joined == side.filter(node => not last.source_side.has(node))
  expect solved.left == last.source_side.filter(node => not side.has(node))

  var kept = Flow { value: flow.value, amounts: last.flow.amounts }
  kept.amounts.grow_to(case.edges.size, 0)
  if case.is_flow(kept) and is_one_way(case, kept) { expect flow == kept }

  for node in case.nodes.filter(node => not case.mentions(node)) {
    expect solved.network.check(flow, Cut { edges: [], nodes: [node] }) fails :unknown_node(_)
  }
}

test "after any run of batches, the answer is that of solving afresh" (seed: u64) {
  var rng = random.new(seed)
  var case = if rng.chance(0.7) { random_case(edit rng) } else { larger_case(edit rng) }
  var solved = Solved.new(case.network()) catch SolveError(_) { return }
  is_huge = rng.chance(0.3)
  for _ in 0..20 {
    batch = List.filled_by(rng.below(6), _ => random_change(case, is_huge, edit rng))
    compare(edit case, edit solved, batch)
  }
}

// A grid of two-way pipes, with two sources and two sinks anywhere in it.
fn town(side: Int, edit rng: random.Rng) -> Case {
  var nodes = List.filled_by(side * side, node => node), edges = List<Edge<Int>>()
  for node in nodes {
    for other in [node - side, if node % side > 0 { node - 1 } else { -1 }] {
      if other >= 0 { join(edit edges, node, other, rng.between(1, 9)) }
    }
  }

  rng.shuffle(edit nodes)
  Case { edges, sources: nodes[..2], sinks: nodes[2..4], limits: [], nodes }
}

test "after pipes are closed and reopened, a town with every source shut is dry" (seed: u64) {
  var rng = random.new(seed)
  var case = town(5, edit rng)
  var solved = Solved.new(case.network())
  for _ in 0..8 {
    pipe = 2 * rng.below(case.edges.size / 2)
    for capacity in [some(0), case.edges[pipe].capacity] {
      batch: List<Change<Int>> = [:set_capacity(pipe, capacity), :set_capacity(pipe + 1, capacity)]
      compare(edit case, edit solved, batch)
    }
  }

  shut = solved.after(case.sources.map(source => Change<Int>.set_limit(source, 0)))
  expect shut.solution.flow == Flow { value: 0, amounts: List.filled(case.edges.size, 0) }
}

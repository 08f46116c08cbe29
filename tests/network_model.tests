// Compares the package with the spec's own words, by trying every cut of a small network.
import maxflow { Cut, Edge, Flow, Limit, Network, unlimited }
import random

const most = Int.max_value()

data Case {
  nodes: List<Int>,
  edges: List<Edge<Int>>,
  sources: List<Int>,
  sinks: List<Int>,
  limits: List<Limit<Int>>,
}

// A quarter of the cases have capacities that are large enough to overflow.
fn random_case(edit rng: random.Rng) -> Case {
  var nodes: List<Int> = [-7, 0, 1, 5, 40]
  rng.shuffle(edit nodes)
  sizes = if rng.chance(0.25) { [0, 1, most / 2, most - 1, most] } else { [0, 1, 2, 3, 5] }
  Case {
    nodes,
    edges: List.filled_by(rng.between(3, 7), _ => Edge {
      from: nodes[rng.below(4)],
      to: nodes[rng.between(1, 4)],
      capacity: if rng.chance(0.15) { unlimited } else { sizes[rng.below(5)] },
    }),
    sources: nodes[..rng.between(1, 2)],
    sinks: nodes[rng.between(3, 4)..],
    limits: rng.sample(nodes, rng.below(3))
      .map(node => Limit { node, capacity: sizes[rng.below(5)] }),
  }
}

fn Case.network(self) -> Network<Int> { Network.new(@edges, @sources, @sinks, @limits) }

fn Case.is_flow(self, flow: Flow) -> Bool {
  var sent: i128 = 0
  for at, edge in @edges {
    if not 0 <= flow.amounts[at] <= (edge.capacity else most) { return false }
  }

  for node in @nodes {
    var entering: i128 = 0, leaving: i128 = 0
    for at, edge in @edges {
      if edge.to == node { entering += flow.amounts[at] }
      if edge.from == node { leaving += flow.amounts[at] }
    }

    if @limits.any(limit => limit.node == node and max(entering, leaving) > limit.capacity) {
      return false
    }

    if @sources.has(node) {
      sent += leaving - entering
    } else if not @sinks.has(node) and entering != leaving {
      return false
    }
  }

  sent == flow.value
}

fn Case.reached_without(self, cut: Cut<Int>) -> List<Int> {
  var reached = @sources.filter(node => not cut.nodes.has(node))
  for _ in @nodes {
    for at, edge in @edges {
      if reached.has(edge.from) and not cut.edges.has(at) and not cut.nodes.has(edge.to) {
        reached.push_unique(edge.to)
      }
    }
  }

  reached.sorted()
}

fn Case.separates(self, cut: Cut<Int>) -> Bool {
  not @reached_without(cut).any(node => @sinks.has(node))
}

fn Case.capacity(self, cut: Cut<Int>) -> i128? {
  var total: i128 = 0
  for at in cut.edges { total += try @edges[at].capacity }
  for node in cut.nodes {
    total += (try @limits.first_where(limit => limit.node == node)).capacity
  }

  total
}

// Every set of edges that have a capacity and nodes that have a limit.
fn Case.removals(self) -> List<Cut<Int>> {
  var cuts: List<Cut<Int>> = [Cut { edges: [], nodes: [] }]
  for at, edge in @edges {
    if edge.capacity is none { continue }
    cuts.append(cuts.map(cut => Cut { ..cut, edges: cut.edges + [at] }))
  }

  for limit in @limits {
    cuts.append(cuts.map(cut => Cut { ..cut, nodes: cut.nodes + [limit.node] }))
  }

  cuts
}

fn Case.is_unlimited_path(self, path: [Int]) -> Bool {
  edges = path.map(at => @edges[at])
  stops = [edges[0].from] + edges.map(edge => edge.to)
  @sources.has(stops[0])
    and @sinks.has(stops[edges.size])
    and (every at, edge in edges { edge.from == stops[at] and edge.capacity is none })
    and not @limits.any(limit => stops.has(limit.node))
}

test "the flow is valid, and as large as the smallest of all cuts" (seed: u64) {
  var rng = random.new(seed)
  case = random_case(edit rng)
  cuts = case.removals().filter(cut => case.separates(cut))
  smallest = cuts.filter_map(cut => case.capacity(cut)).min()
  network = case.network()
  solution = network.solve() catch e {
    match e {
      :overflow => expect smallest is some(capacity) and capacity > most
      :unbounded(path) => expect smallest is none and case.is_unlimited_path(path)
    }

    return
  }

  expect smallest == i128(solution.flow.value)
  expect case.is_flow(solution.flow)
  expect case.separates(solution.cut) and case.capacity(solution.cut) == smallest
  expect solution.cut.edges.is_sorted() and solution.cut.nodes.is_sorted()
  expect solution.source_side == case.reached_without(solution.cut)
  for cut in cuts.filter(cut => case.capacity(cut) == smallest) {
    expect Set.of(case.reached_without(cut)).has_all(Set.of(solution.source_side))
  }
}

fn accepts(network: Network<Int>, flow: Flow, cut: Cut<Int>) -> Bool {
  network.check(flow, cut) catch _ { return false }
  true
}

test "the checker accepts exactly the valid flows and cuts of equal value" (seed: u64) {
  var rng = random.new(seed)
  case = random_case(edit rng)
  network = case.network()
  solution = network.solve() catch _ { return }
  for cut in case.removals() {
    is_minimum = case.separates(cut) and case.capacity(cut) == i128(solution.flow.value)
    expect accepts(network, solution.flow, cut) == is_minimum
  }

  for _ in 0..50 {
    var flow = copy solution.flow
    for _ in 0..rng.between(1, 3) {
      flow.amounts[rng.below(case.edges.size)] = rng.between(-1, 5)
    }

    expect accepts(network, flow, solution.cut) == case.is_flow(flow)
  }
}

// Compares the package with the spec's own words, by trying every cut of a small network, and with
// a textbook solver on larger ones.
import maxflow { Cut, Edge, Flaw, Flow, Limit, Network, unlimited }
import random
import ./helpers { most }

pub data Case {
  nodes: List<Int>,
  edges: List<Edge<Int>>,
  sources: List<Int>,
  sinks: List<Int>,
  limits: List<Limit<Int>>,
}

// A quarter of the cases have capacities that are large enough to overflow.
pub fn random_case(edit rng: random.Rng) -> Case {
  var nodes: List<Int> = [-7, 0, 1, 5, 40]
  rng.shuffle(edit nodes)
  sizes = if rng.chance(0.25) { [0, 1, most / 2, most - 1, most] } else { [0, 1, 2, 3, 5] }
  Case {
    nodes,
    edges: List.filled_by(rng.between(3, 7), _ => Edge {
      from: nodes[rng.below(4)],
      to: nodes[rng.between(1, 4)],
      capacity: if rng.chance(0.15) { unlimited } else { sizes[rng.below(5)] },
    }),
    sources: nodes[..rng.between(1, 2)],
    sinks: nodes[rng.between(3, 4)..],
    limits: rng.sample(nodes, rng.below(3))
      .map(node => Limit { node, capacity: sizes[rng.below(5)] }),
  }
}

pub fn Case.network(self) -> Network<Int> { Network.new(@edges, @sources, @sinks, @limits) }

// What enters a node, and what leaves it.
fn Case.traffic(self, flow: Flow, node: Int) -> (i128, i128) {
  var entering: i128 = 0, leaving: i128 = 0
  for at, edge in @edges {
    if edge.to == node { entering += flow.amounts[at] }
    if edge.from == node { leaving += flow.amounts[at] }
  }

  (entering, leaving)
}

pub fn Case.is_flow(self, flow: Flow) -> Bool {
  var sent: i128 = 0
  for at, edge in @edges {
    if not 0 <= flow.amounts[at] <= (edge.capacity else most) { return false }
  }

  for node in @nodes {
    (entering, leaving) = @traffic(flow, node)
    if @limits.any(limit => limit.node == node and max(entering, leaving) > limit.capacity) {
      return false
    }

    if @sources.has(node) {
      sent += leaving - entering
    } else if not @sinks.has(node) and entering != leaving {
      return false
    }
  }

  sent == flow.value
}

// All that an edge carries is on its way from a source to a sink. So no edge that carries flow can
// be followed round to its own start, and each leads on to a sink from a node that a source feeds.
pub fn Case.only_delivers(self, flow: Flow) -> Bool {
  var onward = Map<Int, List<Int>>()
  for at, edge in @edges {
    if flow.amounts[at] > 0 { onward.get_or_insert(edge.from, []).push(edge.to) }
  }

  fed = downstream(onward, @sources)
  every at, edge in @edges {
    if flow.amounts[at] > 0 {
      ahead = downstream(onward, [edge.to])
      fed.has(edge.from) and not ahead.has(edge.from) and @sinks.any(sink => ahead.has(sink))
    }
  }
}

fn downstream(onward: Map<Int, List<Int>>, starts: [Int]) -> Set<Int> {
  var found = Set<Int>(), waiting = copy starts
  while waiting.pop() is some(node) {
    if found.has(node) { continue }
    found.add(node)
    if onward.get(node) is some(next) { waiting.extend(next) }
  }

  found
}

fn Case.reached_without(self, cut: Cut<Int>) -> List<Int> {
  var reached = @sources.filter(node => not cut.nodes.has(node))
  for _ in @nodes {
    for at, edge in @edges {
      if reached.has(edge.from) and not cut.edges.has(at) and not cut.nodes.has(edge.to) {
        reached.push_unique(edge.to)
      }
    }
  }

  reached.sorted()
}

fn Case.separates(self, cut: Cut<Int>) -> Bool {
  not @reached_without(cut).any(node => @sinks.has(node))
}

fn Case.limit_of(self, node: Int) -> Int? {
  @limits.filter(limit => limit.node == node).map(limit => limit.capacity).min()
}

fn Case.capacity(self, cut: Cut<Int>) -> i128? {
  var total: i128 = 0
  for at in cut.edges { total += try @edges[at].capacity }
  for node in cut.nodes { total += try @limit_of(node) }

  total
}

// Every set of edges that have a capacity and nodes that have a limit.
fn Case.removals(self) -> List<Cut<Int>> {
  var cuts: List<Cut<Int>> = [Cut { edges: [], nodes: [] }]
  for at, edge in @edges {
    if edge.capacity is none { continue }
    cuts.append(cuts.map(cut => Cut { ..cut, edges: cut.edges + [at] }))
  }

  for limit in @limits {
    cuts.append(cuts.map(cut => Cut { ..cut, nodes: cut.nodes + [limit.node] }))
  }

  cuts
}

fn Case.is_unlimited_path(self, path: [Int]) -> Bool {
  edges = path.map(at => @edges[at])
  stops = [edges[0].from] + edges.map(edge => edge.to)
  @sources.has(stops[0])
    and @sinks.has(stops[edges.size])
    and (every at, edge in edges { edge.from == stops[at] and edge.capacity is none })
    and not @limits.any(limit => stops.has(limit.node))
}

test "the flow is valid, and as large as the smallest of all cuts" (seed: u64) {
  var rng = random.new(seed)
  case = random_case(edit rng)
  cuts = case.removals().filter(cut => case.separates(cut))
  smallest = cuts.filter_map(cut => case.capacity(cut)).min()
  network = case.network()
  solution = network.solve() catch e {
    match e {
      :overflow => expect smallest is some(capacity) and capacity > most
      :unbounded(path) => expect smallest is none and case.is_unlimited_path(path)
    }

    return
  }

  expect smallest == i128(solution.flow.value)
  expect case.is_flow(solution.flow) and case.only_delivers(solution.flow)
  expect case.separates(solution.cut) and case.capacity(solution.cut) == smallest
  expect solution.cut.edges.is_sorted() and solution.cut.nodes.is_sorted()
  expect solution.source_side == case.reached_without(solution.cut)
  for cut in cuts.filter(cut => case.capacity(cut) == smallest) {
    expect Set.of(case.reached_without(cut)).has_all(Set.of(solution.source_side))
  }
}

fn accepts(network: Network<Int>, flow: Flow, cut: Cut<Int>) -> Bool {
  network.check(flow, cut) catch _ { return false }
  true
}

test "the checker accepts exactly the valid flows and cuts of equal value" (seed: u64) {
  var rng = random.new(seed)
  case = random_case(edit rng)
  network = case.network()
  solution = network.solve() catch _ { return }
  for cut in case.removals() {
    is_minimum = case.separates(cut) and case.capacity(cut) == i128(solution.flow.value)
    expect accepts(network, solution.flow, cut) == is_minimum
  }

  for _ in 0..50 {
    var flow = copy solution.flow
    for _ in 0..rng.between(1, 3) {
      flow.amounts[rng.below(case.edges.size)] = rng.between(-1, 5)
    }

    expect accepts(network, flow, solution.cut) == case.is_flow(flow)
  }
}

pub fn Case.mentions(self, node: Int) -> Bool {
  @edges.any(edge => edge.from == node or edge.to == node)
    or @sources.has(node)
    or @sinks.has(node)
    or @limit_of(node) is not none
}

fn Case.has_flaw(self, flow: Flow, cut: Cut<Int>, flaw: Flaw<Int>) -> Bool {
  match flaw {
    :wrong_amount_count => flow.amounts.size != @edges.size
    :outside_capacity(at) => not 0 <= flow.amounts[at] <= (@edges[at].capacity else most)
    :over_limit(node) => {
      (entering, leaving) = @traffic(flow, node)
      @limit_of(node) is some(limit) and max(entering, leaving) > limit
    }
    :unbalanced(node) => {
      (entering, leaving) = @traffic(flow, node)
      entering != leaving and not @sources.has(node) and not @sinks.has(node)
    }
    :wrong_value => {
      at_sources = @sources.map(node => @traffic(flow, node))
      at_sources.sum(((entering, leaving)) => leaving - entering) != flow.value
    }
    :unknown_edge(at) => cut.edges.has(at) and not 0 <= at < @edges.size
    :unknown_node(node) => cut.nodes.has(node) and not @mentions(node)
    :not_separated => not @separates(cut)
    :unequal_cut => @capacity(cut) != i128(flow.value)
  }
}

test "the flaw that the checker reports is really there" (seed: u64) {
  var rng = random.new(seed)
  case = random_case(edit rng)
  network = case.network()
  solution = network.solve() catch _ { return }
  for _ in 0..50 {
    var flow = copy solution.flow, cut = copy solution.cut
    for _ in 0..rng.between(1, 3) {
      match rng.below(6) {
        0 | 1 => flow.amounts[rng.below(case.edges.size)] = rng.between(-1, 5)
        2 => flow.value = rng.between(-1, 5)
        3 => cut.edges.push_unique(rng.between(-1, case.edges.size))
        4 => cut.nodes.push_unique(case.nodes[rng.below(case.nodes.size)])
        else => _ = cut.edges.pop()
      }
    }

    if rng.chance(0.05) { flow.amounts.push(0) }
    network.check(flow, cut) catch flaw { expect case.has_flaw(flow, cut, flaw) }
  }
}

// Up to 40 nodes and 200 edges. Most edges join nodes that are close in the list, and the sources
// and the sinks are in its two halves, so that paths are long and of many lengths. A node may have
// several limits.
pub fn larger_case(edit rng: random.Rng) -> Case {
  count = rng.between(10, 40)
  var nodes = List.filled_by(count, at => 3 * at - 50)
  rng.shuffle(edit nodes)
  largest = [1, 9, 1000, most - 1][rng.below(4)]
  unlimited_share = [0.0, 0.1, 0.5][rng.below(3)]
  edges = List.filled_by(rng.between(2 * count, 5 * count), _ => {
    from = rng.below(count)
    to = if rng.chance(0.95) {
      (from + rng.between(-2, 4)).clamp(0, count - 1)
    } else {
      rng.below(count)
    }

    capacity = if rng.chance(unlimited_share) { unlimited } else { rng.between(0, largest) }
    Edge { from: nodes[from], to: nodes[to], capacity }
  })

  Case {
    edges,
    sources: rng.sample(nodes[..count / 2], rng.between(1, 3)),
    sinks: rng.sample(nodes[count / 2..], rng.between(1, 3)),
    limits: List.filled_by(rng.below(count), _ => Limit {
      node: nodes[rng.below(count)],
      capacity: rng.between(0, largest),
    }),
    nodes,
  }
}

// More than all the capacities of a case together.
const endless: i128 = 1000 * i128(most)

// Edmonds and Karp's method, on a matrix. Node n is split into 2n and 2n + 1, and one more source
// and sink come last.
type Textbook { room: List<List<i128>>, value: i128 = 0 }

fn Case.place(self, node: Int) -> Int { 2 * (@nodes.find(node) else panic("it's a node")) }

fn Case.textbook(self) -> Textbook {
  (source, sink) = (2 * @nodes.size, 2 * @nodes.size + 1)
  var book = Textbook { room: List.filled(sink + 1, List<i128>.filled(sink + 1, 0)) }
  for edge in @edges {
    book.join(@place(edge.from) + 1, @place(edge.to), edge.capacity)
  }

  for node in @nodes { book.join(@place(node), @place(node) + 1, @limit_of(node)) }
  for node in @sources { book.join(source, @place(node), unlimited) }
  for node in @sinks { book.join(@place(node) + 1, sink, unlimited) }
  while book.value < endless and book.paths_from(source)[sink] is some(path) {
    steps = List.filled_by(path.size - 1, at => (path[at], path[at + 1]))
    amount = steps.map(((from, to)) => book.room[from][to]).min() else panic("a path has a step")
    for (from, to) in steps {
      book.room[from][to] -= amount
      book.room[to][from] += amount
    }

    book.value += amount
  }

  book
}

fn Textbook.join(edit self, from: Int, to: Int, capacity: Int?) {
  @room[from][to] += if capacity is some(amount) { i128(amount) } else { endless }
}

// A shortest path that has room, to each node that has one.
fn Textbook.paths_from(self, start: Int) -> List<List<Int>?> {
  var paths = List<List<Int>?>.filled(@room.size, none), queue = Deque<List<Int>>()
  paths[start] = [start]
  queue.push_back([start])
  while queue.pop_front() is some(path) {
    for to, room in @room[path[path.size - 1]] {
      if room > 0 and paths[to] is none {
        paths[to] = path + [to]
        queue.push_back(path + [to])
      }
    }
  }

  paths
}

// The edges and nodes that lead out of a side of the textbook's split nodes.
fn Case.cut_around(self, side: [Bool]) -> Cut<Int> {
  var edges = List<Int>()
  for at, edge in @edges {
    if side[@place(edge.from) + 1] and not side[@place(edge.to)] { edges.push(at) }
  }

  Cut {
    edges,
    nodes: @nodes.filter(node => side[@place(node)] and not side[@place(node) + 1]).sorted(),
  }
}

test "a larger network has the textbook's value, cut and source side" (seed: u64) {
  var rng = random.new(seed)
  case = larger_case(edit rng)
  book = case.textbook()
  network = case.network()
  solution = network.solve() catch e {
    match e {
      :overflow => expect most < book.value < endless
      :unbounded(path) => expect book.value >= endless and case.is_unlimited_path(path)
    }

    return
  }

  expect solution.flow.value == book.value and case.is_flow(solution.flow)
  expect case.only_delivers(solution.flow)
  nearest = book.paths_from(2 * case.nodes.size).map(path => path is not none)
  expect solution.cut == case.cut_around(nearest)
  expect solution.source_side == case.nodes.filter(node => nearest[case.place(node) + 1]).sorted()
  expect solution.source_side == case.reached_without(solution.cut)
}

test "on a larger network, the checker takes another minimum cut, but no wrong one" (seed: u64) {
  var rng = random.new(seed)
  case = larger_case(edit rng)
  network = case.network()
  solution = network.solve() catch _ { return }

  // This cut is the nearest to the sinks.
  room = case.textbook().room
  backward = Textbook { room: List.filled_by(room.size, to => room.map(row => row[to])) }
  var cut = case.cut_around(backward.paths_from(room.size - 1).map(path => path is none))
  rng.shuffle(edit cut.edges)
  rng.shuffle(edit cut.nodes)
  expect network.check(solution.flow, cut) succeeds

  for at in 0..cut.edges.size {
    var other = copy cut
    other.edges[at] = rng.below(case.edges.size)
    other.edges = Set.of(other.edges).keys()
    is_minimum = case.separates(other) and case.capacity(other) == i128(solution.flow.value)
    expect accepts(network, solution.flow, other) == is_minimum
  }
}

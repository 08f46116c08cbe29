// Problems that grow with n, whose answers are known. test/growth.sh measures the work that they
// take.
import maxflow { Change, Cut, Edge, Item, Limit, Network, Solved, best_subset, unlimited }
import random
import /test/support/shapes { pipeline, sink, source, staircase, street }
import ./helpers { edge }

// A pipeline that narrows toward its end, and whose edges are listed from there.
fn tapering_pipeline(n: Int) -> Network<Int> {
  Network.new(pipeline(n, at => n - at).reversed(), [0], [n])
}

// A pipeline whose edges are all as wide.
fn even_pipeline(n: Int, capacity: Int?) -> Network<Int> {
  Network.new(pipeline(n, _ => capacity), [0], [n])
}

// n routes that meet at a hub and part again. Half are cut at a node, and the rest at an edge.
fn hub(n: Int) -> Network<Int> {
  var edges = List<Edge<Int>>(), limits = List<Limit<Int>>()
  for route in 1..=n {
    edges.extend([edge(-route, route, 2), edge(route, 0, 9), edge(0, n + route, 2)])
    if route % 2 == 0 { limits.push(Limit { node: route, capacity: 1 }) }
  }

  Network.new(edges, List.filled_by(n, at => -1 - at), List.filled_by(n, at => n + 1 + at), limits)
}

// Behind one narrow edge are n layers of two nodes, with 2 to the n paths through them. Once that
// edge is full, every node is a dead end.
fn maze(n: Int) -> Network<Int> {
  var edges: List<Edge<Int>> = [edge(-1, 0, 1)]
  for from in 0..2 * n {
    next = from - from % 2 + 2
    edges.extend([edge(from, next, 9), edge(from, next + 1, 9)])
  }

  Network.new(edges, [-1], [2 * n, 2 * n + 1])
}

// A solver that sends flow back and forth over the middle edge needs a path for each unit.
fn seesaw(n: Int) -> Network<Int> {
  Network.new([edge(0, 1, n), edge(1, 2, 1), edge(2, 3, n), edge(0, 2, n), edge(1, 3, n)], [0], [3])
}

// One item that gains just enough to pay for its n prerequisites.
fn star(n: Int) -> List<Item<Int>> {
  List.filled_by(n, name => Item { name, value: -1 })
    + [Item { name: n, value: n + 1, needs: List.filled_by(n, at => n - 1 - at) }]
}

// The names from `start` up to `end`, each twice, in no order.
fn jumble(start: Int, end: Int) -> List<Int> {
  var rng = random.new(1), names = List.filled_by(2 * (end - start), at => start + at / 2)
  rng.shuffle(edit names)
  names
}

// Adds a second path beside a pipeline, through n new nodes, and closes the first.
fn bypass(n: Int) -> List<Change<Int>> {
  List.filled_by(n, at => Change<Int>.add_edge(edge(-at, -at - 1, 2)))
    + [:add_edge(edge(-n, n, 2)), :set_capacity(n / 2, 0)]
}

// After n batches, each of which moves a source to a new node.
fn wandering(n: Int) -> Solved<Int> {
  var solved = Solved.new(seesaw(5))
  for node in 10..10 + n {
    solved = solved.after([:set_role(node, :source), :set_role(node - 1, :inner)])
  }

  solved
}

// A wide pipeline from node 0 to node n, which are the source and the sink. The seed chooses how
// many junctions have a tap, a well or a bypass, and how wide those are.
fn trunk(n: Int, seed: u64) -> Network<Int> {
  var rng = random.new(seed), edges = pipeline(n, _ => 100 * n)
  edges[if rng.chance(0.5) { 0 } else { n - 1 }].capacity = n
  (taps, wells, bypasses) = (rng.below(3), rng.below(3), rng.below(3))
  for at in 1..n {
    if rng.below(2) < taps { edges.push(edge(at, n, rng.between(1, 9))) }
    if rng.below(2) < wells { edges.push(edge(0, at, rng.between(1, 9))) }
    if rng.below(2) < bypasses { edges.push(edge(at, min(at + 3, n), rng.between(1, 9))) }
  }

  rng.shuffle(edit edges)
  Network.new(edges, [0], [n])
}

// Each of these batches stops all the flow from node 0 to node n.
fn stoppages(n: Int, solved: Solved<Int>) -> List<List<Change<Int>>> {
  [
    solved.solution.cut.edges.map(at => Change<Int>.set_capacity(at, 0)),
    [:set_role(0, :inner)],
    [:set_role(n, :inner)],
    [:set_limit(0, 0)],
    [:set_limit(n, 0)],
  ]
}

fn solved_street(n: Int) -> Solved<Int> { Solved.new(Network.new(street(n), [0], [sink])) }

// Narrows each segment of the street by up to a tenth of what it carries.
fn measurements(n: Int) -> List<Change<Int>> {
  var rng = random.new(1)
  List.filled_by(n, at => Change<Int>.set_capacity(at, 3 * (n - at) * rng.between(90, 100) / 100))
}

// Each of these batches narrows every edge or junction of a pipeline of width 100n, by amounts that
// rise, fall or are in no order.
fn narrowings(n: Int) -> List<List<Change<Int>>> {
  rising = List.filled_by(n, at => 99 * n + at)
  var rng = random.new(1), mixed = copy rising, batches = List<List<Change<Int>>>()
  rng.shuffle(edit mixed)
  for widths in [rising, rising.reversed(), mixed] {
    batches.push(List.filled_by(n, at => Change<Int>.set_capacity(at, widths[at])))
    batches.push(List.filled_by(n, at => Change<Int>.set_limit(at, widths[at])))
  }

  batches
}

// The edges of one of five kinds of district. The first three are like an aqueduct, and need a
// phase for each of their n junctions. The others have 30 times as many nodes, but are quick.
// A district's nodes all leave its kind as their remainder by 5, so no two kinds share one.
fn district(kind: Int, n: Int) -> List<Edge<Int>> {
  var edges = List<Edge<Int>>()
  count = if kind < 3 { n } else { 30 * n }
  for at in 0..count {
    node = 5 * at + kind
    next = if at == count - 1 { sink } else { node + 5 }
    match kind {
      0 => edges.extend([edge(source, node, 1), edge(node, next, n)])
      1 => edges.extend([edge(source, node, 3), edge(node, next, unlimited), edge(next, node, 1)])
      2 => edges.extend([edge(source, node, 1), edge(node, next, n), edge(source, sink, 1)])
      3 => edges.extend([edge(source, node, 2), edge(node, sink, 1)])
      else =>
        edges.extend([edge(if at == 0 { source } else { node - 5 }, node, 9), edge(node, next, 1)])
    }
  }

  edges
}

// The districts that the seed draws, of which at least one is slow and one is large.
fn districts(n: Int, seed: u64) -> List<List<Edge<Int>>> {
  var rng = random.new(seed)
  kinds = rng.sample([0, 1, 2], rng.between(1, 3)) + rng.sample([3, 4], rng.between(1, 2))
  kinds.map(kind => district(kind, n))
}

// The districts that the seed draws, and an unlimited pipeline from the source to the sink. A well
// feeds each of its n junctions.
fn flooded(n: Int, seed: u64) -> List<Edge<Int>> {
  var edges = districts(n, seed).flat_map(part => part)
  edges.push(edge(source, sink - n, unlimited))
  for node in sink - n..sink {
    edges.extend([edge(node, node + 1, unlimited), edge(source, node, 3)])
  }

  edges
}

fn supply(edges: [Edge<Int>]) -> Int { Network.new(edges, [source], [sink]).solve().flow.value }

fn opening() -> List<Change<Int>> { [:set_role(source, :source)] }

// What `supply` finds, when a batch opens the source.
fn supply_later(edges: [Edge<Int>]) -> Int {
  Solved.new(Network.new(edges, [], [sink])).after(opening()).solution.flow.value
}

// A staircase, and many small projects that the seed draws. None needs an item of another.
fn projects(n: Int, seed: u64) -> List<List<Item<Int>>> {
  var rng = random.new(seed)
  size = rng.between(1, 4)
  small = List.filled_by(30 * n * size, at => {
    needs: List<Int> = if at % size == 0 { [] } else { [-at] }
    Item { name: -1 - at, value: rng.between(-2, 5), needs }
  })

  [staircase(n), small]
}

fn shuffled(take cut: Cut<Int>) -> Cut<Int> {
  var rng = random.new(1)
  rng.shuffle(edit cut.edges)
  rng.shuffle(edit cut.nodes)
  cut
}

test "each shape has the answer that it was built to have" {
  expect tapering_pipeline(100).solve().flow.value == 1
  expect even_pipeline(100, unlimited).solve() fails :unbounded(_)
  expect maze(100).solve().flow.value == 1
  expect seesaw(100).solve().flow.value == 200
  expect best_subset(star(100)).items.size == 101
  expect best_subset(staircase(100)).value == 1
  expect best_subset(staircase(100), jumble(50, 100), jumble(0, 50)).value == -49
  expect best_subset(staircase(100), [50], [49]).value == -49
  expect best_subset(staircase(100), jumble(0, 100), [100]) fails :needs_ruled_out(0, 100)
  expect Solved.new(tapering_pipeline(100)).after(bypass(100)).solution.flow.value == 2
  expect wandering(100).solution.source_side == [0, 109]

  solution = hub(100).solve()
  expect solution.flow.value == 150
    and solution.cut.edges.size == 50
    and solution.cut.nodes.size == 50
  expect hub(100).check(solution.flow, shuffled(solution.cut)) succeeds
}

test "a stoppage leaves nothing flowing" (seed: u64) {
  solved = Solved.new(trunk(30, seed))
  expect solved.solution.flow.value > 0
  for batch in stoppages(30, solved) {
    expect solved.after(batch).solution.flow.amounts.all(amount => amount == 0)
  }
}

test "a narrowed pipeline carries what its narrowest part does" {
  solved = Solved.new(even_pipeline(100, 10_000))
  for batch in narrowings(100) {
    expect solved.after(batch).solution.flow.amounts == List.filled(100, 9900)
  }
}

test "unrelated parts come to the sum of their values" (seed: u64) {
  parts = districts(5, seed)
  whole = parts.flat_map(part => part)
  expect supply(whole) == parts.sum(part => supply(part)) and supply_later(whole) == supply(whole)

  lists = projects(5, seed)
  expect best_subset(lists.flat_map(list => list)).value
    == lists.sum(list => best_subset(list).value)
}

test "a flooded network is unbounded, whatever else is in it" (seed: u64) {
  expect supply(flooded(5, seed)) fails :unbounded(_)
  expect supply_later(flooded(5, seed)) fails :unbounded(_)
}

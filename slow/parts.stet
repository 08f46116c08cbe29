// Fails if unrelated problems take more than twice as long in one call as in separate calls, or if
// an answer is wrong.
//
//     stet build slow/parts.stet -o tmp/parts && tmp/parts
import maxflow { Edge, Item, Network, best_subset }

type Failure = wrong_answer(Text) | too_slow(Text)

fn compare(title: Str, one: Duration, other: Duration, together: Duration) {
  Log.line("{title}: {together} together, against {one} and {other}")
  if together > (one + other) * 2 { fail Failure.too_slow(title) }
}

// Every item should be chosen.
fn choose(items: [Item<Int>], value: Int) -> Duration {
  start = Clock.monotonic()
  best = best_subset(items)
  taken = Clock.monotonic() - start
  if best.value != value or best.items.size != items.size { fail Failure.wrong_answer("subset") }
  taken
}

// Node -1 is the source, and node -2 is the sink. The cut should be the edges of capacity 1.
fn solve(edges: [Edge<Int>], value: Int) -> Duration {
  network = Network.new(edges, [-1], [-2])
  start = Clock.monotonic()
  solution = network.solve()
  taken = Clock.monotonic() - start
  if solution.flow.value != value
      or solution.cut.edges.size != value
      or solution.cut.edges.any(at => edges[at].capacity != 1) {
    fail Failure.wrong_answer("network")
  }

  taken
}

fn chain_and_gains() {
  chain = List.filled_by(10_000, name => Item { name, value: 1, needs: [name + 1] })
    + [Item { name: 10_000, value: -9999 }]
  gains = List.filled_by(1_000_000, at => Item { name: 10_001 + at, value: 1 })
  together = choose(chain + gains, 1_000_001)
  compare("a chain and free gains", choose(chain, 1), choose(gains, 1_000_000), together)
}

fn two_districts() {
  var houses = List<Edge<Int>>(), junctions = List<Edge<Int>>()
  for house in 10_000..510_000 {
    houses.push(Edge { from: -1, to: house, capacity: 2 })
    houses.push(Edge { from: house, to: -2, capacity: 1 })
  }

  for at in 0..10_000 {
    junctions.push(Edge { from: -1, to: at, capacity: 1 })
    junctions.push(Edge { from: at, to: if at == 9999 { -2 } else { at + 1 }, capacity: 10_000 })
  }

  together = solve(houses + junctions, 510_000)
  compare("two districts", solve(houses, 500_000), solve(junctions, 10_000), together)
}

fn main() {
  chain_and_gains()
  two_districts()
}

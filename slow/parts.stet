// Fails if unrelated problems take more than twice as long in one call as in separate calls, or if
// an answer is wrong.
//
//     stet build slow/parts.stet -o tmp/parts && tmp/parts
import maxflow { Edge, Item, Network, best_subset }
import /test/support/timing { check_answer, check_time, timed }

// Every item should be chosen.
fn choose(title: Str, items: [Item<Int>], value: Int) -> Duration {
  (best, taken) = timed(title, () => best_subset(items))
  check_answer(title, best.value == value and best.items.size == items.size)
  taken
}

// Node -1 is the source, and node -2 is the sink. The cut should be the edges of capacity 1.
fn solve(title: Str, edges: [Edge<Int>], value: Int) -> Duration {
  network = Network.new(edges, [-1], [-2])
  (solution, taken) = timed(title, () => network.solve())
  cut = solution.cut.edges
  check_answer(title, solution.flow.value == value and cut.size == value)
  check_answer(title, cut.all(at => edges[at].capacity == 1))
  taken
}

fn chain_and_gains() {
  chain = List.filled_by(10_000, name => Item { name, value: 1, needs: [name + 1] })
    + [Item { name: 10_000, value: -9999 }]
  gains = List.filled_by(1_000_000, at => Item { name: 10_001 + at, value: 1 })
  title = "a chain and free gains"
  together = choose(title, chain + gains, 1_000_001)
  apart = choose("the chain alone", chain, 1) + choose("the gains alone", gains, 1_000_000)
  check_time(title, together, most: apart * 2)
}

fn two_districts() {
  var houses = List<Edge<Int>>(), junctions = List<Edge<Int>>()
  for house in 10_000..510_000 {
    houses.push(Edge { from: -1, to: house, capacity: 2 })
    houses.push(Edge { from: house, to: -2, capacity: 1 })
  }

  for at in 0..10_000 {
    junctions.push(Edge { from: -1, to: at, capacity: 1 })
    junctions.push(Edge { from: at, to: if at == 9999 { -2 } else { at + 1 }, capacity: 10_000 })
  }

  title = "two districts"
  together = solve(title, houses + junctions, 510_000)
  apart = solve("the houses alone", houses, 500_000) + solve("the main alone", junctions, 10_000)
  check_time(title, together, most: apart * 2)
}

fn main() {
  chain_and_gains()
  two_districts()
}

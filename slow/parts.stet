// Fails if unrelated problems take more than twice as long in one call as in separate calls, or if
// an answer is wrong.
//
//     stet build slow/parts.stet -o tmp/parts && tmp/parts
import maxflow { Edge, Item, Network, best_subset }
import /test/support/shapes { aqueduct, houses, sink, source, staircase }
import /test/support/timing { check_answer, check_time, timed }

// Every item should be chosen.
fn choose(title: Str, items: [Item<Int>], value: Int) -> Duration {
  (best, taken) = timed(title, () => best_subset(items))
  check_answer(title, best.value == value and best.items.size == items.size)
  taken
}

// The cut should be the edges of capacity 1.
fn solve(title: Str, edges: [Edge<Int>], value: Int) -> Duration {
  network = Network.new(edges, [source], [sink])
  (solution, taken) = timed(title, () => network.solve())
  cut = solution.cut.edges
  check_answer(title, solution.flow.value == value and cut.size == value)
  check_answer(title, cut.all(at => edges[at].capacity == 1))
  taken
}

fn staircase_and_gains() {
  steps = staircase(10_000)
  gains = List.filled_by(1_000_000, at => Item { name: 10_001 + at, value: 1 })
  title = "a staircase and free gains"
  together = choose(title, steps + gains, 1_000_001)
  apart = choose("the staircase alone", steps, 1) + choose("the gains alone", gains, 1_000_000)
  check_time(title, together, most: apart * 2)
}

fn houses_and_aqueduct() {
  (large, slow) = (houses(500_000, first: 10_000), aqueduct(10_000))
  title = "houses and an aqueduct"
  together = solve(title, large + slow, 510_000)
  apart = solve("the houses alone", large, 500_000) + solve("the aqueduct alone", slow, 10_000)
  check_time(title, together, most: apart * 2)
}

fn main() {
  staircase_and_gains()
  houses_and_aqueduct()
}

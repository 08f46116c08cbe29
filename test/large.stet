// Solves large problems of several shapes, and logs how long each takes. The package checks each
// answer itself, and panics if one isn't optimal.
import maxflow { Change, Item, Limit, Network, NetworkError, Solved, best_subset }
import ./support/shapes { grid, mine, noisy_photo, pipeline, sink, source, staircase }
import ./support/timing { check_answer, check_time, time_value, timed }

fn solve(title: Str, expected: Int, build: fn() -> Network<Int> fails NetworkError<Int>) {
  (network, _) = timed("{title}, built", build)
  time_value("{title}, solved", expected, () => network.solve().flow.value)
}

fn choose<N: Ordered + Copy + Owned>(
  title: Str,
  items: [Item<N>],
  expected: Int,
  required: [N] = [],
  ruled_out: [N] = [],
) {
  time_value(title, expected, () => {
    best_subset(items, required, ruled_out).value catch _ { panic("the items are valid") }
  })
}

// The photo then loses its source, which should take no longer than solving it did.
fn solve_a_photo() {
  edges = noisy_photo(1000)
  (network, _) = timed("noisy photo, built", () => Network.new(edges, [source], [sink]))
  (solved, first) = timed("noisy photo, solved", () => Solved.new(network))
  check_answer("noisy photo", solved.solution.flow.value == 16_150_608)

  title = "noisy photo, with its source shut"
  (dry, again) = timed(title, () => solved.after([:set_role(source, :inner)]))
  check_answer(title, dry.solution.flow.value == 0)
  check_time(title, again, most: first)
}

fn solve_a_grid() {
  (edges, limits) = (grid(300), List.filled_by(300 * 300, node => Limit { node, capacity: 90 }))
  solve("grid", 9213, () => Network.new(edges, [source], [sink], limits))
}

// The pipeline is far longer than a recursive search could follow. It's built again by one batch,
// and another narrows every thousandth segment to 1.
fn solve_a_pipeline() {
  length = 1_000_000
  edges = pipeline(length, at => 7 + at % 5)
  solve("pipeline", 7, () => Network.new(edges, [0], [length]))

  additions = edges.map(edge => Change<Int>.add_edge(edge))
  narrowings = List.filled_by(length / 1000, at => Change<Int>.set_capacity(1000 * at, 1))
  empty = Solved.new(Network<Int>.new([], [0], [length]))
  (grown, _) = timed("pipeline, added in a batch", () => empty.after(additions))
  time_value("pipeline, narrowed", 1, () => grown.after(narrowings).solution.flow.value)
}

fn main() {
  solve_a_photo()
  solve_a_grid()
  solve_a_pipeline()
  choose("mine", mine(150, 40), 219_411)
  choose("staircase", staircase(10_000), 1)

  // Every other step of the lower half is ruled out, and every other of the upper half is required.
  lower = List.filled_by(250_000, at => 499_999 - 2 * at)
  upper = List.filled_by(250_000, at => 999_998 - 2 * at)
  choose("staircase, with long lists", staircase(1_000_000), 500_000 - 999_999, upper, lower)
}

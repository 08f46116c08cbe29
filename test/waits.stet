// Makes the calls that should be quick even on a large network, and fails if one is slow or wrong.
// Each takes a small part of the time that it's allowed.
import maxflow { Change, ChangeError, Edge, Flow, Network, Solution, SolveError, Solved, unlimited }
import random

type Failure = wrong_answer(Text) | too_slow(Text)

fn time(title: Str, start: MonotonicTime, most: Duration) {
  taken = Clock.monotonic() - start
  Log.line("{title}: {taken}")
  if taken > most { fail Failure.too_slow(title) }
}

// Every edge should then carry the whole value, and the cut should be one edge.
fn change(
  title: Str,
  solved: Solved<Int>,
  batch: [Change<Int>],
  most: Duration,
  value: Int,
  cut_edge: Int,
) -> Solution<Int> {
  start = Clock.monotonic()
  solution = solved.after(batch).solution
  time(title, start, most)
  if solution.flow != Flow { value, amounts: solved.solution.flow.amounts.map(_ => value) }
      or solution.cut.edges != [cut_edge]
      or solution.cut.nodes != [] {
    fail Failure.wrong_answer(title)
  }

  solution
}

fn burst_a_main() {
  segments = List.filled_by(10_000, at => Edge { from: at, to: at + 1, capacity: 100_000 })
  taps = List.filled_by(10_000, at => Edge { from: at + 1, to: -1, capacity: 3 })
  solved = Solved.new(Network.new(segments + taps, [0], [-1]))
  burst = change("bursting a main", solved, [:set_capacity(0, 0)], 100ms, value: 0, cut_edge: 0)
  if solved.solution.flow.value != 30_000 or burst.source_side != [0] {
    fail Failure.wrong_answer("bursting a main")
  }
}

fn narrow_a_pipeline() {
  length = 100_000
  segments = List.filled_by(length, at => Edge { from: at, to: at + 1, capacity: 10_000_000 })
  solved = Solved.new(Network.new(segments, [0], [length]))
  falling = List.filled_by(length, at => 10_000_000 - at)
  var rng = random.new(1), shuffled = copy falling
  rng.shuffle(edit shuffled)
  for (order, capacities) in [
    ("falling", falling),
    ("rising", falling.reversed()),
    ("shuffled", shuffled),
  ] {
    batch = List.filled_by(length, at => Change<Int>.set_capacity(at, capacities[at]))
    narrowest = capacities.find(9_900_001) else panic("it's in each list")
    _ = change("narrowing a pipeline, {order}", solved, batch, 1s, 9_900_001, narrowest)
  }
}

// The call should fail along the first `length` edges.
fn flood(title: Str, length: Int, call: fn() -> Solution<Int> fails SolveError | ChangeError) {
  start = Clock.monotonic()
  _ = call() catch SolveError.unbounded(path) {
    time(title, start, 1s)
    if path == List.filled_by(length, at => at) { return }
    fail Failure.wrong_answer(title)
  }

  fail Failure.wrong_answer(title)
}

// Node 0 is the lake, node -1 is the spring, and the town is at the main's end.
fn forget_a_limit() {
  length = 100_000
  segments = List.filled_by(length, at => Edge { from: at, to: at + 1, capacity: unlimited })
  wells = List.filled_by(length, at => Edge { from: -1, to: at + 1, capacity: 3 })
  network = Network.new(segments + wells, [0, -1], [length])
  flood("an unbounded main", length, () => network.solve())

  dry = Solved.new(Network.new(segments, [-1], [length]))
  batch = wells.map(well => Change<Int>.add_edge(well)) + [:set_role(0, :source)]
  flood("an unbounded main, in a batch", length, () => dry.after(batch).solution)
  if dry.solution.flow.value != 0 or dry.after([]).solution.flow.value != 0 {
    fail Failure.wrong_answer("an empty batch")
  }
}

fn main() {
  burst_a_main()
  narrow_a_pipeline()
  forget_a_limit()
}

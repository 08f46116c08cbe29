// Gives large networks the changes that should be quick, and fails if one is slow or wrong. Each
// takes a small part of the time that it's allowed.
import maxflow { Change, Edge, Flow, Network, Solution, Solved }
import random

type Failure = wrong_answer(Text) | too_slow(Text)

fn time(title: Str, start: MonotonicTime, most: Duration) {
  taken = Clock.monotonic() - start
  Log.line("{title}: {taken}")
  if taken > most { fail Failure.too_slow(title) }
}

// Every edge should then carry the whole value, and the cut should be one edge.
fn change(
  title: Str,
  solved: Solved<Int>,
  batch: [Change<Int>],
  most: Duration,
  value: Int,
  cut_edge: Int,
) -> Solution<Int> {
  start = Clock.monotonic()
  solution = solved.after(batch).solution
  time(title, start, most)
  if solution.flow != Flow { value, amounts: solved.solution.flow.amounts.map(_ => value) }
      or solution.cut.edges != [cut_edge]
      or solution.cut.nodes != [] {
    fail Failure.wrong_answer(title)
  }

  solution
}

fn burst_a_main() {
  segments = List.filled_by(10_000, at => Edge { from: at, to: at + 1, capacity: 100_000 })
  taps = List.filled_by(10_000, at => Edge { from: at + 1, to: -1, capacity: 3 })
  solved = Solved.new(Network.new(segments + taps, [0], [-1]))
  burst = change("bursting a main", solved, [:set_capacity(0, 0)], 100ms, value: 0, cut_edge: 0)
  if solved.solution.flow.value != 30_000 or burst.source_side != [0] {
    fail Failure.wrong_answer("bursting a main")
  }
}

fn narrow_a_pipeline() {
  length = 100_000
  segments = List.filled_by(length, at => Edge { from: at, to: at + 1, capacity: 10_000_000 })
  solved = Solved.new(Network.new(segments, [0], [length]))
  falling = List.filled_by(length, at => 10_000_000 - at)
  var rng = random.new(1), shuffled = copy falling
  rng.shuffle(edit shuffled)
  for (order, capacities) in [
    ("falling", falling),
    ("rising", falling.reversed()),
    ("shuffled", shuffled),
  ] {
    batch = List.filled_by(length, at => Change<Int>.set_capacity(at, capacities[at]))
    narrowest = capacities.find(9_900_001) else panic("it's in each list")
    _ = change("narrowing a pipeline, {order}", solved, batch, 1s, 9_900_001, narrowest)
  }
}

fn main() {
  burst_a_main()
  narrow_a_pipeline()
}

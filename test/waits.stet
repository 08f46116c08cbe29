// Makes the calls that should be quick even on a large network, and fails if one is slow or wrong.
// Each takes a small part of the time that it's allowed.
import maxflow {
  Change, ChangeError, Cut, Edge, Flow, Network, Solution, SolveError, Solved, unlimited,
}
import random
import ./support/shapes { pipeline, sink, source, street }
import ./support/timing { check_answer, check_time, timed }

// Every edge should then carry the whole value, and the cut should be one edge.
fn change(
  title: Str,
  solved: Solved<Int>,
  batch: [Change<Int>],
  most: Duration,
  value: Int,
  cut_edge: Int,
) -> Solution<Int> {
  (solution, taken) = timed(title, () => solved.after(batch).solution)
  check_time(title, taken, most)
  flow = Flow { value, amounts: solved.solution.flow.amounts.map(_ => value) }
  check_answer(
    title,
    solution.flow == flow and solution.cut == Cut { edges: [cut_edge], nodes: [] },
  )
  solution
}

fn burst_a_street() {
  solved = Solved.new(Network.new(street(10_000), [0], [sink]))
  burst = change("bursting a street", solved, [:set_capacity(0, 0)], 100ms, value: 0, cut_edge: 0)
  check_answer(
    "bursting a street",
    solved.solution.flow.value == 30_000 and burst.source_side == [0],
  )
}

fn narrow_a_pipeline() {
  length = 100_000
  solved = Solved.new(Network.new(pipeline(length, _ => 10_000_000), [0], [length]))
  falling = List.filled_by(length, at => 10_000_000 - at)
  var rng = random.new(1), shuffled = copy falling
  rng.shuffle(edit shuffled)
  for (order, capacities) in [
    ("falling", falling),
    ("rising", falling.reversed()),
    ("shuffled", shuffled),
  ] {
    batch = List.filled_by(length, at => Change<Int>.set_capacity(at, capacities[at]))
    narrowest = capacities.find(9_900_001) else panic("it's in each list")
    _ = change("narrowing a pipeline, {order}", solved, batch, 1s, 9_900_001, narrowest)
  }
}

// The call should fail along the first `length` edges.
fn flood(title: Str, length: Int, call: fn() -> Solution<Int> fails SolveError | ChangeError) {
  (path, taken) = timed(title, () => {
    _ = call() catch SolveError.unbounded(edges) { return edges }
    List<Int>()
  })

  check_time(title, taken, most: 1s)
  check_answer(title, path == List.filled_by(length, at => at))
}

// An unlimited pipeline leads from a lake, node 0, to a town. Each junction also has a well.
fn forget_a_limit() {
  length = 100_000
  segments = pipeline(length, _ => unlimited)
  wells = List.filled_by(length, at => Edge { from: source, to: at + 1, capacity: 3 })
  network = Network.new(segments + wells, [0, source], [length])
  flood("an unbounded pipeline", length, () => network.solve())

  dry = Solved.new(Network.new(segments, [source], [length]))
  batch = wells.map(well => Change<Int>.add_edge(well)) + [:set_role(0, :source)]
  flood("an unbounded pipeline, in a batch", length, () => dry.after(batch).solution)
  again = dry.after([])
  check_answer("an empty batch", dry.solution.flow.value == 0 and again.solution.flow.value == 0)
}

fn main() {
  burst_a_street()
  narrow_a_pipeline()
  forget_a_limit()
}

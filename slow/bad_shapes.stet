// Times the kinds of problem and of batch that the package is known to be slow on. The
// staircase and the aqueduct are in parts.stet.
//
//     stet build slow/bad_shapes.stet -o tmp/bad_shapes && tmp/bad_shapes
import maxflow { Change, Edge, Item, Network, Solved, best_subset }
import /test/support/shapes {
  central_disc, crowded_staircase, fan, ladder, marked_photo, pipeline, sink, street, stroke, twins,
}
import /test/support/timing { time_value }

fn solve(title: Str, edges: [Edge<Int>], sources: [Int], sinks: [Int], expected: Int) {
  time_value(title, expected, () => Network.new(edges, sources, sinks).solve().flow.value)
}

fn change(title: Str, solved: Solved<Int>, batch: [Change<Int>], expected: Int) {
  time_value(title, expected, () => solved.after(batch).solution.flow.value)
}

fn choose(title: Str, items: [Item<Int>], expected: Int) {
  time_value(title, expected, () => best_subset(items).value)
}

// Feeds a pipeline's far end and drains its near end, with many small pipes that lead back from one
// to the other. Each of those closes a circle through the whole pipeline.
fn return_pipes(length: Int) -> List<Change<Int>> {
  List.filled(length, Change<Int>.add_edge(Edge { from: length - 1, to: 1, capacity: 1 })) + [
    :add_edge(Edge { from: 0, to: length - 1, capacity: length }),
    :add_edge(Edge { from: 1, to: length, capacity: length }),
  ]
}

fn main() {
  choose("ladder", ladder(40_000), 1)
  choose("crowded staircase", crowded_staircase(1000, 1_000_000), 2_000_000)
  solve("street", street(40_000), [0], [sink], 120_000)
  solve("fan", fan(40_000), [0], [sink], 40_000)
  solve("twins", twins(40_000), [0], [40_000], 80_000)

  photo = marked_photo(1000, [central_disc(1000)])
  solve("marked photo", photo, stroke(1000, 500, 500, 200), stroke(1000, 0, 0, 200), 2656)

  shut = Solved.new(Network.new(street(40_000), [], [sink]))
  change("opening a street", shut, [:set_role(0, :source)], 120_000)
  full = Solved.new(Network.new(pipeline(40_000, _ => 40_000), [0], [40_000]))
  change("adding return pipes to a pipeline", full, return_pipes(40_000), 80_000)
}

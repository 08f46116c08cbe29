// Times the kinds of problem and of batch that the package is known to be slow on.
//
//     stet build slow/bad_shapes.stet -o tmp/bad_shapes && tmp/bad_shapes
import maxflow { Change, Edge, Item, Network, Solved, best_subset }
import random
import /test/support/timing { time_value }

fn solve(title: Str, edges: [Edge<Int>], sources: [Int], sinks: [Int], expected: Int) {
  time_value(title, expected, () => Network.new(edges, sources, sinks).solve().flow.value)
}

fn change(title: Str, solved: Solved<Int>, batch: [Change<Int>], expected: Int) {
  time_value(title, expected, () => solved.after(batch).solution.flow.value)
}

fn choose(title: Str, items: [Item<Int>], expected: Int) {
  time_value(title, expected, () => best_subset(items).value)
}

// Each pixel is tied to its four neighbors, and only weakly on the rim of a disc. The rim's pixels
// are at many distances from any one stroke, and each distance takes a phase.
fn disc(side: Int) -> List<Edge<Int>> {
  var rng = random.new(1), edges = List<Edge<Int>>()
  for y in 0..side {
    for x in 0..side {
      pixel = y * side + x
      radius = ((x - side / 2).pow(2) + (y - side / 2).pow(2)).isqrt()
      is_on_rim = (radius - side / 3).abs() <= 1
      if x > 0 {
        join(edit edges, pixel, pixel - 1, strength(is_on_rim, edit rng))
      }

      if y > 0 {
        join(edit edges, pixel, pixel - side, strength(is_on_rim, edit rng))
      }
    }
  }

  edges
}

fn strength(is_on_rim: Bool, edit rng: random.Rng) -> Int {
  if is_on_rim { 1 } else { rng.between(50, 100) }
}

fn join(edit edges: List<Edge<Int>>, a: Int, b: Int, capacity: Int) {
  edges.push(Edge { from: a, to: b, capacity })
  edges.push(Edge { from: b, to: a, capacity })
}

// The 200 pixels from `start` on.
fn stroke(start: Int) -> List<Int> { List.filled_by(200, at => start + at) }

// One wide main from node 0, with a tap to node -1 at each junction. Each tap's path is walked from
// end to end.
fn street(taps: Int) -> List<Edge<Int>> {
  var edges = List<Edge<Int>>()
  for at in 0..taps {
    edges.push(Edge { from: at, to: at + 1, capacity: 10 * taps })
    edges.push(Edge { from: at + 1, to: -1, capacity: 3 })
  }

  edges
}

// One gain at the top of a chain of costs. It's the street again, as a choice of items.
fn ladder(rungs: Int) -> List<Item<Int>> {
  List.filled_by(rungs, name => Item { name, value: -1, needs: [name + 1] })
    + [Item { name: rungs, value: 0 }, Item { name: -1, value: rungs + 1, needs: [0] }]
}

// One path from node 0 to node `length`.
fn line(length: Int, capacity: Int) -> List<Edge<Int>> {
  List.filled_by(length, at => Edge { from: at, to: at + 1, capacity })
}

// A trunk that fans out to as many towns as it has segments. They each drain to node -1.
fn fan(towns: Int) -> List<Edge<Int>> {
  line(towns, towns) + List.filled(towns, Edge { from: towns, to: -1, capacity: 1 })
}

// Two pipes side by side, which meet at each junction. Each segment's two capacities add up to the
// same, but split it differently, and each split takes a path.
fn twins(length: Int) -> List<Edge<Int>> {
  List.filled_by(length, at => Edge { from: at, to: at + 1, capacity: at + 1 })
    + List.filled_by(length, at => Edge { from: at, to: at + 1, capacity: 2 * length - at - 1 })
}

// A chain of gains needs a phase for each step. One item needs both its last step and a free item
// that the other gains need. So they're all one part, and each phase searches them too.
fn crowded_chain(steps: Int, others: Int) -> List<Item<Int>> {
  List.filled_by(steps, name => Item { name, value: 1, needs: [name + 1] })
    + [Item { name: steps, value: -steps }]
    + List.filled_by(others, at => Item { name: -1 - at, value: 2, needs: [steps + 1] })
    + [
      Item { name: steps + 1, value: 0 },
      Item { name: steps + 2, value: 0, needs: [steps, steps + 1] },
    ]
}

// Feeds a line's far end and drains its near end, with many small pipes that lead back from one to
// the other. Each of those closes a circle through the whole line.
fn returns(length: Int) -> List<Change<Int>> {
  List.filled(length, Change<Int>.add_edge(Edge { from: length - 1, to: 1, capacity: 1 })) + [
    :add_edge(Edge { from: 0, to: length - 1, capacity: length }),
    :add_edge(Edge { from: 1, to: length, capacity: length }),
  ]
}

fn main() {
  choose("ladder", ladder(40_000), 1)
  choose("crowded chain", crowded_chain(1000, 1_000_000), 2_000_000)
  solve("street", street(40_000), [0], [-1], 120_000)
  solve("fan", fan(40_000), [0], [-1], 40_000)
  solve("twins", twins(40_000), [0], [40_000], 80_000)
  solve("marked photo", disc(1000), stroke(500_500), stroke(0), 2656)

  shut = Solved.new(Network.new(street(40_000), [], [-1]))
  change("opening a street", shut, [:set_role(0, :source)], 120_000)
  full = Solved.new(Network.new(line(40_000, 40_000), [0], [40_000]))
  change("closing many long circles", full, returns(40_000), 80_000)
}

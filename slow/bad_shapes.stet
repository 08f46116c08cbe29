// Times three kinds of problem that a user could well have, and that Dinic's algorithm is slow on.
//
//     stet build slow/bad_shapes.stet -o tmp/bad_shapes && tmp/bad_shapes
import maxflow { Edge, Item, Network, best_subset }
import random

data WrongValue { title: Text, value: Int }

fn solve(title: Str, edges: [Edge<Int>], sources: [Int], sinks: [Int], expected: Int) {
  start = Clock.monotonic()
  value = Network.new(edges, sources, sinks).solve().flow.value
  Log.line("{title}: {edges.size} edges, solved in {Clock.monotonic() - start}")
  if value != expected { fail WrongValue { title, value } }
}

// Each pixel is tied to its four neighbors, and only weakly on the rim of a disc. The rim's pixels
// are at many distances from any one stroke, and each distance takes a phase.
fn disc(side: Int) -> List<Edge<Int>> {
  var rng = random.new(1), edges = List<Edge<Int>>()
  for y in 0..side {
    for x in 0..side {
      pixel = y * side + x
      radius = ((x - side / 2).pow(2) + (y - side / 2).pow(2)).isqrt()
      is_on_rim = (radius - side / 3).abs() <= 1
      if x > 0 {
        join(edit edges, pixel, pixel - 1, strength(is_on_rim, edit rng))
      }

      if y > 0 {
        join(edit edges, pixel, pixel - side, strength(is_on_rim, edit rng))
      }
    }
  }

  edges
}

fn strength(is_on_rim: Bool, edit rng: random.Rng) -> Int {
  if is_on_rim { 1 } else { rng.between(50, 100) }
}

fn join(edit edges: List<Edge<Int>>, a: Int, b: Int, capacity: Int) {
  edges.push(Edge { from: a, to: b, capacity })
  edges.push(Edge { from: b, to: a, capacity })
}

// The 200 pixels from `start` on.
fn stroke(start: Int) -> List<Int> { List.filled_by(200, at => start + at) }

// One wide main from node 0, with a tap to node -1 at each junction. Each tap's path is walked from
// end to end.
fn street(taps: Int) -> List<Edge<Int>> {
  var edges = List<Edge<Int>>()
  for at in 0..taps {
    edges.push(Edge { from: at, to: at + 1, capacity: 10 * taps })
    edges.push(Edge { from: at + 1, to: -1, capacity: 3 })
  }

  edges
}

// One gain at the top of a chain of costs. It's the street again, as a choice of items.
fn ladder(rungs: Int) -> List<Item<Int>> {
  List.filled_by(rungs, name => Item { name, value: -1, needs: [name + 1] })
    + [Item { name: rungs, value: 0 }, Item { name: -1, value: rungs + 1, needs: [0] }]
}

fn main() {
  start = Clock.monotonic()
  value = best_subset(ladder(40_000)).value
  Log.line("ladder: solved in {Clock.monotonic() - start}")
  if value != 1 { fail WrongValue { title: "ladder", value } }

  solve("street", street(40_000), [0], [-1], 120_000)
  solve("marked photo", disc(1000), stroke(500_500), stroke(0), 2656)
}

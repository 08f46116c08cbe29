// The shapes of problem that the scripts time, by the names that README.md gives them.
import maxflow { Edge, Item }
import random

// The source and the sink, except where a comment names others.
pub const source = -1
pub const sink = -2

// One path from node 0 to node `length`. `capacity` is given each segment's position.
pub fn pipeline(length: Int, capacity: fn(Int) -> Int?) -> List<Edge<Int>> {
  List.filled_by(length, at => Edge { from: at, to: at + 1, capacity: capacity(at) })
}

// A wide pipeline from node 0, with a tap of 3 to the sink at each junction. Each tap's path is
// walked from end to end.
pub fn street(taps: Int) -> List<Edge<Int>> {
  pipeline(taps, _ => 10 * taps)
    + List.filled_by(taps, at => Edge { from: at + 1, to: sink, capacity: 3 })
}

// A pipeline from node 0, whose end fans out to the sink through as many towns as it has segments.
pub fn fan(towns: Int) -> List<Edge<Int>> {
  pipeline(towns, _ => towns) + List.filled(towns, Edge { from: towns, to: sink, capacity: 1 })
}

// Two pipelines side by side, which meet at each junction. Each segment's two capacities add up to
// the same, but split it differently, and each split takes a path.
pub fn twins(length: Int) -> List<Edge<Int>> {
  pipeline(length, at => at + 1) + pipeline(length, at => 2 * length - at - 1)
}

// A main to the sink, with a well of 1 at each junction. Each well takes a phase.
pub fn aqueduct(wells: Int) -> List<Edge<Int>> {
  var edges = List<Edge<Int>>()
  for at in 0..wells {
    edges.push(Edge { from: source, to: at, capacity: 1 })
    edges.push(Edge { from: at, to: if at == wells - 1 { sink } else { at + 1 }, capacity: wells })
  }

  edges
}

// Each house gets 2 from the source and gives 1 to the sink. They're numbered from `first`.
pub fn houses(count: Int, first: Int = 0) -> List<Edge<Int>> {
  var edges = List<Edge<Int>>()
  for house in first..first + count {
    edges.push(Edge { from: source, to: house, capacity: 2 })
    edges.push(Edge { from: house, to: sink, capacity: 1 })
  }

  edges
}

// Adds an edge in each direction.
pub fn join(edit edges: List<Edge<Int>>, a: Int, b: Int, capacity: Int) {
  edges.push(Edge { from: a, to: b, capacity })
  edges.push(Edge { from: b, to: a, capacity })
}

// Joins a node of a square to the ones on its left and above it.
fn join_neighbors(edit edges: List<Edge<Int>>, node: Int, side: Int, capacity: fn() -> Int) {
  if node % side > 0 { join(edit edges, node, node - 1, capacity()) }
  if node >= side { join(edit edges, node, node - side, capacity()) }
}

// A square of water mains, which is fed along one side and drained along the other.
pub fn grid(side: Int) -> List<Edge<Int>> {
  var rng = random.new(2), edges = List<Edge<Int>>()
  for y in 0..side {
    edges.push(Edge { from: source, to: y * side, capacity: 1000 })
    edges.push(Edge { from: y * side + side - 1, to: sink, capacity: 1000 })
    for x in 0..side {
      join_neighbors(edit edges, y * side + x, side, () => rng.between(1, 100))
    }
  }

  edges
}

pub data Disc { x: Int, y: Int, radius: Int }

pub fn central_disc(side: Int) -> Disc { Disc { x: side / 2, y: side / 2, radius: side / 3 } }

// How far a pixel is outside the disc's rim, which is negative if it's inside.
fn Disc.distance_to(self, x: Int, y: Int) -> Int {
  ((x - @x).pow(2) + (y - @y).pow(2)).isqrt() - @radius
}

// A bright disc on a dark ground, under heavy noise. Each pixel is tied to its four neighbors, and
// to the source or the sink.
pub fn noisy_photo(side: Int) -> List<Edge<Int>> {
  var rng = random.new(1), edges = List<Edge<Int>>()
  disc = central_disc(side)
  for y in 0..side {
    for x in 0..side {
      pixel = y * side + x
      brightness = rng.between(-100, 100) + if disc.distance_to(x, y) < 0 { 20 } else { -20 }
      if brightness > 0 {
        edges.push(Edge { from: source, to: pixel, capacity: brightness })
      } else {
        edges.push(Edge { from: pixel, to: sink, capacity: -brightness })
      }

      join_neighbors(edit edges, pixel, side, () => 40)
    }
  }

  edges
}

// Each pixel is tied to its four neighbors, and only weakly on the rim of a disc. The sources and
// the sinks are strokes of pixels. A rim's pixels are at many distances from any one stroke, and
// each distance takes a phase.
pub fn marked_photo(side: Int, discs: [Disc]) -> List<Edge<Int>> {
  var rng = random.new(1), edges = List<Edge<Int>>()
  for y in 0..side {
    for x in 0..side {
      is_on_rim = discs.any(disc => disc.distance_to(x, y).abs() <= 1)
      join_neighbors(edit edges, y * side + x, side, () => {
        if is_on_rim { 1 } else { rng.between(50, 100) }
      })
    }
  }

  edges
}

// The pixels of a photo from (x, y) rightward.
pub fn stroke(side: Int, x: Int, y: Int, length: Int) -> List<Int> {
  List.filled_by(length, at => y * side + x + at)
}

// An open-pit mine, where a block can be dug only after the five blocks above it.
pub fn mine(side: Int, depth: Int) -> List<Item<(Int, Int, Int)>> {
  var rng = random.new(3), blocks = List<Item<(Int, Int, Int)>>()
  for z in 0..depth {
    for y in z..side - z {
      for x in z..side - z {
        above = [(x, y), (x - 1, y), (x + 1, y), (x, y - 1), (x, y + 1)]
        needs = if z == 0 {
          []
        } else {
          above.map(((x_above, y_above)) => (z - 1, y_above, x_above))
        }

        value = if rng.chance(0.1) { rng.below(4 * z + 1) } else { -3 }
        blocks.push(Item { name: (z, y, x), value, needs })
      }
    }
  }

  blocks
}

// Items from 0 on, each of which has this value and needs the next.
fn chain(length: Int, value: Int) -> List<Item<Int>> {
  List.filled_by(length, name => Item { name, value, needs: [name + 1] })
}

// A chain of gains that just pay for the one cost at its end. Every path has a different length, so
// Dinic's algorithm needs a phase for each, which is as many as it ever can.
pub fn staircase(steps: Int) -> List<Item<Int>> {
  chain(steps, 1) + [Item { name: steps, value: 1 - steps }]
}

// One gain at the top of a chain of costs. It's the street again, as a choice of items.
pub fn ladder(rungs: Int) -> List<Item<Int>> {
  chain(rungs, -1)
    + [Item { name: rungs, value: 0 }, Item { name: -1, value: rungs + 1, needs: [0] }]
}

// A staircase that only breaks even, and many other gains that need one free item. Another item
// needs both that and the last step. So they're all one part, and each phase searches them all.
pub fn crowded_staircase(steps: Int, others: Int) -> List<Item<Int>> {
  var items = staircase(steps)
  items[steps].value -= 1
  items + List.filled_by(others, at => Item { name: -1 - at, value: 2, needs: [steps + 1] }) + [
    Item { name: steps + 1, value: 0 },
    Item { name: steps + 2, value: 0, needs: [steps, steps + 1] },
  ]
}

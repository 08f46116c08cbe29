// Solves large problems of several shapes, and logs how long each takes. The package checks each
// answer itself, and panics if one isn't optimal.
import maxflow { Change, Edge, Item, Limit, Network, Solved, best_subset }
import random
import ./support/timing { check_answer, check_time, time_value, timed }

// Node -1 is the source, and node -2 is the sink.
fn solve(title: Str, edges: [Edge<Int>], limits: [Limit<Int>], expected: Int) {
  (network, _) = timed("{title}, built", () => Network.new(edges, [-1], [-2], limits))
  time_value("{title}, solved", expected, () => network.solve().flow.value)
}

// Starts with no edges, adds them all in one batch, and then narrows every thousandth to 1.
fn change(title: Str, edges: [Edge<Int>], expected: Int) {
  additions = edges.map(edge => Change<Int>.add_edge(edge))
  narrowings = List.filled_by(edges.size / 1000, at => Change<Int>.set_capacity(1000 * at, 1))
  empty = Solved.new(Network<Int>.new([], [-1], [-2]))
  (grown, _) = timed("{title}, added", () => empty.after(additions))
  time_value("{title}, narrowed", expected, () => grown.after(narrowings).solution.flow.value)
}

// Makes the source an ordinary node, which should take no longer than the first solve.
fn shut(title: Str, edges: [Edge<Int>]) {
  network = Network.new(edges, [-1], [-2])
  (solved, first) = timed("{title}, solved", () => Solved.new(network))
  (dry, again) = timed("{title}, shut", () => solved.after([:set_role(-1, :inner)]))
  check_answer(title, dry.solution.flow.value == 0)
  check_time(title, again, most: first)
}

fn choose<N: Ordered + Copy + Owned>(
  title: Str,
  items: [Item<N>],
  expected: Int,
  required: [N] = [],
  ruled_out: [N] = [],
) {
  time_value(title, expected, () => {
    best_subset(items, required, ruled_out).value catch _ { panic("the items are valid") }
  })
}

// A bright disc on a dark ground, under heavy noise. Each pixel is tied to its four neighbors.
fn photo(side: Int) -> List<Edge<Int>> {
  var rng = random.new(1), edges = List<Edge<Int>>()
  for y in 0..side {
    for x in 0..side {
      pixel = y * side + x
      is_in_disc = (x - side / 2).pow(2) + (y - side / 2).pow(2) < (side / 3).pow(2)
      brightness = rng.between(-100, 100) + if is_in_disc { 20 } else { -20 }
      if brightness > 0 {
        edges.push(Edge { from: -1, to: pixel, capacity: brightness })
      } else {
        edges.push(Edge { from: pixel, to: -2, capacity: -brightness })
      }

      if x > 0 { join(edit edges, pixel, pixel - 1, 40) }
      if y > 0 { join(edit edges, pixel, pixel - side, 40) }
    }
  }

  edges
}

fn join(edit edges: List<Edge<Int>>, a: Int, b: Int, capacity: Int) {
  edges.push(Edge { from: a, to: b, capacity })
  edges.push(Edge { from: b, to: a, capacity })
}

// A grid of water mains, which is fed along one side and drained along the other.
fn mains(side: Int) -> List<Edge<Int>> {
  var rng = random.new(2), edges = List<Edge<Int>>()
  for y in 0..side {
    edges.push(Edge { from: -1, to: y * side, capacity: 1000 })
    edges.push(Edge { from: y * side + side - 1, to: -2, capacity: 1000 })
    for x in 0..side {
      junction = y * side + x
      if x > 0 {
        join(edit edges, junction, junction - 1, rng.between(1, 100))
      }

      if y > 0 {
        join(edit edges, junction, junction - side, rng.between(1, 100))
      }
    }
  }

  edges
}

// One path, far longer than a recursive search could follow.
fn chain(length: Int) -> List<Edge<Int>> {
  List.filled_by(length, at => {
    Edge { from: at - 1, to: if at == length - 1 { -2 } else { at }, capacity: 7 + at % 5 }
  })
}

// An open-pit mine, where a block can be dug only after the five blocks above it.
fn mine(side: Int, depth: Int) -> List<Item<(Int, Int, Int)>> {
  var rng = random.new(3), blocks = List<Item<(Int, Int, Int)>>()
  for z in 0..depth {
    for y in z..side - z {
      for x in z..side - z {
        above = [(x, y), (x - 1, y), (x + 1, y), (x, y - 1), (x, y + 1)]
        needs = if z == 0 {
          []
        } else {
          above.map(((x_above, y_above)) => (z - 1, y_above, x_above))
        }

        value = if rng.chance(0.1) { rng.below(4 * z + 1) } else { -3 }
        blocks.push(Item { name: (z, y, x), value, needs })
      }
    }
  }

  blocks
}

// Each step gains 1 and needs the next, and the last has the only cost. Every path has a different
// length, so Dinic's algorithm needs a phase for each, which is as many as it ever can.
fn staircase(steps: Int) -> List<Item<Int>> {
  List.filled_by(steps, step => Item { name: step, value: 1, needs: [step + 1] })
    + [Item { name: steps, value: 1 - steps }]
}

fn main() {
  solve("photo", photo(1000), [], 16_150_608)
  shut("photo that loses its source", photo(1000))
  solve("mains", mains(300), List.filled_by(300 * 300, node => Limit { node, capacity: 90 }), 9213)
  solve("chain", chain(1_000_000), [], 7)
  change("chain in batches", chain(1_000_000), 1)
  choose("mine", mine(150, 40), 219_411)
  choose("staircase", staircase(10_000), 1)

  // Every other step of the lower half is ruled out, and every other of the upper half is required.
  lower = List.filled_by(250_000, at => 499_999 - 2 * at)
  upper = List.filled_by(250_000, at => 999_998 - 2 * at)
  choose("settled staircase", staircase(1_000_000), 500_000 - 999_999, upper, lower)
}

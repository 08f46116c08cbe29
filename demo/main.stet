// Three uses of the package: a town's water mains, a noisy picture, and a choice of projects.
import maxflow { Edge, Item, Limit, Network, best_subset }

fn find_limiting_pipes() {
  pipes: List<Edge<Text>> = [
    Edge { from: "lake", to: "pump", capacity: 90 },
    Edge { from: "well", to: "pump", capacity: 20 },
    Edge { from: "well", to: "farm", capacity: 15 },
    Edge { from: "pump", to: "town", capacity: 60 },
    Edge { from: "pump", to: "farm", capacity: 40 },
  ]

  limits: List<Limit<Text>> = [Limit { node: "pump", capacity: 70 }]
  network = Network.new(pipes, sources: ["lake", "well"], sinks: ["town", "farm"], limits: limits)
  solution = network.solve()
  Console.print("The mains can deliver {solution.flow.value} liters a second.")
  for at, pipe in pipes {
    note = if solution.cut.edges.has(at) { " (a bottleneck)" } else { "" }
    Console.print("  {pipe.from} to {pipe.to}: {solution.flow.amounts[at]}{note}")
  }

  for node in solution.cut.nodes { Console.print("  The {node} is a bottleneck.") }
}

// Each digit is a pixel's brightness.
const picture: List<Text> = [
  "1201021710",
  "0278897201",
  "1892989810",
  "0798819702",
  "2107988120",
  "0610210201",
]

// A node is a pixel's row and column, or one of two terminals outside the picture. Cutting a pixel
// from the terminal that it resembles has a price, and so does cutting it from a neighbor.
fn separate_foreground() {
  light = (-1, 0)
  dark = (-1, 1)
  var edges = List<Edge<(Int, Int)>>()
  for y, row in picture {
    for x, digit in row.bytes {
      brightness = Int(digit - '0')
      edges.push(Edge { from: light, to: (y, x), capacity: brightness })
      edges.push(Edge { from: (y, x), to: dark, capacity: 9 - brightness })
      for neighbor in [(y - 1, x), (y, x - 1)] {
        if neighbor.0 < 0 or neighbor.1 < 0 { continue }
        edges.push(Edge { from: (y, x), to: neighbor, capacity: 2 })
        edges.push(Edge { from: neighbor, to: (y, x), capacity: 2 })
      }
    }
  }

  network = Network.new(edges, [light], [dark]) catch e { panic("{e}") }
  foreground = Set.of(network.solve().source_side)
  Console.print("The picture, and its foreground without the specks:")
  for y, row in picture {
    mask = List.filled_by(row.size, x => if foreground.has((y, x)) { "#" } else { "." })
    Console.print("  {row}  {mask.join("")}")
  }
}

fn choose_projects() {
  projects: List<Item<Text>> = [
    Item { name: "bridge", value: -10 },
    Item { name: "market", value: 6, needs: ["bridge"] },
    Item { name: "mill", value: 7, needs: ["bridge"] },
    Item { name: "tunnel", value: -9 },
    Item { name: "mine", value: 8, needs: ["bridge", "tunnel"] },
  ]

  best = best_subset(projects)
  Console.print("Build {best.items.join(", ")}, for a profit of {best.value}.")
}

fn main() {
  find_limiting_pipes()
  separate_foreground()
  choose_projects()
}

# maxflow
How much can pass through a network, and where is the bottleneck? This Stet package answers both with Dinic's algorithm, and returns a flow and a cut of equal value, which prove each other optimal. It also finds the most valuable subset of items that has all of its own prerequisites. Nodes and items are values of any ordered type, such as texts, numbers, tuples or your own records that say `is Ordered`.

Add it with `stet add DIR you/maxflow`, where DIR is this folder. Then:

```stet
import you/maxflow { Edge, Item, Limit, Network, best_subset, unlimited }

fn main() {
  pipes: List<Edge<Text>> = [
    Edge { from: "lake", to: "pump", capacity: unlimited },
    Edge { from: "pump", to: "town", capacity: 60 },
    Edge { from: "well", to: "town", capacity: 15 },
  ]

  limits: List<Limit<Text>> = [Limit { node: "pump", capacity: 50 }]
  network = Network.new(pipes, sources: ["lake", "well"], sinks: ["town"], limits: limits)
  solution = network.solve()
  Console.print("{solution.flow.value} as {solution.flow.amounts}")  // 65 as [50, 50, 15]
  Console.print("{solution.cut.edges} and {solution.cut.nodes}")  // [2] and ["pump"]

  projects: List<Item<Text>> = [
    Item { name: "bridge", value: -10 },
    Item { name: "market", value: 6, needs: ["bridge"] },
    Item { name: "mill", value: 7, needs: ["bridge"] },
    Item { name: "folly", value: -1 },
  ]

  best = best_subset(projects)
  Console.print("{best.value} from {best.items}")  // 3 from ["bridge", "market", "mill"]
}
```

demo/main.stet also separates a picture's foreground from its background. Build it with `stet build demo/main.stet -o tmp/demo`, and run tmp/demo.

| Call | What it does | It fails if |
|-|-|-|
| `Network.new(edges, sources, sinks, limits)` | Makes a network of all the nodes that are mentioned. `limits` is optional. | A capacity or a limit is negative, a node is both a source and a sink, or a node has a NaN. |
| `network.solve()` | Returns a maximum `flow`, the minimum `cut` that's nearest to the sources, and the `source_side`, which is the nodes that a source still reaches. | Nothing limits some path from a source to a sink (`:unbounded`, with that path), or the flow's value doesn't fit in an Int (`:overflow`). |
| `network.check(flow, cut)` | Confirms that a flow and a cut from anywhere prove each other optimal. | They don't. The failure says what's wrong. |
| `best_subset(items)` | Returns the best subset and its value. Of those that tie, it's the smallest. | A name is repeated or has a NaN, a prerequisite isn't an item, or the sum of the gains doesn't fit in an Int. |

Results refer to an edge by its position in your list, and list nodes and items in ascending order. Three things may surprise you:
- An edge goes one way, so give a two-way pipe an edge in each direction. Both may then carry something, and the pipe's real flow is their difference.
- A limit bounds all that enters a node and all that leaves it, even at a source or a sink. So a limit on a town also holds back the water that passes through it to the next. To limit only what the town uses, make a separate node the sink, and join the town to it by an edge of that capacity. The same goes for a well.
- The cut can have an edge or a node of capacity 0 that leads to no sink, and so isn't a bottleneck.

## Speed
Making a network sorts its nodes once. Solving takes at worst nodes squared times edges, and usually far less. A node's limit counts as an edge there, and so does each item and prerequisite. Checking takes linear time, plus a sort if the cut's nodes aren't in order. These times are from test/large.stet, on one core, and include making the network and checking the answer.

| Problem | Size | Time |
|-|-|-|
| A noisy photo | 1,000,000 pixels, 5,000,000 edges | 3 s, in 750 MB |
| A grid of mains, with a limit on each junction | 90,000 nodes, 360,000 edges | 4 s |
| One long path | 1,000,000 edges | 0.2 s |
| An open-pit mine | 510,000 items, 2,500,000 prerequisites | 5 s |
| One chain of prerequisites, each with a gain | 10,000 items | 1.5 s |

Some shapes are bad ones for Dinic's algorithm. The time for that last chain grows with the square of its length. slow/bad_shapes.stet has more:
- One long main with a tap at each junction grows in the same way, and so does one gain that needs a chain of costs. With 40,000 taps or costs, each takes about 15 s.
- A photo in which only two strokes are marked as foreground and background takes a minute or more for 1,000,000 pixels, and under 2 s for 100,000. In the table's photo, every pixel has its own edge to the source or the sink.

## What's proved, checked and tested
**Proved,** for nodes and items that are Ints, F64s or Texts:
- `Network.new` returns a network with the edges, sources, sinks and limits that you gave it, and no other node. It fails just when the table above says, and the failure names something that's at fault.
- `check` accepts a flow and a cut if they're right, and only then. Right means that the flow is within every capacity and limit, it balances at every node that isn't a source or a sink, and its value is what the sources send. It also means that the cut is of the network's own edges and nodes, no path from a source to a sink avoids it, and its capacity is the flow's value. No other flow is then larger, and no other cut smaller.
- `solve` returns such a pair, unless there's none. It fails with `:unbounded` only with a real path from a source to a sink on which nothing has a limit. It fails with `:overflow` only if the network has a cut, and no cut's capacity fits in an Int.
- `source_side` is exactly the nodes that a source still reaches once the cut is removed. Any other minimum cut leaves the sources all of those nodes too.
- `best_subset` returns a subset of your items that has all of its prerequisites and the value that's stated. No other such subset is worth more, and any that ties contains it. It fails just when the table says, and the failure names something that's at fault.
- The cut's edges and nodes, `source_side` and a subset's items are in ascending order, with no repeats.
- None of the four calls panics or runs forever, as long as there's enough memory.
- The loops in the solver's phases make at most a constant times nodes squared times edges passes. The proof counts the calls of `work.step()`, which each of those loops makes, so it wouldn't see a new loop that left that out.

**Checked on every call, as well:** `solve` and `best_subset` still put each answer through a checker that shares no code with the solver. That's proved to pass, so it's a safeguard for a change to the solver that's built without its proofs. It works on numbered nodes, so it wouldn't notice a mistake in numbering yours.

**Only tested:**
- The time of everything outside the solver's phases, including that `check` is linear. test/growth.sh counts all the work of each call on a few shapes at two sizes, and fails if it grows too fast.
- That the `Flaw` which `check` reports is really there, and the failures' messages.
- Other types of node. The tests use tuples too, and your own program can prove the main rules for its type, as below.

The tests also compare answers with exhaustive search on small inputs, and with a textbook solver on networks of up to 40 nodes and 200 edges that have limits and several sources and sinks.

**In your own proofs,** you can rely on the package's claims, and Stet then proves them again for your type of node. slow/own_type.sh does that for a record, in about a minute. To rule out a panic, put `claim never panics` on your function that makes the calls. Stet refuses them under `must not panic`, which doesn't use the package's claims, but accepts them under `must only panic explicitly`.

# maxflow
How much can pass through a network, and where is the bottleneck? This Stet package answers both with Dinic's algorithm, and returns a flow and a cut of equal value, which prove each other optimal. You can change a solved network, and solve it again from the last answer. It also finds the most valuable subset of items that has all of its own prerequisites. Nodes and items are values of any ordered type, such as texts, numbers, tuples or your own records that say `is Ordered`.

Add it with `stet add DIR you/maxflow`, where DIR is this folder. Then:

```stet
import you/maxflow { Edge, Item, Limit, Network, best_subset, unlimited }

fn main() {
  pipes: List<Edge<Text>> = [
    Edge { from: "lake", to: "pump", capacity: unlimited },
    Edge { from: "pump", to: "town", capacity: 60 },
    Edge { from: "well", to: "town", capacity: 15 },
  ]

  limits: List<Limit<Text>> = [Limit { node: "pump", capacity: 50 }]
  network = Network.new(pipes, sources: ["lake", "well"], sinks: ["town"], limits: limits)
  solution = network.solve()
  Console.print("{solution.flow.value} as {solution.flow.amounts}")  // 65 as [50, 50, 15]
  Console.print("{solution.cut.edges} and {solution.cut.nodes}")  // [2] and ["pump"]

  projects: List<Item<Text>> = [
    Item { name: "bridge", value: -10 },
    Item { name: "market", value: 6, needs: ["bridge"] },
    Item { name: "mill", value: 7, needs: ["bridge"] },
    Item { name: "folly", value: -1 },
  ]

  best = best_subset(projects)
  Console.print("{best.value} from {best.items}")  // 3 from ["bridge", "market", "mill"]
}
```

demo/main.stet also separates a picture's foreground from its background. Build it with `stet build demo/main.stet -o tmp/demo`, and run tmp/demo.

| Call | What it does | It fails if |
|-|-|-|
| `Network.new(edges, sources, sinks, limits)` | Makes a network of all the nodes that are mentioned. `limits` is optional. | A capacity or a limit is negative, a node is both a source and a sink, or a node has a NaN. |
| `network.solve()` | Returns a maximum `flow`, the minimum `cut` that's nearest to the sources, and the `source_side`, which is the nodes that a source still reaches. | Nothing limits some path from a source to a sink (`:unbounded`, with that path), or the flow's value doesn't fit in an Int (`:overflow`). |
| `network.check(flow, cut)` | Confirms that a flow and a cut from anywhere prove each other optimal. | They don't. The failure says what's wrong. |
| `Solved.new(network)` | Solves a network, and keeps the `network` with its `solution`. | `solve` would. |
| `solved.after(batch)` | Returns a new `Solved`, with a batch of changes made. Its `joined` and `left` are the nodes that came to the source side or went from it. | A change names no edge, has a negative capacity or limit, or has a NaN (a `ChangeError`, with the first such change's `position` in the batch and its `mistake`). Or `solve` would fail on the network after the whole batch. |
| `best_subset(items, required, ruled_out)` | Returns the best subset that has every required item and none that's ruled out, and its value. Of those that tie, it's the smallest. Both lists are optional. | Two items have one name, any name has a NaN, a prerequisite isn't an item, or the sum of the gains doesn't fit in an Int, even if the items at fault are ruled out. Or the lists can't be met, as [below](#requiring-items-and-ruling-them-out). |

Results refer to an edge by its position in your list, and list nodes and items in ascending order. Four things may surprise you:
- **A misspelled source, sink or limit isn't refused.** It's taken as a new node that has no edges, so the node that you meant is left without its role or limit, and the answer is for that other network. The same goes for `:set_role` and `:set_limit` in a batch. If names are typed in, check them against your edges first.
- An edge goes one way, so give a two-way pipe an edge in each direction. At most one of them then carries anything. No answer has flow that goes round in a circle, so all that an edge carries is on its way from a source to a sink. `check` still accepts an answer from elsewhere that has circles.
- A limit bounds all that enters a node and all that leaves it, even at a source or a sink. So a limit on a town also holds back the water that passes through it to the next. To limit only what the town uses, make a separate node the sink, and join the town to it by an edge of that capacity. The same goes for a well.
- The cut can have an edge or a node of capacity 0 that leads to no sink, and so isn't a bottleneck.

## Requiring items, and ruling them out
To go on from the example above, say that the bridge is under contract, and the mill was refused its permit:

```stet
plan = best_subset(projects, required: ["bridge"], ruled_out: ["mill"])
Console.print("{plan.value} from {plan.items}")  // -4 from ["bridge", "market"]
```

The value is the sum of the chosen items' own values, so it can be negative. Either list may be left out, be in any order, or repeat a name. They add four cases to `SubsetError`, so a `match` on one needs arms for them, or an `else`. A call with no lists never gets them.

| Failure | What's wrong |
|-|-|
| `:not_an_item(name)` | A name in either list isn't an item. |
| `:in_both_lists(name)` | An item is both required and ruled out. |
| `:needs_ruled_out(name, need)` | A required item needs one that's ruled out, directly or through others. |
| `:too_costly` | The best value is below the smallest Int. |

## Changing a solved network
To go on from the example above, import `Solved` too:

```stet
start = Solved.new(network)
enlarged = start.after([:set_limit("pump", 70)])
Console.print("{enlarged.solution.flow.value}, with {enlarged.joined}")  // 75, with ["pump"]

// This is a separate trial, since `start` never changes.
var trial = start.after([:set_capacity(2, 0)])
trial = trial.after([:add_edge(Edge { from: "well", to: "farm", capacity: 9 }), :set_role("farm", :sink)])
Console.print("{trial.solution.flow.amounts}")  // [50, 50, 0, 9]
trial.network.check(trial.solution.flow, trial.solution.cut)
```

| Change | What it does |
|-|-|
| `:set_capacity(position, capacity)` | Sets an edge's capacity, which may be 0 or `unlimited`. |
| `:add_edge(edge)` | Adds an edge at the next position. Edges are never removed. |
| `:set_limit(node, limit)` | Replaces a node's limit. `unlimited` lifts it. |
| `:set_role(node, role)` | Makes a node a `:source`, a `:sink`, or `:inner`, which is neither. |

Changes apply in order, and may name new nodes, so a misspelled name makes one. The value, the cut and the source side are those that solving afresh would give, though the amounts may differ. Nothing flows into a source or out of a sink. If the last flow, with 0 on new edges, keeps that rule and is still valid and maximum, every edge keeps its amount.

## Speed
Making a network sorts its nodes once. Solving takes at worst nodes squared times edges, and usually far less. A node's limit counts as an edge there, and so does each item and prerequisite. Required and ruled-out items add only the sorting of their lists to that worst case. Checking takes linear time, plus a sort if the cut's nodes aren't in order. These times are from test/large.stet, on one core, and include making the network and checking the answer.

| Problem | Size | Time |
|-|-|-|
| A noisy photo | 1,000,000 pixels, 5,000,000 edges | 4.5 s, in 750 MB |
| A grid of mains, with a limit on each junction | 90,000 nodes, 360,000 edges | 5.5 s |
| One long path | 1,000,000 edges | 0.25 s |
| An open-pit mine | 510,000 items, 2,500,000 prerequisites | 5.5 s |
| One chain of prerequisites, each with a gain | 10,000 items | 2.3 s |

Unrelated parts are solved one at a time, so in one call they take about as long as they do in all in separate calls. Parts are unrelated if they share no item, or no node except sources and sinks that have no limit. That chain and 1,000,000 gains that need nothing take 2.8 s together, in slow/parts.stet.

An `:unbounded` failure takes linear time once the network is built or changed, whatever else is in it. For a main of 100,000 segments and as many wells, that's 5 ms.

### Shapes that are still slow
In each of the first four, the time grows with the square of the length. The first row is from slow/parts.stet, and the others from slow/bad_shapes.stet.

| Shape | Size | Time |
|-|-|-|
| A chain of gains, as above, or a main with a well at each junction | 10,000 items or wells | 2.3 s |
| A main with a tap at each junction, or one gain that needs a chain of costs | 40,000 taps or costs | 18 s |
| A long trunk that fans out to many towns | 40,000 segments and towns | 35 s |
| Two pipes side by side that meet at each junction, with capacities that vary | 40,000 segments | 30 s |
| A slow part that's joined to a large one, even by a single prerequisite or edge | A chain of 1,000, and 1,000,000 other items | 27 s |
| A photo in which only two strokes are marked as foreground and background | 1,000,000 pixels | 75 s |

That last photo takes 2 s with 100,000 pixels. In the noisy photo, by contrast, every pixel has its own edge to the source or the sink.

### Batches
A batch has the same worst case, beyond sorting the nodes that it names, and earlier batches add nothing to its time or memory. Even an empty one copies the network and checks the answer. Taking back the flow that no longer fits takes linear time, so a batch that has no new flow to find is quick. These times are from test/waits.stet and test/large.stet.

| Batch | Time |
|-|-|
| Bursting the first segment of a main that has 10,000 taps | 5 ms |
| Narrowing all 100,000 segments of a pipeline, in any order | 30 ms |
| Making the noisy photo's source an ordinary node | 1 s |

These are from slow/strokes.stet, on a 700 by 700 photo of a large disc and a small one, with a stroke of sources on the large disc and a stroke of sinks in the corner that's farthest from the small one.

| Batch | Time | Building and solving afresh |
|-|-|-|
| Widening one cut edge | 0.4 s | 27 s |
| Closing one | 0.5 s | 30 s |
| Adding a ten-pixel stroke on the small disc | 5.5 s | 30 s |
| Erasing that stroke again | 0.5 s | 31 s |
| Erasing the large disc's stroke instead | 0.5 s | 13 s |

Three kinds of batch are still slow:
- One that has much new flow to find, or to send another way, can take about as long as solving afresh. Opening the source of the main with 40,000 taps takes 17 s.
- A new stroke's time grows with the outline of its object. That small disc is 60 pixels across. At 100 pixels, adding the stroke takes a quarter of the time of solving afresh, and at 140 nearly two fifths.
- One whose new flow closes many long circles takes their total length to remove them, which can be far slower than solving afresh. With 40,000 return pipes round one line of 40,000 segments, it takes 3 s, against 0.01 s.

Even a batch that changes little takes somewhat longer than solving afresh if the network is as easy as one long path.

## What's proved, checked and tested
**Proved,** for nodes and items that are Ints, F64s or Texts, except that `Solved.new` is proved only for Ints:
- `Network.new` returns a network with the edges, sources, sinks and limits that you gave it, and no other node. It fails just when the first table says, and the failure names something that's at fault.
- `check` accepts a flow and a cut if they're right, and only then. Right means that the flow is within every capacity and limit, it balances at every node that isn't a source or a sink, and its value is what the sources send. It also means that the cut is of the network's own edges and nodes, no path from a source to a sink avoids it, and its capacity is the flow's value. No other flow is then larger, and no other cut smaller.
- `solve` returns such a pair, unless there's none. It fails with `:unbounded` only with a real path from a source to a sink on which nothing has a limit. It fails with `:overflow` only if the network has a cut, and no cut's capacity fits in an Int.
- `source_side` is exactly the nodes that a source still reaches once the cut is removed. Any other minimum cut leaves the sources all of those nodes too.
- `after` returns a network with just the edges, roles and limits that the changes give when they're made in order, and no node that has none of those. It refuses a batch just when the first table says, with the first bad change and a mistake that it really has. It fails with `:unbounded` or `:overflow` only if that's true of the changed network.
- After any run of batches, `check` accepts the solution, and calling `solve` on the changed network gives the same value, cut and source side. `joined` and `left` are exactly the differences between the last two source sides.
- No solution, fresh or after a batch, has a circle of edges that all carry flow. No edge carries more than the value, so when that's 0, so is every amount.
- In no solution does anything flow into a source or out of a sink. If the last flow keeps that rule after a batch, and is still valid and maximum, it's the new flow.
- `best_subset` returns a subset of your items, with its real value. The subset has all of its prerequisites, every required item, and none that's ruled out. No other such subset is worth more, and any that ties contains it.
- `best_subset` fails just when the tables of calls and of failures say, and any item that a failure names is really at fault. But the proof would also allow `:too_costly` when your two lists contradict each other. Only the tests show that you then get `:in_both_lists` or `:needs_ruled_out`.
- The cut's edges and nodes, `source_side`, `joined`, `left` and a subset's items are in ascending order, with no repeats.
- The search for flow is never started on a network that's unbounded.
- None of the six calls panics or runs forever, as long as there's enough memory.
- The solver's search for flow takes at most a constant times nodes squared times edges steps, for a batch or a subset too, including the steps that find the parts and remove circles. That's only a worst case, and a batch can be far slower than solving afresh. Taking back the flow that a batch leaves no room for takes at most a constant times nodes plus edges steps. A step is a call of `work.step()`, which each loop of the search makes, so the proof wouldn't see a new loop that left it out.

A failed batch or another trial can't change a `Solved`, since `after` only reads it, which the compiler enforces.

**Checked on every call, as well:** `solve`, `after` and `best_subset` put each answer through a checker that shares no code with the solver. It's proved to pass, so it only matters if someone changes the solver and builds it without the proofs. It wouldn't notice a circle, or a mistake in turning your nodes into the solver's numbers, or in working out which items your two lists force in or out. All three are ruled out by the proofs.

**Only tested:**
- The time of everything outside the solver's search, including that `check` is linear. test/growth.sh counts all the work of each call on a few shapes at two sizes, and fails if it grows too fast. It does the same for a long batch, for one that follows many others, for batches that stop or narrow a flow, and for `:unbounded` failures.
- That unrelated parts take at most twice the work in one call that they do in separate calls. test/growth.sh counts that too.
- That each edge's flow can be traced from a source to a sink. It follows from the proved rules on balance and on circles, but no claim says it in those words.
- That giving `Network.new` your own changed lists comes to the same as a batch, down to the path in an `:unbounded`. Each is proved to make the network that it's asked for, but no proof compares the two. The tests do, on runs of random batches.
- That the `Flaw` which `check` reports is really there, which of several faults `best_subset` reports, and the failures' messages.
- Other types of node. The tests use tuples too, and your own program can prove the main rules for its type, as below.

The tests also compare answers with exhaustive search on small inputs, and with a textbook solver on networks of up to 40 nodes and 200 edges that have limits and several sources and sinks.

**In your own proofs,** you can rely on the package's claims, and Stet then proves them again for your type of node. slow/own_type.sh does that for a record, in about a minute. A subset is `is_best_allowed` for its two lists, and with no lists it's also `is_best` and `is_smallest`. To rule out a panic, put `claim never panics` on your function that makes the calls. Stet refuses them under `must not panic`, which doesn't use the package's claims, but accepts them under `must only panic explicitly`.

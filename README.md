# maxflow
How much can pass through a network, and where is the bottleneck? This Stet package answers both with Dinic's algorithm. It returns a flow and a cut of equal value, which prove each other optimal. It can also change a solved network and solve it again, and find the most valuable subset of items that has all of its own prerequisites.

## Solving a network
Make a program with `stet new DIR tool empty`. In its folder, run `stet add PACKAGE you/maxflow`, where PACKAGE is this folder. Put this in src/main.stet, and run it with `stet run src/main.stet`.

```stet
import you/maxflow { Edge, Limit, Network, Solved, unlimited }

fn main() {
  pipes: List<Edge<Text>> = [
    Edge { from: "lake", to: "pump", capacity: unlimited },
    Edge { from: "pump", to: "town", capacity: 60 },
    Edge { from: "well", to: "town", capacity: 15 },
  ]

  limits: List<Limit<Text>> = [Limit { node: "pump", capacity: 50 }]
  network = Network.new(pipes, sources: ["lake", "well"], sinks: ["town"], limits: limits)
  solution = network.solve()
  Console.print("{solution.flow.value} as {solution.flow.amounts}")  // 65 as [50, 50, 15]
  Console.print("{solution.cut.edges} and {solution.cut.nodes}")  // [2] and ["pump"]

  enlarged = Solved.new(network).after([:set_limit("pump", 70)])
  Console.print("{enlarged.solution.flow.value}, with {enlarged.joined}")  // 75, with ["pump"]
}
```

The town can get 65, and the bottlenecks are the pump and edge 2, which is the well's pipe. With a larger pump it gets 75.

A node can be of any ordered type, such as a text, a number, a tuple or your own record that says `is Ordered`. Limits are optional. Results refer to an edge by its position in your list, and list nodes in ascending order. The cut is the minimum one that's nearest to the sources, and `source_side` has the nodes that a source still reaches once it's removed.

`Network.new` refuses a negative capacity or limit, a node that's both a source and a sink, and a node with a NaN. `solve` fails with `:unbounded` and a path if nothing limits that path, and with `:overflow` if the value doesn't fit in an Int. `network.check(flow, cut)` confirms that a flow and a cut from anywhere prove each other optimal, or fails and says what's wrong.

### Four things that may surprise you
- **A misspelled source, sink or limit isn't refused,** even in a batch. It's taken as a new node that has no edges, so the answer is for a network that you didn't mean. If names are typed in, check them against your edges first.
- An edge goes one way, so give a two-way pipe an edge in each direction. At most one of them then carries anything, since no answer has flow that goes round in a circle. `check` still accepts circles in an answer from elsewhere.
- A limit bounds all that enters a node and all that leaves it, even at a source or a sink. So a limit on a town also holds back the water that passes through it. To limit only what the town uses, join it to a separate sink by an edge of that capacity. The same goes for a well.
- The cut includes edges and nodes of capacity 0 as it does any others. One of those may lead to no sink, and so not be a bottleneck.

## Changing a solved network
`Solved.new(network)` solves a network, or fails as `solve` would, and keeps the `network` with its `solution`. `solved.after(batch)` makes a list of changes in order, and returns a new `Solved`. The old one stays as it was, so you can try several batches from one start.

| Change | What it does |
|-|-|
| `:set_capacity(position, capacity)` | It sets an edge's capacity, which may be 0 or `unlimited`. |
| `:add_edge(edge)` | It adds an edge at the next position. Edges are never removed. |
| `:set_limit(node, limit)` | It replaces a node's limit, and `unlimited` lifts it. |
| `:set_role(node, role)` | It makes a node a `:source`, a `:sink`, or `:inner`, which is neither. |

The value, the cut and the source side are those of solving afresh, though the amounts may differ. If the last flow, with 0 on new edges, is still valid and maximum, and none of it enters a source or leaves a sink, every edge keeps its amount. `joined` and `left` are the nodes that came to the source side or went from it.

A change may name a new node. If one names no edge, or has a negative number or a NaN, the batch fails with a `ChangeError` that has the first such change's `position` and `mistake`. Otherwise it fails only if `solve` would on the network after the whole batch.

## Choosing the best subset
```stet
import you/maxflow { Item, best_subset }

fn main() {
  projects: List<Item<Text>> = [
    Item { name: "bridge", value: -10 },
    Item { name: "market", value: 6, needs: ["bridge"] },
    Item { name: "mill", value: 7, needs: ["bridge"] },
    Item { name: "folly", value: -1 },
  ]

  best = best_subset(projects)
  Console.print("{best.value} from {best.items}")  // 3 from ["bridge", "market", "mill"]

  plan = best_subset(projects, required: ["bridge"], ruled_out: ["mill"])
  Console.print("{plan.value} from {plan.items}")  // -4 from ["bridge", "market"]
}
```

Of the subsets that tie, you get the smallest, in ascending order. Requiring an item brings in all that it needs, so the value can be negative. Ruling one out keeps out all that need it. Either list may be left out, be in any order, or repeat a name.

The call fails if two items have one name, any name has a NaN, a prerequisite isn't an item, or the sum of the gains doesn't fit in an Int, even if the items at fault are ruled out. Only a call with lists can get the other four cases of `SubsetError`:
- `:not_an_item` means that a listed name isn't an item.
- `:in_both_lists` means that an item is both required and ruled out.
- `:needs_ruled_out` means that a required item needs one that's ruled out, directly or through others.
- `:too_costly` means that the best value is below the smallest Int.

## What's quick and what's slow
Solving takes at worst nodes squared times edges, where a limit, an item and a prerequisite each count as an edge. Beyond that, a call only sorts the names that you give it. Checking an answer and finding that a flow is unbounded take linear time, though `check` sorts a cut's nodes if they're out of order.

Most problems take far less than the worst case. On one core, a **noisy photo** of a million pixels, each with its own edge to the source or the sink, takes about 3 s and 750 MB. A **grid** of 90,000 limited junctions and a **mine** of 510,000 blocks take about 3 s each too. A **pipeline**, which is one long path, takes 0.2 s for a million segments.

A network's *parts* share no node except sources and sinks that have no limit, and a subset's share no item. They're solved separately, so one call takes about as long as a call for each would.

These shapes are slow. In all but the last two, the time grows with the square of the length.

| Shape | What it is | Size | Time |
|-|-|-|-|
| staircase | A chain of gains, each of which needs the next | 10,000 items | 2 s |
| aqueduct | A main with a well at each junction | 10,000 wells | 2 s |
| ladder | One gain that needs a chain of costs | 40,000 costs | 12 s |
| street | A main with a tap at each junction | 40,000 taps | 12 s |
| fan | A pipeline that fans out to many towns | 40,000 segments and towns | 24 s |
| twins | Two pipelines of varying capacity that meet at each junction | 40,000 segments | 20 s |
| crowded staircase | A slow part that's joined to a large one, even by one prerequisite or edge | 1,000 steps and 1,000,000 other items | 13 s |
| marked photo | A photo whose only sources and sinks are two strokes | 1,000,000 pixels | 47 s |

A batch has the same worst case, and earlier batches add nothing to its time or memory. Flow that no longer fits is taken back in linear time, so a batch is quick if it has little new flow to find. Widening or closing an edge of a marked photo takes half a second, where solving afresh takes 25 s. These batches are slower:
- One that has much new flow to find, or to send another way, can take as long as solving afresh. Opening the source of the street above takes 15 s.
- A new stroke on a marked photo takes longer the larger its object is. It takes a fifth of the time of solving afresh for a disc 60 pixels across, and nearly two fifths for one of 140.
- One whose new flow closes many long circles can be far slower than solving afresh. Adding 40,000 **return pipes** round a pipeline of 40,000 segments takes 3 s, against 0.01 s.
- Every batch copies the network and checks the answer. So on a network as easy as a pipeline, even a small one is somewhat slower than solving afresh.

## What's proved, and what's only tested
These are proved for nodes and items that are Ints, F64s or Texts, except that `Solved.new` is proved only for Ints.
- `Network.new` makes just the network that you describe.
- `check` accepts a flow and a cut exactly when the flow is within every capacity and limit and balances at each inner node, the cut separates the sources from the sinks, and the flow's value is the cut's capacity. No flow is then larger, and no cut smaller.
- `solve` returns such a pair if there is one, with the nearest cut and its true source side. No flow goes round in a circle, into a source or out of a sink, and no edge carries more than the value.
- `after` makes just the changes that you ask for. After any run of batches, its answer has all that `solve` promises, with the value, cut and source side that `solve` would give. It keeps a flow that's still a maximum, as described above, and `joined` and `left` are exact.
- `best_subset` returns the smallest of the best subsets that have their prerequisites and fit your two lists, with its real value.
- Those calls fail just when this page says. Except in `check`, a failure names something that's really at fault. But the proof would also allow `:too_costly` for two lists that contradict each other.
- The nodes, the items and the cut's edges in a result are in ascending order, with no repeats.
- No call panics or runs forever, as long as there's enough memory.
- The search for flow keeps to the worst case above, and is never started on an unbounded network. Taking flow back is linear. Both proofs count the calls of `work.step()`, so they wouldn't see a new loop that left it out.

`solve`, `after` and `best_subset` also put every answer through a checker that shares no code with the solver. It's proved to pass, so it only matters in a build that skips the proofs, and it doesn't look for circles or for mistakes in numbering your nodes or applying your two lists.

These are only tested:
- The work outside that search grows no faster than this page says, and parts take at most twice the work in one call that they do in separate calls.
- Each edge's flow can be traced from a source to a sink.
- A batch comes to the same as giving `Network.new` your own changed lists, down to the path in an `:unbounded`.
- The flaw that `check` reports is really there. Lists that contradict each other get `:in_both_lists` or `:needs_ruled_out`. Several faults are reported in the order that NOTES.md gives, and the failures' messages are right.
- Other types of node work too.

The tests also compare answers with exhaustive search on small inputs, and with a textbook solver on larger ones.

Your own proofs can rely on the package's claims, and Stet then proves them again for your type of node, as slow/own_type.sh shows. For example, a subset is `is_best_allowed` for its two lists, and with no lists it's also `is_best` and `is_smallest`. To rule out a panic, put `claim never panics` on your function that makes the calls. They're accepted under `must only panic explicitly`, but not under `must not panic`, which doesn't use the package's claims.

## Where things are
- maxflow.stet has networks, changes.stet has batches, and subsets.stet has subsets. proofs/ says what their claims mean, and proved.stet has them proved for each type.
- solver/ does the work on numbered nodes, with its own proofs and unit tests.
- tests/ has the tests of the public calls, which `stet test` runs.
- test/ has scripts that check large inputs, the growth of work and an importer's proofs. `stet test --scripts` runs those too. The shapes named above and the timer are in test/support/.
- slow/ has scripts that take too long for that, or whose times are too close to compare on a busy machine. Each says at its top how to run it.
- demo/main.stet also separates a picture's foreground from its background. Run it with `stet run demo/main.stet`.
- SPEC.md is the owner's brief, and NOTES.md has the rules that must always hold and the finer ones.

A change has to pass `stet prove --thorough`, and then `stet test --thorough --scripts`.

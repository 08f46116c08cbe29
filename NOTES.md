# Notes

## Open questions
- **May a node be both a source and a sink?** The spec doesn't say. It's refused, since no edge could cut such a node from itself.
- **What does a limit on a source or a sink mean?** The spec doesn't say. It bounds all that passes through the node, which can then be in the cut. So if a wide main runs through a town with a limit of 5 to one with a limit of 20, the flow is 5. If a limit there meant a demand or a yield, it would be 25.
- **Must it be Dinic's algorithm?** The spec says so, and it is. But a photo of a million pixels that's marked with two strokes takes a minute or more, and long chains take time that grows with their square (README.md, Speed). Push-relabel is far quicker on that photo, but would need a new solver and new proofs.
- **Should `best_subset` answer whenever its answer fits in an Int?** It fails with `:overflow` if the sum of all the gains doesn't fit. So an item that's given the largest Int, to force it in, is refused if any other item has a gain, even when its costs would bring the answer back in range. Answering would need wider flows.
- **Should the cut leave out what it doesn't need?** It has every edge and node of capacity 0 on the border of the source side, even one that leads to no sink. Leaving those out would give a shorter list of bottlenecks, and a larger source side.
- **Should flow that goes round in a circle be removed?** It isn't, so both edges of a two-way pipe may carry something. The flow is still valid and maximum.
- **Must `check` be linear for a cut in any order?** It's linear if the cut's nodes ascend, as those from `solve` do, and otherwise sorts them. Avoiding that would need nodes that can be hashed, which floats can't.

## Rules that must always hold
1. No edge carries more than its capacity, and no node more than its limit.
2. What enters a node leaves it, except at sources and sinks.
3. With the cut's edges and nodes removed, nothing gets from a source to a sink.
4. The cut's capacity equals the flow's value, so no flow is larger and no cut is smaller. The checker accepts nothing less.
5. The chosen subset has all of its own prerequisites, and no other such subset is worth more.
6. Results speak only of my own nodes and edges, and never of a helper.
7. I get an exact answer in at worst nodes squared times edges, or am told that it's too large or unbounded. I never get a wrapped or clamped number.

## Other rules
- If a node has several limits, the smallest applies.
- A source, a sink or a limit may name a node that has no edges, so a misspelled one isn't refused. It may be repeated. With no sources or no sinks, the flow is 0.
- Parallel edges and loops are allowed, and each has its own amount.
- The cut includes edges and nodes of capacity 0, as it does any others, so removing it really separates.
- `check` takes a cut's edges and nodes in any order, and counts a repeat once. It allows flow into a source or out of a sink, and takes the value to be what leaves the sources less what enters them.
- Items may need themselves or each other. Those in a cycle are chosen together or not at all.

# Notes

## Open questions
- **May a node be both a source and a sink?** The spec doesn't say. It's refused, since no edge could cut such a node from itself.
- **Does a limit apply to a source or a sink?** The spec doesn't say. It does, so it can stand for a well's yield or a town's demand, and such a node can be in the cut.

## Rules that must always hold
1. No edge carries more than its capacity, and no node more than its limit.
2. What enters a node leaves it, except at sources and sinks.
3. With the cut's edges and nodes removed, nothing gets from a source to a sink.
4. The cut's capacity equals the flow's value, so no flow is larger and no cut is smaller. The checker accepts nothing less.
5. The chosen subset has all of its own prerequisites, and no other such subset is worth more.
6. Results speak only of my own nodes and edges, and never of a helper.
7. I get an exact answer in at worst nodes squared times edges, or am told that it's too large or unbounded. I never get a wrapped or clamped number.

## Other rules
- If a node has several limits, the smallest applies.
- A source, a sink or a limit may name a node that has no edges, and may be repeated. With no sources or no sinks, the flow is 0.
- Parallel edges and loops are allowed, and each has its own amount.
- The cut includes any edge of capacity 0 that it needs in order to separate.
- `check` takes a cut's edges and nodes in any order, and counts a repeat once. It allows flow into a source or out of a sink, and takes the value to be what leaves the sources less what enters them.
- Items may need themselves or each other. Those in a cycle are chosen together or not at all.

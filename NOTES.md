# Notes

## Rules that must always hold
1. No edge carries more than its capacity, and no node more than its limit. What enters a node leaves it, except at sources and sinks.
2. All that an edge carries is on its way from a source to a sink. No answer has flow that goes round in a circle, into a source or out of a sink.
3. With the cut's edges and nodes removed, nothing gets from a source to a sink. The cut's capacity equals the flow's value, so no flow is larger and no cut is smaller. The checker accepts nothing less.
4. The chosen subset has all of its own prerequisites, every item that I required, and none that I ruled out. No other such subset is worth more, and any that ties contains it. A list that's left out is an empty one.
5. Results speak only of my own nodes and edges, and never of a helper.
6. I get an exact answer in at worst nodes squared times edges, or am told that it's too large or unbounded. I never get a wrapped or clamped number.
7. After any run of batches, the value, the cut and the source side are exactly those that I'd get by building the changed network and solving it afresh, and the checker accepts the flow with that cut.
8. A batch that fails, for any reason, changes nothing. I still have the network and the answer from before it, and can go on from them.

## Other rules
- A source, a sink or a limit may be repeated. If a node has several limits, the smallest applies.
- With no sources or no sinks, the flow is 0.
- Parallel edges and loops are allowed, and each has its own amount.
- `check` takes a cut's edges and nodes in any order, and counts a repeat once. It allows flow round a circle, into a source or out of a sink, and takes the value to be what leaves the sources less what enters them.
- Items may need themselves or each other. Those in a cycle are chosen together or not at all.
- When required items cost a great deal, only the best subset's value has to fit in an Int, and not the sum of its costs.
- If a call of `best_subset` has several faults, the first of these is reported: a NaN anywhere, a repeated item, a prerequisite that isn't an item, a listed name that isn't an item, a name in both lists, gains that are too large, a required item that needs a ruled-out one, and a value that's too low.
- A change in a batch overrides an earlier one, and may refer to an edge that the batch has already added. But a bad change is refused even if it's overridden.
- If a change has two faults, a missing edge is reported before a negative number, and that before a NaN.
- A node that a batch leaves with no edge, role or limit is no longer in the network, just as if it were built afresh. If it was on the source side, it's listed as having left.

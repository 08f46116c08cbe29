# Notes

## Open questions
None.

## Rules that must always hold
1. No edge carries more than its capacity, and no node more than its limit.
2. What enters a node leaves it, except at sources and sinks.
3. With the cut's edges and nodes removed, nothing gets from a source to a sink.
4. The cut's capacity equals the flow's value, so no flow is larger and no cut is smaller. The checker accepts nothing less.
5. The chosen subset has all of its own prerequisites, and no other such subset that keeps rule 10 is worth more.
6. Results speak only of my own nodes and edges, and never of a helper.
7. I get an exact answer in at worst nodes squared times edges, or am told that it's too large or unbounded. I never get a wrapped or clamped number.
8. After any run of batches, the value, the cut and the source side are exactly those that I'd get by building the changed network and solving it afresh, and the checker accepts the flow with that cut.
9. A batch that fails, for any reason, changes nothing. I still have the network and the answer from before it, and can go on from them.
10. Any subset that I get has every item that I required, and none that I ruled out.
11. With nothing required and nothing ruled out, I get the smallest of the best of all the subsets that have their prerequisites, whether the lists are empty or left out.
12. No answer has flow that goes round in a circle. All that an edge carries is on its way from a source to a sink.

## Other rules
- If a node has several limits, the smallest applies.
- A source, a sink or a limit may be repeated. With no sources or no sinks, the flow is 0.
- Parallel edges and loops are allowed, and each has its own amount.
- The cut includes edges and nodes of capacity 0, as it does any others, so removing it really separates.
- `check` takes a cut's edges and nodes in any order, and counts a repeat once. It allows flow round a circle, into a source or out of a sink, and takes the value to be what leaves the sources less what enters them.
- Items may need themselves or each other. Those in a cycle are chosen together or not at all.
- Requiring an item brings in all that it needs. Ruling one out also keeps out all that need it.
- When required items cost a great deal, only the best subset's value has to fit in an Int, and not the sum of its costs.
- Items that would be refused with no lists are refused with any. So a gain that's ruled out still counts toward the sum that has to fit in an Int.
- If a call of `best_subset` has several faults, the first of these is reported: a NaN anywhere, a repeated item, a prerequisite that isn't an item, a listed name that isn't an item, a name in both lists, gains that are too large, a required item that needs a ruled-out one, and a value that's too low.
- Nothing flows into a source or out of a sink, in any answer.
- A batch's changes apply in order. A later one overrides an earlier one, and may refer to an edge that the batch has already added.
- If the last flow, with 0 on new edges, is still valid and maximum after a batch, and none of it enters a source or leaves a sink, every edge keeps its amount.
- A batch is refused at its first bad change, even one that's overridden. If that change has two faults, a missing edge is reported before a negative number, and that before a NaN.
- Whether a flow is unbounded or too large depends only on the network after the whole batch.
- A batch's time and memory don't grow with the number of earlier batches. So a node that's left with no edge, role or limit is no longer in the network, just as if it were built afresh. If it was on the source side, it's listed as having left.

# Reviews

## 2027-01-07, at 256b62e
I found one bug, which is about time, and no wrong answer or panic.

### Bug: a batch that narrows a long path takes minutes, where solving afresh takes milliseconds
**Input.** One pipeline of n segments is solved, and then a batch gives each segment its measured capacity, which falls slightly along the line. With n = 100,000:

```stet
path = List.filled_by(n, i => Edge { from: i, to: i + 1, capacity: 10_000_000 })
start = Solved.new(Network.new(path, [0], [n]))
changed = start.after(List.filled_by(n, i => Change<Int>.set_capacity(i, 10_000_000 - i)))
```

**The right answer** is 9,900,001, in well under a second. Building that same network and solving it afresh takes 0.02 s, and a batch is there to save that work. README.md gives 0.2 s for a path ten times as long. It warns that a batch can be slower if it takes back most of the flow, but this one takes back 1%. Nor is the network one of the README's bad shapes, either before the batch or after it.

**What it did.** It gave the right value after 98 s. The time grows with the square of the length, and is longer still if the capacities rise along the line, as `10_000_000 - n + 1 + i`. It's within the worst case of nodes squared times edges, so no claim is broken.

| Segments | Building and solving afresh | Batch, falling | Batch, rising |
|-|-|-|-|
| 25,000 | 0.005 s | 4.9 s | 13 s |
| 50,000 | 0.011 s | 24 s | 59 s |
| 100,000 | 0.021 s | 98 s | stopped after 150 s |

### For the owner to decide
README.md or NOTES.md names each of these gaps, but they could hurt a user.
1. **Is it acceptable that one change which stops the flow is so slow?** README.md says that it "can be slower than solving afresh", and shows 15 s against 12 s. It can be far worse than that. On the million-pixel photo of test/large.stet, `:set_role(-1, :inner)` takes 20 s. Solving the changed network takes 0.3 s, and the first solve took 3 s. On `street(40_000)` of slow/bad_shapes.stet, bursting the first main by `:set_capacity(0, 0)` takes 39 s, against 0.004 s.
2. **Should a misspelled node be refused?** In the README's network, the sink "twon" gives a flow of 0. The batch `[:set_limit("pmup", 0)]` leaves the flow at 65, where shutting the pump gives 15. Neither gives any warning, though `best_subset` refuses a misspelled name.

### What I tried
All of it was from callers that aren't committed.
- **Subsets:** 200,000 random calls with up to 8 items, against an exhaustive search with unbounded integers. They had ties, cycles, repeated and clashing list entries, unknown names, and values at both ends of an Int. Every answer and refusal agreed, as did the order of faults in NOTES.md. That includes the two refusals that are open questions there.
- **Flows:** 50,000 random networks of up to 8 nodes, with ten batches each, against a separate solver. They had limits, unlimited and huge capacities, changes of role and bad changes. Every value, cut, source side, `joined`, `left` and failure agreed. Every flow was valid, and no harmless batch rerouted anything.
- **Names,** in both of those: Ints, odd texts, floats with NaN, -0 and infinities, and tuples, lists and records that hold such floats.
- **Large problems:** the 510,000-item mine with every item required, every item ruled out, a clash, all ties, and one name repeated two million times. None was much slower than with no lists. Also a planted matching of 300,000 pairs, a ring and a chain of 100,000 items, batches that reset every capacity of a photo or a grid, and 80,000 batches in a row, which stayed as quick as the first.
- The README's examples print what they say, `check` refused six wrong answers with the right flaws, and slow/own_type.sh passes.

### What's called proved
README.md said more than the claims do in two places, and now says just what's proved. The code is right in both.
- With `best_subset` changed to fail with `:too_costly` in place of `:needs_ruled_out`, `stet prove` still passes. The claim for `:too_costly` is true whenever no subset is allowed at all.
- `Solved.new` is proved only for Int nodes, since proved.stet never calls it. A planted claim on it that's false for floats passes `stet prove`, until a call for F64 is added.

# Reviews

## 2027-01-07, at 256b62e
I found one bug, which is about time, and no wrong answer or panic.

### Bug: a batch that narrows a long path takes minutes, where solving afresh takes milliseconds
**Input.** One pipeline of n segments is solved, and then a batch gives each segment its measured capacity, which falls slightly along the line. With n = 100,000:

```stet
path = List.filled_by(n, i => Edge { from: i, to: i + 1, capacity: 10_000_000 })
start = Solved.new(Network.new(path, [0], [n]))
changed = start.after(List.filled_by(n, i => Change<Int>.set_capacity(i, 10_000_000 - i)))
```

**The right answer** is 9,900,001, in well under a second. Building that same network and solving it afresh takes 0.02 s, and a batch is there to save that work. README.md gives 0.2 s for a path ten times as long. It warns that a batch can be slower if it takes back most of the flow, but this one takes back 1%. Nor is the network one of the README's bad shapes, either before the batch or after it.

**What it did.** It gave the right value after 98 s. The time grows with the square of the length, and is longer still if the capacities rise along the line, as `10_000_000 - n + 1 + i`. It's within the worst case of nodes squared times edges, so no claim is broken.

| Segments | Building and solving afresh | Batch, falling | Batch, rising |
|-|-|-|-|
| 25,000 | 0.005 s | 4.9 s | 13 s |
| 50,000 | 0.011 s | 24 s | 59 s |
| 100,000 | 0.021 s | 98 s | stopped after 150 s |

### For the owner to decide
README.md or NOTES.md names each of these gaps, but they could hurt a user.
1. **Is it acceptable that one change which stops the flow is so slow?** README.md says that it "can be slower than solving afresh", and shows 15 s against 12 s. It can be far worse than that. On the million-pixel photo of test/large.stet, `:set_role(-1, :inner)` takes 20 s. Solving the changed network takes 0.3 s, and the first solve took 3 s. On `street(40_000)` of slow/bad_shapes.stet, bursting the first main by `:set_capacity(0, 0)` takes 39 s, against 0.004 s.
2. **Should a misspelled node be refused?** In the README's network, the sink "twon" gives a flow of 0. The batch `[:set_limit("pmup", 0)]` leaves the flow at 65, where shutting the pump gives 15. Neither gives any warning, though `best_subset` refuses a misspelled name.

### What I tried
All of it was from callers that aren't committed.
- **Subsets:** 200,000 random calls with up to 8 items, against an exhaustive search with unbounded integers. They had ties, cycles, repeated and clashing list entries, unknown names, and values at both ends of an Int. Every answer and refusal agreed, as did the order of faults in NOTES.md. That includes the two refusals that are open questions there.
- **Flows:** 50,000 random networks of up to 8 nodes, with ten batches each, against a separate solver. They had limits, unlimited and huge capacities, changes of role and bad changes. Every value, cut, source side, `joined`, `left` and failure agreed. Every flow was valid, and no harmless batch rerouted anything.
- **Names,** in both of those: Ints, odd texts, floats with NaN, -0 and infinities, and tuples, lists and records that hold such floats.
- **Large problems:** the 510,000-item mine with every item required, every item ruled out, a clash, all ties, and one name repeated two million times. None was much slower than with no lists. Also a planted matching of 300,000 pairs, a ring and a chain of 100,000 items, batches that reset every capacity of a photo or a grid, and 80,000 batches in a row, which stayed as quick as the first.
- The README's examples print what they say, `check` refused six wrong answers with the right flaws, and slow/own_type.sh passes.

### What's called proved
README.md said more than the claims do in two places, and now says just what's proved. The code is right in both.
- With `best_subset` changed to fail with `:too_costly` in place of `:needs_ruled_out`, `stet prove` still passes. The claim for `:too_costly` is true whenever no subset is allowed at all.
- `Solved.new` is proved only for Int nodes, since proved.stet never calls it. A planted claim on it that's false for floats passes `stet prove`, until a call for F64 is added.

## 2027-01-07, at 21cb879
This second review looked where the first didn't. I found two more bugs, both about time, and no wrong answer or panic. The code hasn't changed, so the first review's bug and questions still stand.

### Bug 1: two unrelated problems take minutes in one call, and seconds in two
**Input.** A planner lists the README's open-pit mine and its chain of prerequisites together. They share no item and no prerequisite. With `mine` and `staircase` from test/large.stet:

```stet
blocks = mine(150, 40)
steps = staircase(10_000).map(step => Item {
  name: (-1, 0, step.name),
  value: step.value,
  needs: step.needs.map(need => (-1, 0, need)),
})

best = best_subset(blocks + steps)
```

**The right answer** is 219,412, in seconds. It's just the two separate answers put together, and two calls find those in 8 s. README.md gives 5 s and 1.5 s for them. It warns that a chain's time grows with the square of its own length, but not that unrelated items multiply it.

**What it did.** It gave the right value after 383 s. A chain that's no trouble alone is enough, and so are other items that need nothing at all.

| The other items | Steps in the chain | The others alone | The chain alone | In one call |
|-|-|-|-|-|
| The mine | 1,000 | 4.6 s | 0.02 s | 32 s |
| The mine | 3,000 | 4.2 s | 0.2 s | 113 s |
| The mine | 10,000 | 5.1 s | 2.6 s | 383 s |
| 1,000,000 gains of 1, with no prerequisites | 10,000 | 0.1 s | 2.1 s | 118 s |

### Bug 2: it can take minutes to say that a flow is unbounded
**Input.** An unlimited main runs from a lake, node 0, to a town, node n, and a well feeds each junction. The user has forgotten to limit the main. With n = 100,000:

```stet
main_pipe = List.filled_by(n, i => Edge { from: i, to: i + 1, capacity: unlimited })
wells = List.filled_by(n, i => Edge { from: -1, to: i + 1, capacity: 3 })
solution = Network.new(main_pipe + wells, [-1, 0], [n]).solve()
```

**The right answer** is `:unbounded` with the main's edges, in well under a second. The wells can't change that answer, and without them it takes 0.03 s. With taps in place of wells, which is the README's bad shape, it takes 0.04 s. test/growth.sh expects finding an unbounded path to be linear, though it tries just one shape.

**What it did.** It failed with `:unbounded` after 264 s. For 25,000 wells it takes 15 s, and for 50,000 it takes 70 s.

Both bugs are within the worst case of nodes squared times edges, so no claim is broken.

### For the owner to decide
**Should pipes still carry water once every source is shut?** NOTES.md says that flow in a circle isn't removed, but README.md doesn't, and it calls the difference between a pipe's two amounts its "real flow".
- Solve lake→a, a→b, b→c, c→a and c→town. Add lake→c and a→town in a batch, with all seven of capacity 5. Then apply `[:set_limit("lake", 0)]`. The value is 0, but the amounts are `[0, 5, 5, 5, 0, 0, 0]`. Solving afresh gives all zeros.
- On a 60 by 60 grid of two-way mains, I closed and reopened a pipe 100 times, and then shut every source. That left a "real flow" in 91 pipes.

### What I tried
All of it was from programs that import the package, and aren't committed.
- **Other types of name:** 19 more, with 20,000 random subsets, networks and runs of batches each, against the same problems over Ints. They included Bool, `()`, u64 and i128 beyond an Int, Char, F32, a Decimal, times, bytes, arrays, Box, Frozen and a record that can't be printed. All agreed.
- **The flaw that `check` reports,** which isn't proved: 500,000 right or damaged answers, against a separate checker. It accepted just the right ones, and each flaw that it named was real. All nine kinds came up.
- **Batches:** 400 trials from one `Solved` gave the same answers in tasks as in turn. 200,000 batches in a row took no more memory than 1,000. Eleven kinds of batch on six shapes all had the source side of solving afresh, and were only much slower when they took back most of the flow.
- **Other shapes:** trees, random prerequisites, matchings, twin mains, a city grid and a reservoir over time solved in 5 s or less. A trunk of 20,000 segments that fans out to 20,000 towns took 7 s, and 2,000 layers of 100 nodes took 20 s. README.md doesn't list those two among its bad shapes.
- An importer under `must only panic explicitly` passes `stet release`. test/large.stet is about as fast as before the ticket. The demo runs, and slow/strokes.stet passes with about the README's times.

// Takes away the flow that goes round in circles, and puts the edges of any other flow in order.
//
// A depth-first walk follows the edges that carry flow, and stops when it comes back to a node on
// its own path. Taking all that it can from that circle empties an edge, and then it goes on. It
// passes an edge for good once that's empty, or leads to a node whose edges have all been passed.
// So it takes linear time, plus the length of each circle, and there are no more of those than
// edges.
part proofs/walk

import ./counting { Work }
import ./numbered { Graph }
import ./rules

// Each edge that carries flow comes after all of those that carry it onward.
pub type Order {
  pub readonly edges: List<Size>,
  // For each edge that carries flow, its position in `edges`.
  pub readonly ranks: ProofOnly<List<Int>>,
  // For each node, a position that's after the edges that leave it, and not after any that enters.
  pub readonly heights: ProofOnly<List<Int>>,
}

// Amounts that have no circle are left as they are.
pub fn remove(graph: Graph, edit amounts: List<Int>, edit work: Work) -> Order {
  proved require amounts.size == graph.edges.size, every amount in amounts { amount >= 0 }
  claim is_drained(graph, old amounts, amounts) and result.sorts(graph, amounts)
  claim result.edges.size <= graph.edges.size
  claim work.since(old work) <= 3 * (graph.nodes.size + 1) * (graph.edges.size + 1)
  claim if not rules.has_circle(graph, old amounts) { amounts == old amounts }
  claim never panics
  claim terminates

  var walk = Walk.new(graph, amounts)
  spec var drained = 0
  spec per_circle = 3 * graph.nodes.size + 1
  loop {
    // Draining a circle keeps every node's balance, and all that the walk has found so far.
    invariant is_drained(graph, old amounts, amounts) and walk.is_partway(graph, amounts)
    invariant 0 <= drained <= graph.edges.size - amounts.count(amount => amount > 0)
    invariant work.since(old work) <= walk.progress() + drained * per_circle
    decreases graph.edges.size - drained

    start = walk.next_circle(graph, amounts, edit work) else break
    walk.back_up(graph, start + drain(graph, walk.path[start..], edit amounts, edit work))
    spec drained += 1
  }

  walk.order()
}

// Puts the edges of a flow that has no circle in order.
pub fn order_of(graph: Graph, amounts: [Int], edit work: Work) -> Order {
  proved require amounts.size == graph.edges.size, every amount in amounts { amount >= 0 }
  proved require not rules.has_circle(graph, amounts)
  claim result.sorts(graph, amounts) and result.edges.size <= graph.edges.size
  claim work.since(old work) <= 2 * (graph.nodes.size + graph.edges.size)
  claim never panics
  claim terminates

  var walk = Walk.new(graph, amounts)
  if walk.next_circle(graph, amounts, edit work) is not none { panic("there's no circle") }
  walk.order()
}

type Walk {
  exits: Exits,
  // The edges that lead from `root` to `node`. The nodes before `root` are finished.
  path: List<Size> = [],
  root: Size = 0,
  node: Size = 0,
  // For each node on the path, the position of the edge that leaves it.
  places: List<Size>,
  // These three become an Order.
  passed: List<Size> = [],
  ranks: ProofOnly<List<Int>>,
  heights: ProofOnly<List<Int>>,
  // What each edge carried when the walk began.
  first_amounts: ProofOnly<List<Int>>,
}

fn Walk.new(graph: Graph, amounts: [Int]) -> Walk {
  proved require amounts.size == graph.edges.size, every amount in amounts { amount >= 0 }
  claim result.is_partway(graph, amounts) and result.progress() == 0
  claim never panics

  var walk = Walk {
    exits: exits_of(graph, amounts),
    places: List.filled(graph.nodes.size, 0),
    ranks: proof_only(amounts.map(_ => 0)),
    heights: proof_only(graph.nodes.map(_ => 0)),
    first_amounts: proof_only(amounts),
  }

  walk.passed.reserve(graph.edges.size)
  walk.path.reserve(graph.nodes.size)
  walk
}

// Walks on until the path ends in a circle, and returns the step at which that begins. Returns none
// once every edge has been passed.
fn Walk.next_circle(edit self, graph: Graph, amounts: [Int], edit work: Work) -> Size? {
  proved require @is_partway(graph, amounts)
  claim @is_partway(graph, amounts)
  claim if result is some(start) {
    @has_circle_from(graph, amounts, start)
  } else {
    @root == graph.nodes.size and @path.is_empty()
  }

  claim work.since(old work) <= @progress() - (old self).progress() + Int(result is not none)
  claim never panics
  claim terminates

  while @root < graph.nodes.size {
    invariant @is_partway(graph, amounts)
    decreases 2 * (graph.nodes.size + graph.edges.size) - @progress()

    work.step()
    if @exits.first[@node] is some(exit) and amounts[exit] > 0 {
      start = @places[@node]
      if @path.get(start) == exit { return start }

      @places[@node] = @path.size
      @path.push(exit)
      @node = graph.edges[exit].to
    } else if (@exits.first[@node] else @path.pop()) is some(at) {
      @node = graph.edges[at].from
      @exits.first[@node] = @exits.next[at]
      @ranks = proof_only(@ranks.with_item_at(at, @passed.size))
      @passed.push(at)
      @heights = proof_only(@heights.with_item_at(@node, @passed.size))
    } else {
      @root += 1
      @node = @root
    }

    proof pigeonhole_in_range(@path, at => graph.edges[at].from, 0, graph.nodes.size)
    proof pigeonhole_in_range(@passed, at => at, 0, graph.edges.size)
  }

  none
}

// Keeps only the first steps of the path.
fn Walk.back_up(edit self, graph: Graph, steps: Size) {
  @path.truncate(steps)
  @node = if @path.last() is some(last) { graph.edges[last].to } else { @root }
}

fn Walk.order(take self) -> Order { Order { edges: @passed, ranks: @ranks, heights: @heights } }

// The edges that leave each node and haven't been passed, as a linked list in ascending order.
// Those that were empty from the start are left out.
type Exits { first: List<Size?>, next: List<Size?> }

fn exits_of(graph: Graph, amounts: [Int]) -> Exits {
  proved require amounts.size == graph.edges.size, every amount in amounts { amount >= 0 }
  claim result.fit(graph, amounts)
  claim every at, amount in amounts {
    if amount > 0 { not result.have_passed(graph, at) }
  }

  var first = List<Size?>.filled(graph.nodes.size, none)
  var next = List<Size?>.filled(graph.edges.size, none)
  for at, edge in reverse graph.edges {
    invariant every node, exit in first { is_next(graph, amounts, exit, node, at) }

    if amounts[at] == 0 { continue }
    next[at] = first[edge.from]
    first[edge.from] = at
  }

  Exits { first, next }
}

// Takes all that it can from a circle, and returns the first step that this empties.
fn drain(graph: Graph, circle: [Size], edit amounts: List<Int>, edit work: Work) -> Size {
  proved require rules.is_circle(graph, amounts, circle.map(at => Int(at)))
  proved require circle.all_distinct(at => at), every amount in amounts { amount >= 0 }
  claim is_drained(graph, old amounts, amounts)
  claim result < circle.size and every step in 0..result { amounts[circle[step]] > 0 }
  claim every at, amount in amounts { circle.has(at) or amount == (old amounts)[at] }
  claim amounts.count(amount => amount > 0) < (old amounts).count(amount => amount > 0)
  claim work.since(old work) <= 2 * circle.size
  claim never panics

  var least = amounts[circle[0]], first_empty = 0
  for step, at in circle {
    invariant 0 <= first_empty < circle.size and least == amounts[circle[first_empty]]
    invariant every done in 0..step { least <= amounts[circle[done]] }
    invariant every earlier in 0..first_empty { least < amounts[circle[earlier]] }

    work.step()
    if amounts[at] < least { (least, first_empty) = (amounts[at], step) }
  }

  spec start = graph.edges[circle[0]].from
  for step, at in circle {
    invariant amounts.size == graph.edges.size and every other, amount in amounts {
      amount == (old amounts)[other] - if circle[..step].has(other) { least } else { 0 }
    }

    invariant every node in 0..graph.nodes.size {
      net_inflow(graph, amounts, node)
        == net_inflow(graph, old amounts, node)
          + if step == 0 { 0 } else { gain(node, start, graph.edges[circle[step - 1]].to, least) }
    }

    invariant amounts.count(amount => amount > 0)
      <= (old amounts).count(amount => amount > 0) - Int(step > first_empty)

    work.step()
    proof rules.taking_from_an_edge(graph, amounts, at, least)
    amounts[at] -= least
  }

  first_empty
}

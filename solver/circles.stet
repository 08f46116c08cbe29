// Takes away the flow that goes round in circles.
//
// A depth-first walk follows the edges that carry flow. When it comes back to a node on its own
// path, it takes as much as it can from that circle, which empties an edge. It passes an edge for
// good once that's empty, or leads to a node whose edges have all been passed. So it takes linear
// time, plus the length of each circle, and there are no more of those than edges.
part proofs/walk

import ./counting { Work }
import ./numbered { Graph }
import ./rules

// Each edge that carries flow comes after all of those that carry it onward.
pub type Order {
  pub readonly edges: List<Size>,
  // For each edge that carries flow, its position in `edges`.
  pub readonly ranks: ProofOnly<List<Int>>,
  // For each node, a position that's after the edges that leave it, and not after any that enters.
  pub readonly heights: ProofOnly<List<Int>>,
}

// Amounts that have no circle are left as they are.
pub fn remove(graph: Graph, edit amounts: List<Int>, edit work: Work) -> Order {
  proved require amounts.size == graph.edges.size, every amount in amounts { amount >= 0 }
  claim is_drained(graph, old amounts, amounts) and result.sorts(graph, amounts)
  claim result.edges.size <= graph.edges.size
  claim work.since(old work) <= 3 * (graph.nodes.size + 1) * (graph.edges.size + 1)
  claim if not rules.has_circle(graph, old amounts) {
    amounts == old amounts and work.since(old work) <= 2 * (graph.nodes.size + graph.edges.size)
  }

  claim never panics
  claim terminates

  // The path leads from `root` to `node`.
  var exits = exits_of(graph, amounts), passed = List<Size>(), root: Size = 0, node: Size = 0
  var path = List<Size>(), places = List<Size>.filled(graph.nodes.size, 0)
  passed.reserve(graph.edges.size)
  path.reserve(graph.nodes.size)
  spec var ranks = amounts.map(_ => 0)
  spec var heights = places.map(_ => 0)
  spec var drained = 0
  spec per_circle = 3 * graph.nodes.size + 1
  while root < graph.nodes.size {
    invariant is_drained(graph, old amounts, amounts) and exits.fit(graph, old amounts)
    invariant 0 <= root <= graph.nodes.size and every done in 0..root { exits.first[done] is none }
    invariant is_path(graph, amounts, exits, path, places)
    invariant if path.is_empty() {
      node == root
    } else {
      graph.edges[path[0]].from == root and graph.edges[path[path.size - 1]].to == node
    }

    invariant are_passed(graph, amounts, exits, passed, ranks, heights)
    invariant path.size <= graph.nodes.size and passed.size <= graph.edges.size
    invariant 0 <= drained <= graph.edges.size - amounts.count(amount => amount > 0)
    invariant rules.has_circle(graph, old amounts) or (drained == 0 and amounts == old amounts)
    invariant work.since(old work) <= root + path.size + 2 * passed.size + drained * per_circle
    decreases (
      graph.edges.size - drained,
      graph.edges.size - passed.size,
      2 * graph.nodes.size - root - path.size,
    )

    work.step()
    if exits.first[node] is some(exit) and amounts[exit] > 0 {
      start = places[node]
      if path.get(start) == exit {
        proof a_path_closes(graph, amounts, exits, path, places, start)
        path.truncate(start + drain(graph, path[start..], edit amounts, edit work))
        node = if path.last() is some(last) { graph.edges[last].to } else { root }
        spec drained += 1
      } else {
        places[node] = path.size
        path.push(exit)
        node = graph.edges[exit].to
      }
    } else if (exits.first[node] else path.pop()) is some(at) {
      node = graph.edges[at].from
      exits.first[node] = exits.next[at]
      spec ranks = ranks.with_item_at(at, passed.size)
      passed.push(at)
      spec heights = heights.with_item_at(node, passed.size)
    } else {
      root += 1
      node = root
    }

    proof pigeonhole_in_range(path, at => graph.edges[at].from, 0, graph.nodes.size)
    proof pigeonhole_in_range(passed, at => at, 0, graph.edges.size)
  }

  Order { edges: passed, ranks: proof_only(ranks), heights: proof_only(heights) }
}

// The edges that leave each node and haven't been passed, as a linked list in ascending order.
// Those that were empty from the start are left out.
type Exits { first: List<Size?>, next: List<Size?> }

fn exits_of(graph: Graph, amounts: [Int]) -> Exits {
  proved require amounts.size == graph.edges.size, every amount in amounts { amount >= 0 }
  claim result.fit(graph, amounts)
  claim every at, amount in amounts {
    if amount > 0 { not result.have_passed(graph, at) }
  }

  var first = List<Size?>.filled(graph.nodes.size, none)
  var next = List<Size?>.filled(graph.edges.size, none)
  for at, edge in reverse graph.edges {
    invariant every node, exit in first { is_next(graph, amounts, exit, node, at) }

    if amounts[at] == 0 { continue }
    next[at] = first[edge.from]
    first[edge.from] = at
  }

  Exits { first, next }
}

// Takes all that it can from a circle, and returns the first step that this empties.
fn drain(graph: Graph, circle: [Size], edit amounts: List<Int>, edit work: Work) -> Size {
  proved require rules.is_circle(graph, amounts, circle.map(at => Int(at)))
  proved require circle.all_distinct(at => at), every amount in amounts { amount >= 0 }
  claim is_drained(graph, old amounts, amounts)
  claim result < circle.size and every step in 0..result { amounts[circle[step]] > 0 }
  claim every at, amount in amounts { circle.has(at) or amount == (old amounts)[at] }
  claim amounts.count(amount => amount > 0) < (old amounts).count(amount => amount > 0)
  claim work.since(old work) <= 2 * circle.size
  claim never panics

  var least = amounts[circle[0]], first_empty = 0
  for step, at in circle {
    invariant 0 <= first_empty < circle.size and least == amounts[circle[first_empty]]
    invariant every done in 0..step { least <= amounts[circle[done]] }
    invariant every earlier in 0..first_empty { least < amounts[circle[earlier]] }

    work.step()
    if amounts[at] < least { (least, first_empty) = (amounts[at], step) }
  }

  spec start = graph.edges[circle[0]].from
  for step, at in circle {
    invariant amounts.size == graph.edges.size and every other, amount in amounts {
      amount == (old amounts)[other] - if circle[..step].has(other) { least } else { 0 }
    }

    invariant every node in 0..graph.nodes.size {
      net_inflow(graph, amounts, node)
        == net_inflow(graph, old amounts, node)
          + if step == 0 { 0 } else { gain(node, start, graph.edges[circle[step - 1]].to, least) }
    }

    invariant amounts.count(amount => amount > 0)
      <= (old amounts).count(amount => amount > 0) - Int(step > first_empty)

    work.step()
    proof rules.taking_from_an_edge(graph, amounts, at, least)
    amounts[at] -= least
  }

  first_empty
}

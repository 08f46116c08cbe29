// Sums over edges and nodes, for the proofs about both flows and subsets. In each, `ends` has one
// end of every edge, and only the first `count` edges are added up.

// The total of the amounts whose edges have their end at this node.
pub spec fn total_at(ends: [Size], amounts: [Int], count: Int, node: Int) -> Int {
  require count <= ends.size, count <= amounts.size

  range_list(0, count).sum(at => if ends[at] == node { amounts[at] } else { 0 })
}

// The amounts that end in a set of nodes can be added up node by node, or edge by edge.
pub proof fn sum_by_node(ends: [Size], amounts: [Int], count: Int, is_inside: [Bool]) {
  require 0 <= count <= ends.size, count <= amounts.size, every end in ends { end < is_inside.size }

  claim range_list(0, is_inside.size)
      .sum(node => if is_inside[node] { total_at(ends, amounts, count, node) } else { 0 })
    == range_list(0, count).sum(at => if is_inside[ends[at]] { amounts[at] } else { 0 })
  decreases count

  if count > 0 {
    sum_by_node(ends, amounts, count - 1, is_inside)
    sum_differs_at(
      range_list(0, is_inside.size),
      ends[count - 1],
      node => if is_inside[node] { total_at(ends, amounts, count, node) } else { 0 },
      node => if is_inside[node] { total_at(ends, amounts, count - 1, node) } else { 0 },
    )
  }
}

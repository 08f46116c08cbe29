// Sums over edges and nodes, for the proofs about both flows and subsets. In each, `ends` has one
// end of every edge, and only the first `count` edges are added up.

// The total of the amounts whose edges have their end at this node.
pub spec fn total_at(ends: [Size], amounts: [Int], count: Int, node: Int) -> Int {
  require count <= ends.size, count <= amounts.size

  range_list(0, count).sum(at => if ends[at] == node { amounts[at] } else { 0 })
}

// The amounts that end in a set of nodes can be added up node by node, or edge by edge.
pub proof fn sum_by_node(ends: [Size], amounts: [Int], count: Int, is_inside: [Bool]) {
  require 0 <= count <= ends.size, count <= amounts.size, every end in ends { end < is_inside.size }

  claim range_list(0, is_inside.size)
      .sum(node => if is_inside[node] { total_at(ends, amounts, count, node) } else { 0 })
    == range_list(0, count).sum(at => if is_inside[ends[at]] { amounts[at] } else { 0 })
  decreases count

  if count > 0 {
    sum_by_node(ends, amounts, count - 1, is_inside)
    sum_differs_at(
      range_list(0, is_inside.size),
      ends[count - 1],
      node => if is_inside[node] { total_at(ends, amounts, count, node) } else { 0 },
      node => if is_inside[node] { total_at(ends, amounts, count - 1, node) } else { 0 },
    )
  }
}

// `numbers` has each number below `count` once.
pub spec fn is_renumbering(numbers: [Size], count: Int) -> Bool {
  (every number in numbers { number < count })
    and numbers.all_distinct(number => number)
    and every number in 0..count {
      any other in numbers { other == number }
    }
}

// Putting each amount at its new number doesn't change the total.
pub proof fn sum_renumbered(numbers: [Size], amounts: [Int], moved: [Int]) {
  require is_renumbering(numbers, moved.size), amounts.size == numbers.size
  require every at, number in numbers { moved[number] == amounts[at] }

  claim moved.sum() == amounts.sum()

  sum_by_node(numbers, amounts, numbers.size, moved.map(_ => true))
  prove every at, number in numbers {
    total_at(numbers, amounts, numbers.size, number) == amounts[at]
  }

  prove every number in 0..moved.size {
    total_at(numbers, amounts, numbers.size, number) == moved[number]
  }
}

// The amounts at some of the positions come to no more than all of them, and to as much if the
// others are 0.
pub proof fn sum_of_some(positions: [Size], amounts: [Int]) {
  require positions.all_distinct(at => at), every at in positions { at < amounts.size }
  require every amount in amounts { amount >= 0 }

  claim positions.sum(at => amounts[at]) <= amounts.sum()
  claim if are_zero_except(positions, amounts) { positions.sum(at => amounts[at]) == amounts.sum() }
  decreases positions.size

  if positions.size == 0 { return }

  // Importers prove this again, and would need a long search without these steps.
  (earlier, last) = (positions[..positions.size - 1], positions[positions.size - 1])
  rest = amounts.with_item_at(last, 0)
  prove rest.sum() == amounts.sum() - amounts[last]
  prove every at in earlier { at != last }
  prove earlier.sum(at => rest[at]) == earlier.sum(at => amounts[at])
  prove positions.sum(at => amounts[at]) == earlier.sum(at => amounts[at]) + amounts[last]
  prove if are_zero_except(positions, amounts) { are_zero_except(earlier, rest) }
  sum_of_some(earlier, rest)
}

spec fn are_zero_except(positions: [Size], amounts: [Int]) -> Bool {
  every at, amount in amounts {
    amount == 0 or any other in positions { other == at }
  }
}

pub proof fn total_after_a_change(ends: [Size], amounts: [Int], at: Int, change: Int, node: Int) {
  require ends.size == amounts.size, 0 <= at < amounts.size

  claim total_at(ends, amounts.with_item_at(at, amounts[at] + change), amounts.size, node)
    == total_at(ends, amounts, amounts.size, node) + if ends[at] == node { change } else { 0 }

  changed = amounts.with_item_at(at, amounts[at] + change)
  sum_differs_at(
    range_list(0, amounts.size),
    at,
    other => if ends[other] == node { changed[other] } else { 0 },
    other => if ends[other] == node { amounts[other] } else { 0 },
  )
}

// If only one edge from `start` on can end at this node, it's all that they add to the total.
pub proof fn total_with_one_more(
  ends: [Size],
  amounts: [Int],
  start: Int,
  count: Int,
  only: Int,
  node: Int,
) {
  require 0 <= start <= count, count <= ends.size, count <= amounts.size
  require every at in start..count {
    if ends[at] == node { at == only }
  }

  claim total_at(ends, amounts, count, node)
    == total_at(ends, amounts, start, node)
      + if start <= only < count and ends[only] == node { amounts[only] } else { 0 }
  decreases count

  if count > start {
    total_with_one_more(ends, amounts, start, count - 1, only, node)
  }
}

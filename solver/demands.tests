// Item 0 needs item 1, which needs item 2. Item 3 needs item 2 as well.
fn solve_fork(values: [Int], required: [Int], ruled_out: [Int]) -> Choice {
  needs = [(0, 1), (1, 2), (3, 2)].map(((item, prerequisite)) => Need { item, prerequisite })
  demands = Demands {
    is_required: List.filled_by(4, item => required.has(item)),
    is_ruled_out: List.filled_by(4, item => ruled_out.has(item)),
  }

  var work = Work.new()
  solve(Problem { values, needs }, demands, edit work)
}

test "a required item brings in all that it needs, which others then get for nothing" {
  expect solve_fork([-1, -2, -9, 3], [0], [])
    == Choice { value: -9, is_chosen: [true, true, true, true] }
}

test "a ruled-out item keeps out all that need it, but not what it needs" {
  expect solve_fork([1, 2, 4, 8], [], [2])
    == Choice { value: 0, is_chosen: [false, false, false, false] }
  expect solve_fork([1, 2, 4, 8], [], [1])
    == Choice { value: 12, is_chosen: [false, false, true, true] }
}

test "demands that no subset meets are refused, with two items that clash" {
  expect solve_fork([1, 1, 1, 1], [0], [2]) fails :needs_ruled_out(0, 2)
  expect solve_fork([1, 1, 1, 1], [3], [1, 2]) fails :needs_ruled_out(3, 2)
}

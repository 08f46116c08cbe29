// Item 0 gains 5, and needs item 1, which costs 3. Item 2 costs 1, and needs item 1 too.
test "the check refuses any other choice, and payments that prove nothing" {
  needs = [Need { item: 0, prerequisite: 1 }, Need { item: 2, prerequisite: 1 }]
  problem = Problem { values: [5, -3, -1], needs }
  best = Choice { value: 2, is_chosen: [true, true, false] }
  expect confirms(problem, best, [3, 0])
  expect not confirms(problem, best, each([2, 0], [6, 0], [4, -1], [2, 1]))
  expect not confirms(problem, Choice { ..best, value: 3 }, [3, 0])
  expect not confirms(problem, Choice { value: 5, is_chosen: [true, false, false] }, [0, 0])
  expect not confirms(problem, Choice { value: 0, is_chosen: [false, false, false] }, [3, 0])
}

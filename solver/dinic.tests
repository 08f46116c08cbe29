import graph
import random

fn link(from: Size, to: Size, capacity: u64) -> Link { Link { from, to, capacity } }

fn solved(roles: [Role], links: [Link], start: [Int]? = none) -> Outcome? {
  var work = Work.new()
  solve(roles, links, start, edit work)
}

// Node 0 is the source, and the last node is the sink.
fn end_to_end(node_count: Size) -> List<Role> {
  List.filled_by(node_count, node => {
    if node == 0 { Role.source } else if node == node_count - 1 { :sink } else { :inner }
  })
}

test "the narrowest link of a pipeline sets the flow" {
  expect solved(end_to_end(4), [link(0, 1, 5), link(1, 2, 3), link(2, 3, 4)])
    == Outcome { value: 3, flows: [3, 3, 3], is_reached: [true, true, false, false] }
}

test "flow that took a shortcut is sent back" {
  // The shortest path, 0 1 2 7, blocks both 0 1 3 4 8 7 and 0 5 6 2 7.
  pairs = [(0, 1), (1, 2), (2, 7), (1, 3), (3, 4), (4, 8), (8, 7), (0, 5), (5, 6), (6, 2)]
  var roles = List.filled(9, Role.inner)
  (roles[0], roles[7]) = (:source, :sink)
  expect solved(roles, pairs.map(((from, to)) => link(from, to, 1)))?.flows
    == [1, 0, 1, 1, 1, 1, 1, 1, 1, 1]
}

test "a value that doesn't fit in an Int is none" {
  most = u64(Int.max_value())
  expect solved(end_to_end(2), [link(0, 1, most)])?.value == Int.max_value()
  expect solved(end_to_end(2), [link(0, 1, most + 1)]) is none
  expect solved(end_to_end(2), [link(0, 1, most), link(0, 1, 1)]) is none
}

test "the value agrees with the graph library's" (seed: u64) {
  var rng = random.new(seed)
  node_count = rng.between(2, 40)
  ends = List.filled_by(rng.below(200), _ => (rng.below(node_count), rng.below(node_count)))
  capacities = ends.map(_ => u32(rng.below(20)))
  links = List.filled_by(ends.size, at => link(ends[at].0, ends[at].1, capacities[at]))
  reference = graph.Network.from_edges(node_count, ends) else panic("the ends are in range")
  expect solved(end_to_end(node_count), links)?.value
    == reference.max_flow(0, node_count - 1, capacities).total
}

test "a starting flow is added to, or kept if it's a maximum" {
  links = [link(0, 1, 5), link(1, 2, 4), link(1, 2, 4)]
  expect solved(end_to_end(3), links, [5, 3, 2])
    == Outcome { value: 5, flows: [5, 3, 2], is_reached: [true, false, false] }
  expect solved(end_to_end(3), links, [4, 4, 0])?.flows == [5, 4, 1]
}

test "a starting flow counts toward an overflow" {
  most = Int.max_value()
  links = [link(0, 1, u64(most)), link(0, 1, 1)]
  expect solved(end_to_end(2), links, each([most, 0], [0, 1], [most, 1])) is none
}

import maxflow { Change, ChangeError, Cut, Edge, Flow, Limit, Network, Solved, unlimited }
import /test/support/shapes { houses, pipeline, sink, source }
import ./helpers { most, pipe }

fn mains() -> Solved<Text> {
  pipes = [pipe("lake", "pump", unlimited), pipe("pump", "town", 60), pipe("well", "town", 15)]
  limits: List<Limit<Text>> = [Limit { node: "pump", capacity: 50 }]
  Solved.new(Network.new(pipes, ["lake", "well"], ["town"], limits))
}

fn is_as_it_started(solved: Solved<Text>) -> Bool {
  solved.solution.flow == Flow { value: 65, amounts: [50, 50, 15] }
    and solved.solution.cut == Cut { edges: [2], nodes: ["pump"] }
    and solved.solution.source_side == ["lake", "well"]
    and solved.joined == []
    and solved.left == []
}

test "a pump is enlarged, and then a main is narrowed" {
  expect is_as_it_started(mains())

  enlarged = mains().after([:set_limit("pump", 70)])
  expect enlarged.solution.flow == Flow { value: 75, amounts: [60, 60, 15] }
  expect enlarged.solution.cut == Cut { edges: [1, 2], nodes: [] }
  expect enlarged.joined == ["pump"] and enlarged.left == []

  narrowed = enlarged.after([:set_capacity(1, 20)])
  expect narrowed.solution.flow == Flow { value: 35, amounts: [20, 20, 15] }
  expect narrowed.solution.cut == enlarged.solution.cut
  expect narrowed.joined == [] and narrowed.left == []
  expect narrowed.network.check(narrowed.solution.flow, narrowed.solution.cut) succeeds
  expect narrowed.network.check(
    enlarged.solution.flow, enlarged.solution.cut,
  ) fails :outside_capacity(1)
}

test "a batch can set the capacity of an edge that it added, to a new node" {
  added = mains()
    .after([:add_edge(pipe("pump", "farm", 10)), :set_role("farm", :sink), :set_capacity(3, 30)])
  expect added.solution.flow == Flow { value: 65, amounts: [50, 50, 15, 0] }
  expect added.solution.cut == Cut { edges: [2], nodes: ["pump"] }

  lifted = added.after([:set_limit("pump", unlimited)])
  expect lifted.solution.flow == Flow { value: 105, amounts: [90, 60, 15, 30] }
  expect lifted.solution.cut == Cut { edges: [1, 2, 3], nodes: [] } and lifted.joined == ["pump"]
}

test "nothing flows out of a new sink" {
  solution = mains().after([:set_role("pump", :sink)]).solution
  expect solution.flow == Flow { value: 65, amounts: [50, 0, 15] }
  expect solution.cut == Cut { edges: [2], nodes: ["pump"] }
}

test "two trials from the same start don't affect each other" {
  start = mains()
  dry = start.after([:set_role("lake", :inner)])
  burst = start.after([:set_capacity(2, 0)])
  expect dry.solution.flow == Flow { value: 15, amounts: [0, 0, 15] }
  expect dry.solution.cut == Cut { edges: [2], nodes: [] }
  expect dry.solution.source_side == ["well"] and dry.left == ["lake"]
  expect burst.solution.flow == Flow { value: 50, amounts: [50, 50, 0] }
  expect burst.solution.cut == Cut { edges: [2], nodes: ["pump"] }
  expect burst.joined == [] and burst.left == []
}

test "a batch is refused at its first bad change" {
  start = mains()
  expect start.after([
    :set_capacity(2, 5),
    :set_capacity(3, 1),
    :set_limit("pump", -1),
  ]) fails ChangeError { position: 1, mistake: :unknown_edge }
  expect is_as_it_started(start.after([]))
}

test "a bad change is refused even if a later one would mend it" {
  start = mains()
  expect start.after([
    :set_capacity(each(-1, 3, most), 1),
    :add_edge(pipe("a", "b", 1)),
  ]) fails ChangeError { position: 0, mistake: :unknown_edge }
  expect start.after([:set_capacity(2, -1), :set_capacity(2, 1)]) fails ChangeError {
    position: 0,
    mistake: :negative_capacity,
  }

  expect start.after([:add_edge(pipe("a", "b", -1)), :set_capacity(3, 1)]) fails ChangeError {
    position: 0,
    mistake: :negative_capacity,
  }

  expect start.after([:set_limit("pump", -1), :set_limit("pump", unlimited)]) fails ChangeError {
    position: 0,
    mistake: :negative_limit,
  }
}

test "a NaN is refused in any change, and the two zeros are one node" {
  nan = 0.0 / 0.0
  start = Solved.new(Network.new([Edge { from: 0.0, to: 1.0, capacity: 7 }], [0.0], [1.0]))
  changes: List<Change<F64>> = [
    :add_edge(Edge { from: nan, to: 1.0, capacity: 1 }),
    :add_edge(Edge { from: 1.0, to: nan, capacity: 1 }),
    :set_limit(nan, unlimited),
    :set_role(nan, :inner),
  ]

  for change in changes {
    expect start.after([:set_capacity(0, 1), change]) fails ChangeError {
      position: 1,
      mistake: :unordered_node,
    }
  }

  expect start.after([:set_limit(-0.0, 2)]).solution.flow.value == 2
}

test "only the network after the whole batch can be unbounded" {
  start = mains()
  batch: List<Change<Text>> = [:set_limit("pump", unlimited), :set_capacity(1, unlimited)]
  expect start.after(batch) fails :unbounded([0, 1])
  expect is_as_it_started(start.after([]))

  solution = start.after(batch + [:set_capacity(0, 40)]).solution
  expect solution.flow == Flow { value: 55, amounts: [40, 40, 15] }
  expect solution.cut == Cut { edges: [0, 2], nodes: [] }
}

test "only the network after the whole batch can overflow" {
  start = mains()
  expect start.after([:set_capacity(2, most)]) fails :overflow
  expect is_as_it_started(start.after([]))

  solution = start.after([:set_capacity(2, most), :set_limit("pump", 0)]).solution
  expect solution.flow == Flow { value: most, amounts: [0, 0, most] }
  expect solution.cut == Cut { edges: [2], nodes: ["pump"] }
}

test "a node that's left with no edge, role or limit is forgotten" {
  with_spring = mains().after([:set_role("spring", :source)])
  expect with_spring.joined == ["spring"]

  without = with_spring.after([:set_role("spring", :inner)])
  expect without.left == ["spring"]
  expect without.network.check(without.solution.flow, Cut {
    edges: [],
    nodes: ["spring"],
  }) fails :unknown_node("spring")
}

test "flow is only rerouted when it has to be" {
  start = Solved.new(Network.new([pipe("s", "a", 5), pipe("a", "t", 5)], ["s"], ["t"]))
  bypassed = start.after([:add_edge(pipe("a", "b", 5)), :add_edge(pipe("b", "t", 5))])
  closed = bypassed.after([:set_capacity(1, 0)])
  reopened = closed.after([:set_capacity(1, 5)])
  expect bypassed.solution.flow == Flow { value: 5, amounts: [5, 5, 0, 0] }
  expect closed.solution.flow == Flow { value: 5, amounts: [5, 0, 5, 5] }
  expect reopened.solution.flow == closed.solution.flow
  for solved in [bypassed, closed, reopened] {
    expect solved.solution.cut == Cut { edges: [0], nodes: [] }
  }
}

test "a batch can take back more than the largest Int" {
  start = Solved.new(Network.new(pipeline(7, _ => most), [0], [7]))
  solution = start.after([:set_capacity(1, 3), :set_capacity(3, 2), :set_capacity(5, 4)]).solution
  expect solution.flow == Flow { value: 2, amounts: List.filled(7, 2) }
    and solution.cut.edges == [3]
}

test "a misspelled source, sink or limit is taken as a new node, in a batch too" {
  pipes = [pipe("lake", "town", 9)]
  limits: List<Limit<Text>> = [Limit { node: "tonw", capacity: 1 }]
  expect Network.new(pipes, ["laek"], ["town"]).solve().source_side == ["laek"]
  expect Network.new(pipes, ["lake"], ["tonw"]).solve().flow.value == 0
  expect Network.new(pipes, ["lake"], ["town"], limits).solve().flow.value == 9

  changed = mains().after([:set_limit("pmup", 0), :set_role("wlel", :source)])
  expect changed.solution.flow == mains().solution.flow and changed.joined == ["wlel"]
}

test "a two-way pipe turns round" {
  pipes = [
    pipe("lake", "a", 5),
    pipe("lake", "b", 0),
    pipe("a", "b", 5),
    pipe("b", "a", 5),
    pipe("a", "town", 0),
    pipe("b", "town", 5),
  ]

  start = Solved.new(Network.new(pipes, ["lake"], ["town"]))
  turned = start.after([
    :set_capacity(0, 0),
    :set_capacity(1, 4),
    :set_capacity(4, 9),
    :set_capacity(5, 0),
  ])
  expect start.solution.flow == Flow { value: 5, amounts: [5, 0, 5, 0, 0, 5] }
  expect turned.solution.flow == Flow { value: 4, amounts: [0, 4, 0, 4, 4, 0] }
  for solved in [start, turned] {
    expect solved.solution.cut == Cut { edges: [0, 1], nodes: [] }
    expect solved.solution.source_side == ["lake"]
  }
}

test "a source and a sink swap their roles" {
  pipes = [pipe("east", "west", 5), pipe("west", "east", 3)]
  start = Solved.new(Network.new(pipes, ["east"], ["west"]))
  swapped = start.after([:set_role("east", :sink), :set_role("west", :source)])
  expect swapped.solution.flow == Flow { value: 3, amounts: [0, 3] }
  expect swapped.solution.cut == Cut { edges: [1], nodes: [] }
  expect swapped.joined == ["west"] and swapped.left == ["east"]
}

test "lifting a source's limit turns one part into many" {
  edges = houses(200)
  start = Solved.new(Network.new(edges, [source], [sink], [Limit { node: source, capacity: 150 }]))
  expect start.solution.flow.value == 150
  expect start.solution.cut == Cut { edges: [], nodes: [source] }
  expect start.solution.source_side == []

  lifted = start.after([:set_limit(source, unlimited)])
  expect lifted.solution.flow == Flow { value: 200, amounts: List.filled(400, 1) }
  expect lifted.solution.cut == Cut { edges: List.filled_by(200, at => 2 * at + 1), nodes: [] }
  expect lifted.joined == [source] + List.filled_by(200, house => house) and lifted.left == []
}

test "of a change's two faults, the first in the notes' order is reported" {
  nan = 0.0 / 0.0
  start = Solved.new(Network.new([Edge { from: 0.0, to: 1.0, capacity: 7 }], [0.0], [1.0]))
  refusals: List<(Change<F64>, Text)> = [
    (:set_capacity(9, -1), "change 0 names no edge"),
    (:add_edge(Edge { from: nan, to: 1.0, capacity: -1 }), "change 0 has a negative capacity"),
    (:set_limit(nan, -1), "change 0 has a negative limit"),
  ]

  for (change, message) in refusals {
    _ = start.after([change]) catch ChangeError(error) {
      expect error.position == 0 and "{error}" == message
      continue
    }

    panic("the change was accepted")
  }
}

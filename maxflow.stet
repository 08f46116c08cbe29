// Maximum flows, minimum cuts and best-value closed subsets, over nodes of any ordered type.
//
//     edges = [Edge { from: 1, to: 2, capacity: 5 }, Edge { from: 2, to: 3, capacity: 4 }]
//     solution = Network.new(edges, sources: [1], sinks: [3]).solve()
//     expect solution.flow.value == 4 and solution.cut.edges == [1]

pub module

part changes, proofs/batches, proofs/solutions, proofs/subsets

import ./solver/checker
import ./solver/closure
import ./solver/counting { Work }
import ./solver/demands { Demands }
import ./solver/flows
import ./solver/numbered
import ./solver/numbering
import ./solver/rules
import ./solver/search
import ./solver/sums

// A one-way edge. Results and failures refer to it by its position in the list of edges.
pub data Edge<N: Owned> { from: N, to: N, capacity: Int? }

// The capacity of an edge that can carry any amount. Such an edge is never in a cut.
pub const unlimited: Int? = none

// The most that may enter a node, and the most that may leave it.
pub data Limit<N: Owned> { node: N, capacity: Int }

// Node number n in `graph` is `names[n]`, and the names are in ascending order.
pub type Network<N: Ordered + Owned> { names: List<N>, graph: numbered.Graph }
  where names.size == graph.nodes.size
  claim numbering.ascends(@names)

// `amounts` has what each edge carries. `value` is what leaves the sources, less what enters them.
pub data Flow { value: Int, amounts: List<Int> }

// What to remove, so that nothing gets from a source to a sink.
pub data Cut<N: Owned> { edges: List<Int>, nodes: List<N> }

// The flow's value equals the cut's capacity, so each shows that the other can't be bettered.
// `source_side` has the nodes that a source still reaches once the cut is removed. It and the cut's
// lists are in ascending order.
pub data Solution<N: Owned> { flow: Flow, cut: Cut<N>, source_side: List<N> }

pub type NetworkError<N: Owned> =
  | negative_capacity(Int)
  | negative_limit(N)
  | source_is_sink(N)
  | unordered_node

NetworkError<N: Owned + Shown> is Shown {
  fn text(self) -> Text {
    match self {
      :negative_capacity(edge) => "edge {edge} has a negative capacity"
      :negative_limit(node) => "{node} has a negative limit"
      :source_is_sink(node) => "{node} is both a source and a sink"
      :unordered_node => "a node isn't equal to itself, as with a NaN"
    }
  }
}

// `unbounded` has the edges of a path from a source to a sink on which nothing has a limit.
pub type SolveError = overflow | unbounded(List<Int>)

SolveError is Shown {
  fn text(self) -> Text {
    match self {
      :overflow => "the maximum flow is too large for an Int"
      :unbounded(path) => "nothing limits the flow along edges {path}"
    }
  }
}

// Why `check` refused a flow and a cut.
pub type Flaw<N: Owned> = checker.Flaw<N>

// The network's nodes are all those that the arguments mention. This sorts the mentions once.
// If a node has several limits, the smallest applies. A misspelled source, sink or limit isn't
// refused, but is taken as a new node that has no edges.
pub fn Network.new<N: Ordered + Copy + Owned>(
  edges: [Edge<N>],
  sources: [N],
  sinks: [N],
  limits: [Limit<N>] = [],
) -> Network<N> fails NetworkError<N> {
  claim if succeeds { result.stands_for(edges, sources, sinks, limits) }
  claim never panics
  claim terminates

  // Bad input is refused, and nothing else is. The failure names something that's really at fault.
  claim if succeeds {
    (every edge in edges { (edge.capacity else 0) >= 0 })
      and (every limit in limits { limit.capacity >= 0 })
      and every source in sources { not sinks.has(source) }
  }

  claim if fails :negative_capacity(at) { 0 <= at < edges.size and (edges[at].capacity else 0) < 0 }
  claim if fails :negative_limit(node) { has_negative_limit(node, limits) }
  claim if fails :source_is_sink(node) { sources.has(node) and sinks.has(node) }
  claim (fails :unordered_node)
    == any node in mentioned(edges, sources, sinks, limits) { node != node }

  var mentions = List<N>()
  for at, edge in edges {
    invariant mentions.size == 2 * at
    invariant every done in 0..at {
      identical(mentions[2 * done], edges[done].from)
        and identical(mentions[2 * done + 1], edges[done].to)
    }

    mentions.push(edge.from)
    mentions.push(edge.to)
  }

  first_source = mentions.size
  mentions.extend(sources)
  first_sink = mentions.size
  mentions.extend(sinks)
  first_limit = mentions.size
  mentions.append(limits.map(limit => limit.node))
  prove every node in mentions {
    any other in mentioned(edges, sources, sinks, limits) { identical(node, other) }
  }

  prove every node in mentioned(edges, sources, sinks, limits) {
    any other in mentions { identical(node, other) }
  }

  found = numbering.number(mentions) else fail NetworkError<N>.unordered_node
  numbers = found.numbers
  spec names = found.names

  roles = roles_of(found.names, numbers[first_source..first_sink], numbers[first_sink..first_limit])
  smallest = smallest_limits(found.names, limits, numbers[first_limit..])
  nodes = List.filled_by(roles.size, at => numbered.Node { role: roles[at], limit: smallest[at] })
  prove every node, name in names {
    numbers[first_source..first_sink].has(node) == sources.has(name)
  }

  prove every node, name in names {
    numbers[first_sink..first_limit].has(node) == sinks.has(name)
  }

  var numbered_edges = List<numbered.Edge>()
  numbered_edges.reserve(edges.size)
  for at, edge in edges {
    if edge.capacity is some(amount) and amount < 0 { fail NetworkError<N>.negative_capacity(at) }
    capacity = edge.capacity.map(amount => numbered.Capacity(amount))
    numbered_edges.push(numbered.Edge { from: numbers[2 * at], to: numbers[2 * at + 1], capacity })
  }

  Network { names: found.names, graph: numbered.Graph { nodes, edges: numbered_edges } }
}

fn roles_of<N: Copy + Owned>(names: [N], sources: [Size], sinks: [Size]) -> List<numbered.Role>
    fails NetworkError<N> {
  claim if succeeds {
    result.size == names.size and every node, role in result {
      (role == :source) == sources.has(node) and (role == :sink) == sinks.has(node)
    }
  }

  claim if fails error {
    error is :source_is_sink(name) and any node in sinks {
      node < names.size and sources.has(node) and identical(names[node], name)
    }
  }

  var roles = List.filled(names.size, numbered.Role.inner)
  for source in sources { roles[source] = :source }
  for sink in sinks {
    if roles[sink] == :source { fail :source_is_sink(names[sink]) }
    roles[sink] = :sink
  }

  roles
}

// `numbers` has the number of each limit's node.
fn smallest_limits<N: Ordered + Copy + Owned>(
  names: [N],
  limits: [Limit<N>],
  numbers: [Size],
) -> List<numbered.Capacity?> fails NetworkError<N> {
  proved require numbering.ascends(names), numbers.size == limits.size
  proved require every at, limit in limits {
    numbers[at] < names.size and names[numbers[at]] == limit.node
  }

  claim if succeeds {
    result.size == names.size
      and every node, name in names { is_smallest_limit(result[node], name, limits) }
  }

  claim if succeeds {
    every limit in limits { limit.capacity >= 0 }
  }

  claim if fails error {
    error is :negative_limit(node) and has_negative_limit(node, limits)
  }

  var smallest = List<numbered.Capacity?>.filled(names.size, none)
  for at, limit in limits {
    capacity = numbered.Capacity.of(limit.capacity) else fail :negative_limit(limit.node)
    smallest[numbers[at]] = min(capacity, smallest[numbers[at]] else capacity)
  }

  smallest
}

// Finds a maximum flow that has no circle, and the minimum cut that's nearest to the sources.
pub fn Network.solve<N: Ordered + Copy + Owned>(self) -> Solution<N> fails SolveError {
  claim if succeeds {
    @is_certified(result.flow, result.cut) and rules.is_optimal(@graph, result.flow.value)
  }

  // It only fails if there's no answer to give, and then says truly why.
  claim if fails :unbounded(path) { rules.is_unlimited_path(@graph, path) }
  claim if fails :overflow { rules.has_a_cut(@graph) and rules.is_too_wide(@graph) }
  claim never panics
  claim terminates

  claim if succeeds { rules.is_nearest(@graph, @marks_of(result.cut)) }

  // The source side is just what a source still reaches, and has no helper in it.
  claim if succeeds {
    (every node, name in @names {
      result.source_side.has(name) == rules.is_reached(@graph, @marks_of(result.cut), node)
    }) and every name in result.source_side { @names.has(name) }
  }

  claim if succeeds {
    numbering.ascends(result.source_side)
      and numbering.ascends(result.cut.nodes)
      and numbering.ascends(result.cut.edges)
  }

  claim if succeeds { @is_solution(result) }

  @check_bounded()
  var work = Work.new()
  @solution_of(flows.solve(@graph, edit work))
}

// This takes linear time, so it comes before the search for a flow.
fn Network.check_bounded<N: Ordered + Owned>(self) fails SolveError {
  claim if succeeds { rules.has_a_cut(@graph) }
  claim if fails error { @has_fault(error) }
  claim never panics
  claim terminates

  if search.unlimited_path(@graph) is some(path) { fail SolveError.unbounded(path) }
}

// Checks the solver's answer and puts it in the user's terms, or says why there's none.
fn Network.solution_of<N: Ordered + Copy + Owned>(self, take found: numbered.Answer?) -> Solution<N>
    fails SolveError {
  proved require if found is some(answer) {
    flows.is_right(@graph, answer)
  } else {
    @has_fault(:overflow)
  }

  claim if succeeds { @is_solution(result) }
  claim if succeeds {
    old found is some(answer)
      and result.flow.amounts == answer.flows
      and result.flow.value == answer.value
  }

  claim if fails error { @has_fault(error) }
  claim never panics
  claim terminates

  answer = found else fail SolveError.overflow
  flow = Flow { value: answer.value, amounts: answer.flows }
  cut = Cut {
    edges: positions_of(answer.cut.is_edge_cut),
    nodes: numbering.marked(@names, answer.cut.is_node_cut),
  }

  is_source_side = @confirm(flow, cut) catch _ { panic("the solver's own answer failed its check") }
  Solution { flow, cut, source_side: numbering.marked(@names, is_source_side) }
}

// Confirms that a flow and a cut, from anywhere, prove each other optimal: the flow is within every
// capacity and limit and balances, the cut separates the sources from the sinks, and its capacity
// is the flow's value. This takes linear time, plus a sort if the cut's nodes aren't in order.
pub fn Network.check<N: Ordered + Copy + Owned>(self, flow: Flow, cut: Cut<N>) fails Flaw<N> {
  claim succeeds == @is_certified(flow, cut)
  claim if succeeds { rules.is_optimal(@graph, flow.value) }
  claim never panics
  claim terminates

  _ = @confirm(flow, cut)
}

// Makes the check, and says which nodes a source still reaches when the cut is removed.
fn Network.confirm<N: Ordered + Copy + Owned>(self, flow: Flow, cut: Cut<N>) -> List<Bool>
    fails Flaw<N> {
  claim succeeds == @is_certified(flow, cut)
  claim if succeeds { rules.is_optimal(@graph, flow.value) }
  claim if succeeds {
    result.size == @names.size and every node, is_reached in result {
      is_reached == rules.is_reached(@graph, @marks_of(cut), node)
    }
  }

  claim never panics
  claim terminates

  checker.check_flow(@graph, @names, flow.amounts, flow.value)
  var is_edge_cut = List.filled(@graph.edges.size, false)
  for step, edge in cut.edges {
    invariant every done in 0..step { 0 <= cut.edges[done] < is_edge_cut.size }

    if not 0 <= edge < is_edge_cut.size { fail :unknown_edge(edge) }
    is_edge_cut[edge] = true
  }

  is_node_cut = numbering.marks_for(@names, cut.nodes) catch e { fail :unknown_node(e.name) }
  marks = numbered.Marks { is_edge_cut, is_node_cut }
  prove marks == @marks_of(cut)
  is_source_side = search.from_sources(@graph, marks).arrivals.map(arrival => arrival != :unreached)
  for at, node in @graph.nodes {
    if node.role == :sink and is_source_side[at] { fail :not_separated }
  }

  if checker.cut_capacity(@graph, marks) != i128(flow.value) { fail :unequal_cut }
  proof rules.an_equal_pair_is_optimal(@graph, flow.amounts, marks)
  is_source_side
}

// The numbered graph is the one that was asked for, with a different name for each node, and no
// node that wasn't mentioned.
pub spec fn Network.stands_for<N: Ordered + Copy + Owned>(
  self,
  edges: [Edge<N>],
  sources: [N],
  sinks: [N],
  limits: [Limit<N>],
) -> Bool {
  @graph.edges.size == edges.size
    and (every at, edge in @graph.edges {
      @names[edge.from] == edges[at].from
        and @names[edge.to] == edges[at].to
        and edge.capacity == edges[at].capacity
    })
    and (every name in @names { mentioned(edges, sources, sinks, limits).has(name) })
    and (every source in sources { @names.has(source) })
    and (every sink in sinks { @names.has(sink) })
    and (every limit in limits { @names.has(limit.node) })
    and every at, node in @graph.nodes {
      (node.role == :source) == sources.has(@names[at])
        and (node.role == :sink) == sinks.has(@names[at])
        and is_smallest_limit(node.limit, @names[at], limits)
    }
}

spec fn mentioned<N: Copy + Owned>(
  edges: [Edge<N>],
  sources: [N],
  sinks: [N],
  limits: [Limit<N>],
) -> [N] {
  edges.map(edge => edge.from)
    + edges.map(edge => edge.to)
    + sources
    + sinks
    + limits.map(limit => limit.node)
}

spec fn has_negative_limit<N: Ordered + Owned>(node: N, limits: [Limit<N>]) -> Bool {
  any limit in limits { limit.node == node and limit.capacity < 0 }
}

spec fn is_smallest_limit<N: Ordered + Owned>(
  smallest: numbered.Capacity?,
  node: N,
  limits: [Limit<N>],
) -> Bool {
  if smallest is some(capacity) {
    (any limit in limits { limit.node == node and limit.capacity == capacity })
      and every limit in limits {
        if limit.node == node { capacity <= limit.capacity }
      }
  } else {
    every limit in limits { limit.node != node }
  }
}

// The flow is valid, and the cut is one whose capacity is the flow's value.
pub spec fn Network.is_certified<N: Ordered + Owned>(self, flow: Flow, cut: Cut<N>) -> Bool {
  rules.is_flow(@graph, flow.amounts)
    and rules.value_of(@graph, flow.amounts) == flow.value
    and (every edge in cut.edges { 0 <= edge < @graph.edges.size })
    and (every node in cut.nodes { @names.has(node) })
    and rules.is_cut(@graph, @marks_of(cut))
    and rules.capacity_of(@graph, @marks_of(cut)) == flow.value
}

// All that `solve` promises. Two of these can differ only in their flows' amounts.
pub spec fn Network.is_solution<N: Ordered + Owned>(self, solution: Solution<N>) -> Bool {
  @is_certified(solution.flow, solution.cut)
    and rules.is_optimal(@graph, solution.flow.value)
    and rules.is_one_way(@graph, solution.flow.amounts)
    and not rules.has_circle(@graph, solution.flow.amounts)
    and (every amount in solution.flow.amounts { amount <= solution.flow.value })
    and rules.is_nearest(@graph, @marks_of(solution.cut))
    and rules.is_tight(@graph, @marks_of(solution.cut))
    and (every node, name in @names {
      solution.source_side.has(name) == rules.is_reached(@graph, @marks_of(solution.cut), node)
    })
    and (every name in solution.source_side { @names.has(name) })
    and numbering.ascends(solution.source_side)
    and numbering.ascends(solution.cut.nodes)
    and numbering.ascends(solution.cut.edges)
}

// This is truly why the network has no solution.
spec fn Network.has_fault<N: Ordered + Owned>(self, error: SolveError) -> Bool {
  match error {
    :unbounded(path) => rules.is_unlimited_path(@graph, path)
    :overflow => rules.has_a_cut(@graph) and rules.is_too_wide(@graph)
  }
}

// The marks are on the cut's edges and nodes, all of them and no others.
spec fn Network.marks_of<N: Ordered + Owned>(self, cut: Cut<N>) -> numbered.Marks {
  numbered.Marks {
    is_edge_cut: range_list(0, @graph.edges.size).map(edge => cut.edges.has(edge)),
    is_node_cut: @names.map(name => cut.nodes.has(name)),
  }
}

fn positions_of(marks: [Bool]) -> List<Int> {
  claim numbering.ascends(result), every at in result { 0 <= at < marks.size }
  claim every at, is_marked in marks { result.has(at) == is_marked }

  var positions = List<Int>()
  for at, is_marked in marks {
    if is_marked { positions.push(at) }
  }

  positions
}

// Something that may be chosen, but only with all the items that it needs. A positive value is a
// gain, and a negative one is a cost. Items that need each other are chosen together or not at all.
pub data Item<N: Owned> { name: N, value: Int, needs: List<N> = [] }

// `items` has the names of the chosen items, in ascending order.
pub data Subset<N: Owned> { value: Int, items: List<N> }

// `unknown_item` is a prerequisite that isn't among the items. Taking it to be free would let a
// misspelled name hide a cost. `not_an_item` is such a name in `required` or `ruled_out`.
// `needs_ruled_out` has a required item, and a ruled-out one that it needs, directly or not.
pub type SubsetError<N: Owned> =
  | repeated_item(N)
  | unknown_item(N)
  | unordered_item
  | overflow
  | not_an_item(N)
  | in_both_lists(N)
  | needs_ruled_out(N, N)
  | too_costly

SubsetError<N: Owned + Shown> is Shown {
  fn text(self) -> Text {
    match self {
      :repeated_item(name) => "two items are named {name}"
      :unknown_item(name) => "{name} is needed, but isn't an item"
      :unordered_item => "an item's name isn't equal to itself, as with a NaN"
      :overflow => "the sum of the gains is too large for an Int"
      :not_an_item(name) => "{name} is required or ruled out, but isn't an item"
      :in_both_lists(name) => "{name} is both required and ruled out"
      :needs_ruled_out(name, need) => "{name} is required, but needs {need}, which is ruled out"
      :too_costly => "the best subset's value is too far below 0 for an Int"
    }
  }
}

// Finds the most valuable subset that has all of its own prerequisites, every item that's required
// and none that's ruled out. It may be the empty one, and required items can make its value
// negative. Where several tie, it's the one that all the others contain. The two lists may be in
// any order, and may repeat a name.
pub fn best_subset<N: Ordered + Copy + Owned>(
  items: [Item<N>],
  required: [N] = [],
  ruled_out: [N] = [],
) -> Subset<N> fails SubsetError<N> {
  claim if succeeds {
    is_best_allowed(items, result, required, ruled_out) and numbering.ascends(result.items)
  }

  claim if succeeds and required.is_empty() and ruled_out.is_empty() {
    is_best(items, result) and is_smallest(items, result)
  }

  // No contract is dropped, and nothing is built without its permit.
  claim if succeeds {
    (every name in required { result.items.has(name) })
      and every name in result.items { not ruled_out.has(name) }
  }

  claim never panics
  claim terminates

  // Bad input is refused, and nothing else is. The failure names something that's really at fault.
  claim if succeeds { is_well_formed(items) and gains_of(items) <= Int.max_value() }
  claim if succeeds {
    every name in ruled_out { is_item(items, name) }
  }

  claim if fails :repeated_item(name) { is_repeated(items, name) }
  claim if fails :unknown_item(name) { is_needed(items, name) and not is_item(items, name) }
  claim (fails :unordered_item)
    == (has_unordered_name(items) or any name in required + ruled_out { name != name })
  claim if fails :overflow { gains_of(items) > Int.max_value() }
  claim if fails :not_an_item(name) {
    (required.has(name) or ruled_out.has(name)) and not is_item(items, name)
  }

  claim if fails :in_both_lists(name) { required.has(name) and ruled_out.has(name) }
  claim if fails :needs_ruled_out(name, need) {
    required.has(name) and ruled_out.has(need) and name != need and depends_on(items, name, need)
  }

  claim if fails :too_costly {
    required.size > 0 and is_too_costly(items, required, ruled_out)
  }

  if required.any(name => name != name) or ruled_out.any(name => name != name) {
    fail :unordered_item
  }

  listed = number_items(items)
  proof numbered_items_are_well_formed(items, listed)
  proof the_gains_are_the_same(items, listed)
  wanted = number_demands(listed.names, required, ruled_out)
  var work = Work.new()
  choice = demands.solve(listed.problem, wanted, edit work) catch refusal {
    match refusal {
      :overflow => fail :overflow
      :needs_ruled_out(item, need) => {
        proof a_need_by_number_is_one_by_name(items, listed, item, need)
        fail :needs_ruled_out(listed.names[item], listed.names[need])
      }
      :too_costly => {
        proof too_costly_by_number_is_so_by_name(items, required, ruled_out, listed, wanted)
        fail :too_costly
      }
    }
  }

  subset = Subset { value: choice.value, items: numbering.marked(listed.names, choice.is_chosen) }
  proof the_best_by_number_is_best_by_name(
    items, required, ruled_out, listed, wanted, choice, subset,
  )
  subset
}

fn number_demands<N: Ordered + Copy + Owned>(names: [N], required: [N], ruled_out: [N]) -> Demands
    fails SubsetError<N> {
  proved require numbering.ascends(names)
  proved require (every name in required { name == name }), every name in ruled_out { name == name }
  claim if succeeds { are_demands_of(names, required, ruled_out, result) }
  claim if fails error {
    match error {
      :not_an_item(name) => (required.has(name) or ruled_out.has(name)) and not names.has(name)
      :in_both_lists(name) => required.has(name) and ruled_out.has(name)
      else => false
    }
  }

  is_required = numbering.marks_for(names, required) catch e { fail :not_an_item(e.name) }
  is_ruled_out = numbering.marks_for(names, ruled_out) catch e { fail :not_an_item(e.name) }
  for number, name in names {
    if is_required[number] and is_ruled_out[number] { fail :in_both_lists(name) }
  }

  Demands { is_required, is_ruled_out }
}

// Item number n in `problem` is `names[n]`, and the user's item at position p is number
// `numbers[p]`.
type NumberedItems<N: Owned> {
  names: List<N>,
  problem: closure.Problem,
  numbers: ProofOnly<List<Size>>,
}

fn number_items<N: Ordered + Copy + Owned>(items: [Item<N>]) -> NumberedItems<N>
    fails SubsetError<N> {
  claim if succeeds { result.stands_for(items) }
  claim if fails :repeated_item(name) { is_repeated(items, name) }
  claim if fails :unknown_item(name) { is_needed(items, name) and not is_item(items, name) }
  claim (fails :unordered_item) == has_unordered_name(items)
  claim never fails :overflow

  found = numbering.number(mentions_in(items)) else fail :unordered_item
  var values = List<Int?>.filled(found.names.size, none)
  for at, item in items {
    invariant every done in 0..at { values[found.numbers[done]] == items[done].value }
    invariant found.numbers[..at].all_distinct(number => number)
    invariant every number, value in values {
      if value is not none {
        any done in 0..at { found.numbers[done] == number }
      }
    }

    number = found.numbers[at]
    if values[number] is not none { fail :repeated_item(item.name) }
    values[number] = item.value
  }

  if values.find(none) is some(number) { fail :unknown_item(found.names[number]) }
  spec numbers = found.numbers[..items.size]
  prove sums.is_renumbering(numbers, found.names.size)
  needs = needs_of(items, found)
  prove are_needs_of(items, found.names, needs)
  problem = closure.Problem {
    values: values.map(value => value else panic("each has a value")),
    needs,
  }

  prove every at, item in items { found.names[numbers[at]] == item.name }
  prove every at, item in items { problem.values[numbers[at]] == item.value }
  NumberedItems { names: found.names, problem, numbers: proof_only(numbers) }
}

// The items' names, and then the needs of each item in turn.
fn mentions_in<N: Ordered + Copy + Owned>(items: [Item<N>]) -> List<N> {
  claim has_mentions(items, items.size, result)
  claim every name in result { is_mentioned(items, name) }

  var mentions = items.map(item => item.name)
  for item in items { mentions.extend(item.needs) }

  mentions
}

fn needs_of<N: Ordered + Owned>(
  items: [Item<N>],
  found: numbering.Numbering<N>,
) -> List<closure.Need> {
  spec is_numbered = numbering.ascends(found.names)
    and (every number in found.numbers { number < found.names.size })
    and has_mentions(items, items.size, found.numbers.map(number => found.names[number]))

  claim if is_numbered { are_needs_of(items, found.names, result) }

  var needs = List<closure.Need>()
  for at, item in items {
    invariant needs.size == needs_before(items, at)
    invariant if is_numbered {
      every done in 0..at {
        every name in items[done].needs { has_need(found.names, needs, items[done].name, name) }
      }
    }

    for step, _ in item.needs {
      invariant needs.size == needs_before(items, at) + step
      invariant if is_numbered {
        (every need in needs { is_need_of(items, found.names, need) })
          and every done in 0..step { has_need(found.names, needs, item.name, item.needs[done]) }
      }

      prerequisite = found.numbers[items.size + needs.size]
      needs.push(closure.Need { item: found.numbers[at], prerequisite })
    }
  }

  needs
}

// The subset is of the user's items, has all of its own prerequisites, and is worth what it says.
// No other subset that has its prerequisites is worth more.
pub spec fn is_best<N: Ordered + Owned>(items: [Item<N>], subset: Subset<N>) -> Bool {
  (every name in subset.items { is_item(items, name) })
    and is_closed(items, subset.items)
    and worth_of(items, subset.items) == subset.value
    and every other: List<N> {
      if is_closed(items, other) { worth_of(items, other) <= subset.value }
    }
}

// Every other subset that's as good contains this one.
pub spec fn is_smallest<N: Ordered + Owned>(items: [Item<N>], subset: Subset<N>) -> Bool {
  every other: List<N> {
    if is_closed(items, other) and worth_of(items, other) >= subset.value {
      every name in subset.items { other.has(name) }
    }
  }
}

// What `is_best` and `is_smallest` say, but among just the subsets that the two lists allow.
pub spec fn is_best_allowed<N: Ordered + Owned>(
  items: [Item<N>],
  subset: Subset<N>,
  required: [N],
  ruled_out: [N],
) -> Bool {
  (every name in subset.items { is_item(items, name) })
    and is_allowed(items, subset.items, required, ruled_out)
    and worth_of(items, subset.items) == subset.value
    and every other: List<N> {
      if is_allowed(items, other, required, ruled_out) and worth_of(items, other) >= subset.value {
        worth_of(items, other) == subset.value and every name in subset.items { other.has(name) }
      }
    }
}

// The subset has all of its own prerequisites, every required item, and none that's ruled out.
pub spec fn is_allowed<N: Ordered + Owned>(
  items: [Item<N>],
  chosen: [N],
  required: [N],
  ruled_out: [N],
) -> Bool {
  is_closed(items, chosen)
    and (every name in required { chosen.has(name) })
    and every name in ruled_out { not chosen.has(name) }
}

pub spec fn is_closed<N: Ordered + Owned>(items: [Item<N>], chosen: [N]) -> Bool {
  every item in items {
    if chosen.has(item.name) {
      every need in item.needs { chosen.has(need) }
    }
  }
}

pub spec fn worth_of<N: Ordered + Owned>(items: [Item<N>], chosen: [N]) -> Int {
  items.sum(item => if chosen.has(item.name) { item.value } else { 0 })
}

// No subset that has its prerequisites has `name` without `need`.
spec fn depends_on<N: Ordered + Owned>(items: [Item<N>], name: N, need: N) -> Bool {
  every chosen: List<N> {
    if is_closed(items, chosen) and chosen.has(name) { chosen.has(need) }
  }
}

// No subset that's allowed has a value that fits in an Int.
spec fn is_too_costly<N: Ordered + Owned>(items: [Item<N>], required: [N], ruled_out: [N]) -> Bool {
  every chosen: List<N> {
    if is_allowed(items, chosen, required, ruled_out) { worth_of(items, chosen) < Int.min_value() }
  }
}

spec fn gains_of<N: Owned>(items: [Item<N>]) -> Int { items.sum(item => max(item.value, 0)) }

// No two items have the same name, and each prerequisite is an item.
spec fn is_well_formed<N: Ordered + Owned>(items: [Item<N>]) -> Bool {
  every item in items {
    not is_repeated(items, item.name) and every need in item.needs { is_item(items, need) }
  }
}

spec fn is_item<N: Ordered + Owned>(items: [Item<N>], name: N) -> Bool {
  any item in items { item.name == name }
}

spec fn is_needed<N: Ordered + Owned>(items: [Item<N>], name: N) -> Bool {
  any item in items { item.needs.has(name) }
}

spec fn is_repeated<N: Ordered + Owned>(items: [Item<N>], name: N) -> Bool {
  any later in 0..items.size {
    items[later].name == name and any earlier in 0..later { items[earlier].name == name }
  }
}

spec fn has_unordered_name<N: Ordered + Owned>(items: [Item<N>]) -> Bool {
  any item in items {
    item.name != item.name or any need in item.needs { need != need }
  }
}

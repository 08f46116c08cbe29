// What's true during the walk, and why it leaves a flow of the same value that has no circle.
part of circles

// What enters a node, less what leaves it.
spec fn net_inflow(graph: Graph, amounts: [Int], node: Int) -> Int {
  require amounts.size == graph.edges.size

  rules.inflow(graph, amounts, node) - rules.outflow(graph, amounts, node)
}

// What it adds to a node's net inflow, to take the amount off a path from one node to another.
spec fn gain(node: Int, from: Int, to: Int, amount: Int) -> Int {
  (if node == from { amount } else { 0 }) - if node == to { amount } else { 0 }
}

// Flow has only been taken away, and as much from what enters each node as from what leaves it.
pub spec fn is_drained(graph: Graph, before: [Int], after: [Int]) -> Bool {
  before.size == graph.edges.size
    and after.size == before.size
    and (every at, amount in after { 0 <= amount <= before[at] })
    and every node in 0..graph.nodes.size {
      net_inflow(graph, after, node) == net_inflow(graph, before, node)
    }
}

pub proof fn draining_keeps_a_flow(graph: Graph, before: [Int], after: [Int]) {
  require is_drained(graph, before, after)
  require rules.is_flow(graph, before), rules.is_one_way(graph, before)

  claim rules.is_flow(graph, after) and rules.is_one_way(graph, after)
  claim rules.value_of(graph, after) == rules.value_of(graph, before)

  prove every node in 0..graph.nodes.size {
    rules.inflow(graph, after, node) <= rules.inflow(graph, before, node)
      and rules.outflow(graph, after, node) - rules.inflow(graph, after, node)
        == rules.outflow(graph, before, node) - rules.inflow(graph, before, node)
  }
}

// Of the edges from `start` on that leave this node and carry flow, `exit` is the first.
spec fn is_next(graph: Graph, amounts: [Int], exit: Size?, node: Int, start: Int) -> Bool {
  require amounts.size == graph.edges.size, start >= 0

  (if exit is some(at) {
    start <= at < amounts.size and graph.edges[at].from == node and amounts[at] > 0
  })
    and every at in start..(exit else amounts.size) {
      graph.edges[at].from != node or amounts[at] <= 0
    }
}

spec fn Exits.fit(self, graph: Graph, amounts: [Int]) -> Bool {
  @first.size == graph.nodes.size
    and @next.size == graph.edges.size
    and amounts.size == graph.edges.size
    and (every node, exit in @first {
      if exit is some(at) {
        at < amounts.size and graph.edges[at].from == node and amounts[at] > 0
      }
    })
    and every at, exit in @next {
      if amounts[at] > 0 { is_next(graph, amounts, exit, graph.edges[at].from, at + 1) }
    }
}

spec fn Exits.have_passed(self, graph: Graph, at: Int) -> Bool {
  require @first.size == graph.nodes.size, 0 <= at < graph.edges.size

  at < (@first[graph.edges[at].from] else graph.edges.size)
}

// Each edge carries flow, starts where the one before it ends, and is its node's first exit.
// `places` says where that node is on the path.
spec fn is_path(graph: Graph, amounts: [Int], exits: Exits, path: [Size], places: [Size]) -> Bool {
  require amounts.size == graph.edges.size, exits.first.size == graph.nodes.size

  places.size == graph.nodes.size
    and (every step, at in path {
      at < amounts.size
        and amounts[at] > 0
        and exits.first[graph.edges[at].from] == at
        and places[graph.edges[at].from] == step
    })
    and every step in 1..path.size {
      graph.edges[path[step]].from == graph.edges[path[step - 1]].to
    }
}

// So far, `passed`, `ranks` and `heights` are as in an Order.
spec fn are_passed(
  graph: Graph,
  amounts: [Int],
  exits: Exits,
  passed: [Size],
  ranks: [Int],
  heights: [Int],
) -> Bool {
  require amounts.size == graph.edges.size, exits.first.size == graph.nodes.size

  ranks.size == amounts.size
    and heights.size == graph.nodes.size
    and (every height in heights { height <= passed.size })
    and (every rank, at in passed {
      at < amounts.size and ranks[at] == rank and exits.have_passed(graph, at)
    })
    and every at, edge in graph.edges {
      if amounts[at] > 0 and exits.have_passed(graph, at) {
        exits.first[edge.to] is none
          and 0 <= ranks[at] < passed.size
          and passed[ranks[at]] == at
          and heights[edge.to] <= ranks[at] < heights[edge.from]
      }
    }
}

// All that's true between two steps. Flow may have been taken away since the walk began.
spec fn Walk.is_partway(self, graph: Graph, amounts: [Int]) -> Bool {
  @exits.fit(graph, @first_amounts)
    and amounts.size == graph.edges.size
    and (every at, amount in amounts { 0 <= amount <= @first_amounts[at] })
    and @root <= graph.nodes.size
    and (every done in 0..@root { @exits.first[done] is none })
    and is_path(graph, amounts, @exits, @path, @places)
    and (if @path.is_empty() {
      @node == @root
    } else {
      graph.edges[@path[0]].from == @root and graph.edges[@path[@path.size - 1]].to == @node
    })
    and are_passed(graph, amounts, @exits, @passed, @ranks, @heights)
    and @path.size <= graph.nodes.size
    and @passed.size <= graph.edges.size
}

// Each step of the walk adds at least 1 to this.
spec fn Walk.progress(self) -> Int { @root + @path.size + 2 * @passed.size }

// The path is a circle from this step on, and uses no edge of it twice.
spec fn Walk.has_circle_from(self, graph: Graph, amounts: [Int], start: Size) -> Bool {
  start < @path.size
    and rules.is_circle(graph, amounts, @path[start..].map(at => Int(at)))
    and rules.has_circle(graph, amounts)
    and @path[start..].all_distinct(at => at)
    and every step in 0..start { not @path[start..].has(@path[step]) }
}

pub spec fn Order.sorts(self, graph: Graph, amounts: [Int]) -> Bool {
  amounts.size == graph.edges.size
    and @ranks.size == amounts.size
    and @heights.size == graph.nodes.size
    and (every rank, at in @edges { at < amounts.size and @ranks[at] == rank })
    and every at, edge in graph.edges {
      if amounts[at] > 0 {
        0 <= @ranks[at] < @edges.size
          and @edges[@ranks[at]] == at
          and @heights[edge.to] <= @ranks[at] < @heights[edge.from]
      }
    }
}

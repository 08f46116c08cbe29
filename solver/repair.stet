// Makes a valid flow out of one that a change has broken, by only ever taking flow away.
//
// Trimming each edge to what it may now carry leaves some nodes with a shortfall, because they send
// more than they get or than their limit allows. Others have a surplus, because they get more than
// they send or than it allows. The last flow had no circle, so its edges can be put in order from
// the sources to the sinks. Four passes then follow that order:
//
// 1. Going upstream, find which edges lead on to a surplus.
// 2. Going downstream, take each shortfall back along those edges.
// 3. Going downstream, take any shortfall that's left from what its node sends.
// 4. Going upstream, take any surplus that's left from what its node gets.
//
// The last two alone would make a valid flow, but could take back more than they need to. It all
// takes linear time, however much was changed.
part proofs/balance

import ./circles { Order }
import ./counting { Work }
import ./numbered { Edge, Graph, Node }
import ./rules
import ./sums

// What each edge carries, and the totals that enter and leave each node.
pub data Traffic { amounts: List<Int>, entering: List<i128>, leaving: List<i128> }

// A valid flow is left as it is.
pub fn mend(graph: Graph, amounts: [Int], edit work: Work) -> Traffic {
  proved require can_mend(graph, amounts)
  spec is_valid = rules.is_flow(graph, amounts) and rules.is_one_way(graph, amounts)

  claim result.adds_up(graph) and every at, amount in result.amounts { amount <= amounts[at] }
  claim rules.is_flow(graph, result.amounts) and rules.is_one_way(graph, result.amounts)
  claim if is_valid { result.amounts == amounts }
  claim work.since(old work) <= 6 * (graph.nodes.size + graph.edges.size)
  claim never panics
  claim terminates

  kept = List.filled_by(amounts.size, at => trimmed(graph, graph.edges[at], amounts[at]))
  prove if is_valid { kept == amounts }
  proof rules.a_circle_was_there_before(graph, amounts, graph, kept)
  var traffic = traffic_of(graph, kept)
  if traffic.is_balanced(graph) { return traffic }

  order = circles.order_of(graph, traffic.amounts, edit work)
  unwanted = traffic.unwanted(graph, order, edit work)
  traffic.take_back_unwanted(graph, order, unwanted, edit work)
  traffic.take_back_shortfalls(graph, order, edit work)
  traffic.take_back_surpluses(graph, order, edit work)
  traffic
}

fn trimmed(graph: Graph, edge: Edge, amount: Int) -> Int {
  if amount == 0 { return 0 }
  if graph.nodes[edge.to].role == :source or graph.nodes[edge.from].role == :sink { return 0 }
  min(amount, edge.capacity else amount)
}

fn traffic_of(graph: Graph, take amounts: List<Int>) -> Traffic {
  proved require amounts.size == graph.edges.size, every amount in amounts { amount >= 0 }
  claim result.adds_up(graph) and result.amounts == old amounts
  claim never panics

  spec froms = graph.edges.map(edge => edge.from)
  spec tos = graph.edges.map(edge => edge.to)
  var entering = List<i128>.filled(graph.nodes.size, 0)
  var leaving = List<i128>.filled(graph.nodes.size, 0)
  for at, edge in graph.edges {
    invariant every node in 0..graph.nodes.size {
      entering[node] == sums.total_at(tos, amounts, at, node)
        and leaving[node] == sums.total_at(froms, amounts, at, node)
        and 0 <= entering[node] <= at * Int.max_value()
        and 0 <= leaving[node] <= at * Int.max_value()
    }

    if amounts[at] == 0 { continue }
    leaving[edge.from] += amounts[at]
    entering[edge.to] += amounts[at]
  }

  Traffic { amounts, entering, leaving }
}

fn Traffic.is_balanced(self, graph: Graph) -> Bool {
  proved require @adds_up(graph)
  claim result
    == every node in 0..graph.nodes.size { @may_send(graph, node) and @may_receive(graph, node) }

  every at, node in graph.nodes {
    excess(node, @leaving[at], @entering[at]) == 0
      and excess(node, @entering[at], @leaving[at]) == 0
  }
}

// Returns how much of what each node sends leads on to a surplus.
fn Traffic.unwanted(self, graph: Graph, order: Order, edit work: Work) -> List<i128> {
  proved require @adds_up(graph), order.sorts(graph, @amounts)
  claim result.size == graph.nodes.size and every amount in result { amount >= 0 }
  claim work.since(old work) <= order.edges.size
  claim never panics

  var unwanted = List<i128>.filled(graph.nodes.size, 0)
  for rank, at in order.edges {
    invariant every amount in unwanted { 0 <= amount <= rank * Int.max_value() }

    work.step()
    edge = graph.edges[at]
    unwanted[edge.from] += min(@surplus(graph, edge.to, unwanted[edge.to]), i128(@amounts[at]))
  }

  unwanted
}

// Taking a shortfall from an edge that leads on to a surplus mends both. Taking it from any other
// edge would lose flow that then has to be found again.
fn Traffic.take_back_unwanted(
  edit self,
  graph: Graph,
  order: Order,
  unwanted: [i128],
  edit work: Work,
) {
  proved require @adds_up(graph), order.sorts(graph, @amounts)
  proved require unwanted.size == graph.nodes.size, every amount in unwanted { amount >= 0 }
  claim @is_within(old self, graph)
  claim work.since(old work) <= order.edges.size
  claim never panics

  for at in reverse order.edges {
    invariant @is_within(old self, graph)

    work.step()
    edge = graph.edges[at]
    shortfall = excess(graph.nodes[edge.from], @leaving[edge.from], @entering[edge.from])
    @take_back(graph, at, min(shortfall, @surplus(graph, edge.to, unwanted[edge.to])))
  }
}

// The surplus that a node would have, if it sent this much less.
fn Traffic.surplus(self, graph: Graph, node: Size, less: i128) -> i128 {
  proved require @adds_up(graph), node < graph.nodes.size, less >= 0

  excess(graph.nodes[node], @entering[node], max(@leaving[node] - less, 0))
}

// Goes downstream, so all that enters a node is settled before anything that leaves it.
fn Traffic.take_back_shortfalls(edit self, graph: Graph, order: Order, edit work: Work) {
  proved require @adds_up(graph), order.sorts(graph, @amounts)
  claim @is_within(old self, graph) and every node in 0..graph.nodes.size { @may_send(graph, node) }
  claim work.since(old work) <= order.edges.size
  claim never panics

  for rank, at in reverse order.edges {
    invariant @is_within(old self, graph)
    invariant every other, edge in graph.edges {
      if @amounts[other] > 0 and order.ranks[other] >= rank { @may_send(graph, edge.from) }
    }

    work.step()
    from = graph.edges[at].from
    @take_back(graph, at, excess(graph.nodes[from], @leaving[from], @entering[from]))
  }

  prove every node in 0..graph.nodes.size { @may_send(graph, node) } by {
    empty_edges_add_nothing(graph, @amounts, node)
  }
}

// Goes upstream, so all that leaves a node is settled before anything that enters it.
fn Traffic.take_back_surpluses(edit self, graph: Graph, order: Order, edit work: Work) {
  proved require @adds_up(graph), order.sorts(graph, @amounts)
  proved require every node in 0..graph.nodes.size { @may_send(graph, node) }
  claim @is_within(old self, graph)
    and every node in 0..graph.nodes.size { @may_send(graph, node) and @may_receive(graph, node) }
  claim work.since(old work) <= order.edges.size
  claim never panics

  for rank, at in order.edges {
    invariant @is_within(old self, graph)
    invariant every node in 0..graph.nodes.size { @may_send(graph, node) }
    invariant every other, edge in graph.edges {
      if @amounts[other] > 0 and order.ranks[other] < rank { @may_receive(graph, edge.to) }
    }

    work.step()
    to = graph.edges[at].to
    @take_back(graph, at, excess(graph.nodes[to], @entering[to], @leaving[to]))
  }

  prove every node in 0..graph.nodes.size { @may_receive(graph, node) } by {
    empty_edges_add_nothing(graph, @amounts, node)
  }
}

// How far the total on one side of a node is above its limit, or above what the other side
// balances.
fn excess(node: Node, total: i128, opposite: i128) -> i128 {
  proved require total >= 0, opposite >= 0

  allowed = if node.role == :inner { min(total, opposite) } else { total }
  total - if node.limit is some(most) { min(allowed, i128(most)) } else { allowed }
}

// Takes the amount off an edge, or else all that it carries.
fn Traffic.take_back(edit self, graph: Graph, at: Size, wanted: i128) {
  proved require @adds_up(graph), at < graph.edges.size, wanted >= 0
  spec taken = min(wanted, old @amounts[at])
  spec ends = graph.edges[at]
  claim @adds_up(graph)
  claim @amounts == (old @amounts).with_item_at(at, old @amounts[at] - taken)
  claim @leaving == (old @leaving).with_item_at(ends.from, old @leaving[ends.from] - taken)
  claim @entering == (old @entering).with_item_at(ends.to, old @entering[ends.to] - taken)
  claim never panics

  amount = Int(min(wanted, i128(@amounts[at])))
  proof rules.taking_from_an_edge(graph, @amounts, at, amount)
  @amounts[at] -= amount
  @leaving[graph.edges[at].from] -= amount
  @entering[graph.edges[at].to] -= amount
}

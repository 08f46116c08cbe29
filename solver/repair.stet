// Makes a valid flow out of one that a change has broken, by only ever taking flow away.
//
// Trimming each link to what it may now carry leaves some nodes sending more than they get, and
// others less. The flow that runs from the first kind to the second has to be taken back. Finding
// it is itself a maximum flow, on links whose capacities are the trimmed flows, so its time doesn't
// depend on how large they are. Sources and sinks needn't balance, so they're merged into one hub,
// where a path can end at a sink and go on from a source.
part proofs/balance

import ./counting { Work }
import ./dinic { Link, Role }
import ./sums

// Returns none if the amount to take back doesn't fit in an Int. A valid flow is left as it is.
pub fn mend(roles: [Role], links: [Link], flows: [Int], edit work: Work) -> List<Int>? {
  proved require dinic.are_within(links, roles.size), flows.size == links.size
  proved require every flow in flows { flow >= 0 }
  claim if result is some(mended) { dinic.is_flow(roles, links, mended) }
  claim if dinic.is_flow(roles, links, flows) { result is some(mended) and mended == flows }
  claim work.since(old work) <= 4800 * (roles.size + 1) * (roles.size + 1) * (links.size + 1)
  claim never panics
  claim terminates

  hub = roles.size
  kept = List.filled_by(links.size, at => trimmed(roles, links[at], flows[at]))
  merged = List.filled_by(links.size, at => Link {
    from: if roles[links[at].from] == :inner { links[at].from } else { hub },
    to: if roles[links[at].to] == :inner { links[at].to } else { hub },
    capacity: u64(kept[at]),
  })

  outflows = net_outflows(hub + 1, merged, kept)
  prove if dinic.is_flow(roles, links, flows) { kept == flows }
  prove every node, role in roles {
    outflows[node] == if role == :inner { dinic.net_outflow(links, kept, node) } else { 0 }
  } by {
    if role == :inner { merging_keeps_an_outflow(links, merged, kept, node) }
  }

  if outflows[..hub].all(outflow => outflow == 0) { return kept }
  spec given = merged
  taken = try flow_with_outflows(merged, outflows, edit work)
  rest = List.filled_by(links.size, at => kept[at] - taken[at])
  prove every node, role in roles {
    if role == :inner { dinic.net_outflow(links, rest, node) == 0 }
  } by {
    the_rest_balances(links, given, kept, taken, rest, node)
  }

  rest
}

fn trimmed(roles: [Role], link: Link, flow: Int) -> Int {
  if roles[link.to] == :source or roles[link.from] == :sink { return 0 }
  Int(min(u64(flow), link.capacity))
}

// For each node, what leaves it less what enters it.
pub fn net_outflows(node_count: Size, links: [Link], flows: [Int]) -> List<i128> {
  proved require dinic.are_within(links, node_count), flows.size == links.size
  proved require every flow in flows { flow >= 0 }
  claim result.size == node_count and are_outflows(result, links, flows)
  claim result.count(outflow => outflow != 0) <= 2 * links.size
  claim never panics

  spec froms = links.map(link => link.from)
  spec tos = links.map(link => link.to)
  var outflows = List<i128>.filled(node_count, 0)
  for at, link in links {
    invariant outflows.size == node_count and outflows.count(outflow => outflow != 0) <= 2 * at
    invariant every outflow in outflows { -at * Int.max_value() <= outflow <= at * Int.max_value() }
    invariant every node, outflow in outflows {
      outflow == sums.total_at(froms, flows, at, node) - sums.total_at(tos, flows, at, node)
    }

    outflows[link.from] += flows[at]
    outflows[link.to] -= flows[at]
  }

  outflows
}

pub spec fn are_outflows(outflows: [i128], links: [Link], flows: [Int]) -> Bool {
  flows.size == links.size
    and every node, outflow in outflows { outflow == dinic.net_outflow(links, flows, node) }
}

spec fn capacities_of(links: [Link]) -> [Int] { links.map(link => Int(link.capacity)) }

// Finds amounts for the links that give each node its net outflow, as filling them all would. A
// helper source supplies the nodes that send, and a helper sink drains those that receive.
fn flow_with_outflows(take links: List<Link>, outflows: [i128], edit work: Work) -> List<Int>? {
  proved require dinic.are_within(links, outflows.size),
    are_outflows(outflows, links, capacities_of(links))
  claim if result is some(taken) {
    are_outflows(outflows, old links, taken)
      and every at, link in old links { 0 <= taken[at] <= link.capacity }
  }

  claim work.since(old work)
    <= 100 * (outflows.size + 3) * (outflows.size + 3)
      * (old links.size + outflows.count(outflow => outflow != 0) + 1)
  claim never panics
  claim terminates

  spec given = links
  spec var spots: [Size] = []
  count = links.size
  (source, sink) = (outflows.size, outflows.size + 1)
  var roles = List.filled(outflows.size, Role.inner)
  roles.extend([:source, :sink])
  for node, outflow in outflows {
    // `spots` says where each node's link to a helper is.
    invariant spots.size == node and has_helper_links(given, outflows, links, spots)
    invariant links.size == count + outflows[..node].count(done => done != 0)

    spec spots = spots + [links.size]
    if not -Int.max_value() <= outflow <= Int.max_value() { return none }
    if outflow > 0 {
      links.push(Link { from: source, to: node, capacity: u64(outflow) })
    } else if outflow < 0 {
      links.push(Link { from: node, to: sink, capacity: u64(-outflow) })
    }
  }

  outcome = try dinic.solve(roles, links, edit work)
  proof a_maximum_flow_has_the_outflows(given, outflows, roles, links, spots, outcome)
  outcome.flows[..count]
}

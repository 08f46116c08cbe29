// Makes a valid flow out of one that a change has broken, by only ever taking flow away.
//
// Trimming each link to what it may now carry leaves some nodes sending more than they get, and
// others less. The flow that runs from the first kind to the second has to be taken back. Finding
// it is itself a maximum flow, on links whose capacities are the trimmed flows, so its time doesn't
// depend on how large they are. Sources and sinks needn't balance, so they're merged into one hub,
// where a path can end at a sink and go on from a source.
import ./counting { Work }
import ./dinic { Link, Role }

// Returns none if the amount to take back doesn't fit in an Int. A valid flow is left as it is.
pub fn mend(roles: [Role], links: [Link], flows: [Int], edit work: Work) -> List<Int>? {
  hub = roles.size
  kept = List.filled_by(links.size, at => trimmed(roles, links[at], flows[at]))
  merged = List.filled_by(links.size, at => Link {
    from: if roles[links[at].from] == :inner { links[at].from } else { hub },
    to: if roles[links[at].to] == :inner { links[at].to } else { hub },
    capacity: u64(kept[at]),
  })

  outflows = net_outflows(hub + 1, merged, kept)
  if outflows[..hub].all(outflow => outflow == 0) { return kept }
  taken = try flow_with_outflows(merged, outflows, edit work)
  List.filled_by(links.size, at => kept[at] - taken[at])
}

fn trimmed(roles: [Role], link: Link, flow: Int) -> Int {
  if roles[link.to] == :source or roles[link.from] == :sink { return 0 }
  Int(min(u64(flow), link.capacity))
}

// For each node, what leaves it less what enters it.
pub fn net_outflows(node_count: Size, links: [Link], flows: [Int]) -> List<i128> {
  var outflows = List<i128>.filled(node_count, 0)
  for at, link in links {
    outflows[link.from] += flows[at]
    outflows[link.to] -= flows[at]
  }

  outflows
}

// Finds amounts for the links that give each node its net outflow, as filling them all would. A
// helper source supplies the nodes that send, and a helper sink drains those that receive.
fn flow_with_outflows(take links: List<Link>, outflows: [i128], edit work: Work) -> List<Int>? {
  count = links.size
  (source, sink) = (outflows.size, outflows.size + 1)
  var roles = List.filled(outflows.size, Role.inner)
  roles.extend([:source, :sink])
  for node, outflow in outflows {
    if outflow > 0 {
      links.push(Link { from: source, to: node, capacity: try u64.of(outflow) })
    } else if outflow < 0 {
      links.push(Link { from: node, to: sink, capacity: try u64.of(-outflow) })
    }
  }

  outcome = try dinic.solve(roles, links, edit work)
  outcome.flows[..count]
}

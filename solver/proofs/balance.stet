// Why all the flow that has to be taken back can be, and why every node then balances.
part of repair

// The given links come first. Then each node so far has a link at its entry in `spots`, unless its
// net outflow is 0.
spec fn has_helper_links(given: [Link], outflows: [i128], links: [Link], spots: [Size]) -> Bool {
  (source, sink) = (outflows.size, outflows.size + 1)
  spots.size <= outflows.size
    and given.size <= links.size
    and (every at, link in given { links[at] == link })
    and (every node, spot in spots {
      if outflows[node] != 0 {
        given.size <= spot < links.size and node_of(links[spot]) == node
      }
    })
    and every at in given.size..links.size {
      node_of(links[at]) < spots.size
        and spots[node_of(links[at])] == at
        and if outflows[node_of(links[at])] > 0 {
          links[at].from == source and links[at].capacity == outflows[node_of(links[at])]
        } else {
          links[at].to == sink and 0 < links[at].capacity == 0 - outflows[node_of(links[at])]
        }
    }
}

// The end of a helper's link that isn't the helper.
spec fn node_of(link: Link) -> Size { min(link.from, link.to) }

spec fn has_helper_roles(roles: [Role], count: Int) -> Bool {
  0 <= count
    and roles.size == count + 2
    and (every node in 0..count { roles[node] == :inner })
    and roles[count] == :source
    and roles[count + 1] == :sink
}

// A node passes on what its helper's link carries.
proof fn a_node_sends_its_supply(
  given: [Link],
  outflows: [i128],
  links: [Link],
  spots: [Size],
  flows: [Int],
  node: Int,
) {
  require has_helper_links(given, outflows, links, spots), 0 <= node < spots.size
  require flows.size == links.size, dinic.net_outflow(links, flows, node) == 0

  claim dinic.net_outflow(given, flows[..given.size], node)
    == if outflows[node] > 0 {
      flows[spots[node]]
    } else if outflows[node] < 0 {
      -flows[spots[node]]
    } else {
      0
    }

  (froms, tos) = (links.map(link => link.from), links.map(link => link.to))
  (count, own) = (given.size, flows[..given.size])
  sums.total_with_one_more(froms, flows, count, flows.size, spots[node], node)
  sums.total_with_one_more(tos, flows, count, flows.size, spots[node], node)
  prove sums.total_at(froms, flows, count, node)
    == sums.total_at(given.map(link => link.from), own, count, node)
  prove sums.total_at(tos, flows, count, node)
    == sums.total_at(given.map(link => link.to), own, count, node)
}

// If no more of `first` leaves a side than of `second`, and no less enters it, then none of its
// nodes can send more unless another sends less.
proof fn no_node_sends_more(links: [Link], first: [Int], second: [Int], side: [Bool]) {
  require first.size == links.size, second.size == links.size, dinic.are_within(links, side.size)
  require every at, link in links {
    (if side[link.from] and not side[link.to] { first[at] <= second[at] })
      and if side[link.to] and not side[link.from] { first[at] >= second[at] }
  }

  require every node in 0..side.size {
    if side[node] {
      dinic.net_outflow(links, first, node) >= dinic.net_outflow(links, second, node)
    }
  }

  claim every node in 0..side.size {
    if side[node] {
      dinic.net_outflow(links, first, node) == dinic.net_outflow(links, second, node)
    }
  }

  (nodes, positions) = (range_list(0, side.size), range_list(0, links.size))
  dinic.net_outflow_of_a_side(links, first, side)
  dinic.net_outflow_of_a_side(links, second, side)
  prove positions.sum(at => if side[links[at].from] { first[at] } else { 0 })
      + positions.sum(at => if side[links[at].to] { second[at] } else { 0 })
    <= positions.sum(at => if side[links[at].from] { second[at] } else { 0 })
      + positions.sum(at => if side[links[at].to] { first[at] } else { 0 })
  gaps = nodes.map(node => if side[node] {
    dinic.net_outflow(links, first, node) - dinic.net_outflow(links, second, node)
  } else {
    0
  })

  prove gaps.sum()
    == nodes.sum(node => if side[node] { dinic.net_outflow(links, first, node) } else { 0 })
      - nodes.sum(node => if side[node] { dinic.net_outflow(links, second, node) } else { 0 })
  prove every node in 0..side.size { gaps[node] <= gaps.sum() }
}

// A node on the cut's source side can only fall short by sending too little, and any other by
// sending too much. But all the links that leave that side are full.
proof fn a_maximum_flow_has_the_outflows(
  given: [Link],
  outflows: [i128],
  roles: [Role],
  links: [Link],
  spots: [Size],
  outcome: dinic.Outcome,
) {
  require are_outflows(outflows, given, capacities_of(given)),
    dinic.are_within(given, outflows.size)
  require has_helper_links(given, outflows, links, spots), spots.size == outflows.size
  require has_helper_roles(roles, outflows.size), outcome.is_right(roles, links)

  spec taken = outcome.flows[..given.size]
  claim are_outflows(outflows, given, taken)
  claim every at, link in given { 0 <= taken[at] <= link.capacity }

  side = outcome.is_reached[..outflows.size]
  prove every node in 0..side.size {
    if side[node] {
      dinic.net_outflow(given, taken, node) <= outflows[node]
    } else {
      dinic.net_outflow(given, taken, node) >= outflows[node]
    }
  } by {
    a_node_sends_its_supply(given, outflows, links, spots, outcome.flows, node)
  }

  no_node_sends_more(given, capacities_of(given), taken, side)
  no_node_sends_more(given, taken, capacities_of(given), side.map(is_inside => not is_inside))
}

// Merging other nodes doesn't change a node's net outflow, so if as much is taken as was kept, the
// node balances.
proof fn the_rest_balances(
  links: [Link],
  merged: [Link],
  kept: [Int],
  taken: [Int],
  rest: [Int],
  node: Int,
) {
  require have_same_ends_at(links, merged, node)
  require kept.size == links.size, taken.size == links.size, rest.size == links.size
  require every at in 0..links.size { rest[at] == kept[at] - taken[at] }
  require dinic.net_outflow(merged, kept, node) == dinic.net_outflow(merged, taken, node)

  claim dinic.net_outflow(links, rest, node) == 0

  merging_keeps_an_outflow(links, merged, rest, node)
  (froms, tos, count) = (merged.map(link => link.from), merged.map(link => link.to), links.size)
  prove sums.total_at(froms, rest, count, node)
    == sums.total_at(froms, kept, count, node) - sums.total_at(froms, taken, count, node)
  prove sums.total_at(tos, rest, count, node)
    == sums.total_at(tos, kept, count, node) - sums.total_at(tos, taken, count, node)
}

spec fn have_same_ends_at(links: [Link], merged: [Link], node: Int) -> Bool {
  merged.size == links.size and every at, link in links {
    (merged[at].from == node) == (link.from == node)
      and (merged[at].to == node) == (link.to == node)
  }
}

proof fn merging_keeps_an_outflow(links: [Link], merged: [Link], flows: [Int], node: Int) {
  require have_same_ends_at(links, merged, node), flows.size == links.size

  claim dinic.net_outflow(links, flows, node) == dinic.net_outflow(merged, flows, node)
}
